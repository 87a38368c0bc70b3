// The panels that say how the winter is going.
import ./journal { readings_per_winter }
import ./session
import ./words
import ../scene/territories
import ../world/migration

live days_left = session.winter.calendar.days_left()
live fruit_left = session.winter.ledger.fruit.count(fruit => fruit.bites > 0)
live owners = session.winter.claims.held.size
live wanderers = migration.birds_here(session.winter) - @owners
live readings = session.history.readings()
live entries = session.history.shown.journal.entries
live behind = words.behind_by(session.history.furthest - session.history.tick)

pub view Almanac() {
  <header class="panel almanac">
    <h1>"The Last Persimmons"</h1>
    <p class="season">
      if session.is_spring { "Spring" } else { "{@days_left.with_noun("day", "days")} to spring" }
    </p>
    <History/>
    <ul class="census">
      <li>{@fruit_left.with_noun("persimmon", "persimmons")}</li>
      <li>{@owners.with_noun("owner", "owners")}</li>
      <li>{@wanderers.with_noun("wanderer", "wanderers")}</li>
    </ul>
    if session.history.is_behind() { <Behind/> }
  </header>
}

view Behind() {
  <div class="behind">
    <p>{@behind}</p>
    <button class="small" on.click={session.return_to_now()}>"Back to now"</button>
    <button class="small" on.click={session.start_afresh()}>"Start afresh from here"</button>
  </div>
}

// The strip fills from left to right as the winter goes by.
view History() {
  live tallest = max(@readings.map(reading => reading.claims).max() else 0, 7) + 1

  <svg
    class="history"
    viewBox="0 {-@tallest} {readings_per_winter} {@tallest}"
    preserveAspectRatio="none"
    role="img"
    tabindex="0"
    aria-label="The number of owners through this winter"
    data-tip="Owners through the winter. Cold snaps are in blue."
  >
    for x, reading in @readings key x {
      if reading.is_cold {
        <rect x={x} y={-@tallest} width="1.1" height={@tallest}/>
      }
    }
    <polygon points={journal.outline(@readings)}/>
  </svg>
}

pub view Farewell() {
  live farewell = words.farewell_of(session.winter)

  <p class="panel caption" role="status">{@farewell}</p>
}

pub view News() {
  <ol class="news" aria-label="News">
    for entry in @entries {
      <li><Swatch site={entry.story.site}/>{entry.story.text}</li>
    }
  </ol>
}

// A small ring in the color of the claims at this site.
pub view Swatch(site: Size) {
  live dye = Int(territories.dye_of(site))

  <svg class="swatch" viewBox="0 0 10 10" aria-hidden="true">
    <circle cx="5" cy="5" r="3.7" stroke="rgb({@dye >> 16} {(@dye >> 8) & 255} {@dye & 255})"/>
  </svg>
}
