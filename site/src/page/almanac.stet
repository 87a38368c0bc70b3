// The panels that say how the winter is going.
import ./session
import ./strip { Strip }
import ./words
import ../scene/territories
import ../world/migration

live days_left = session.winter.calendar.days_left()
live fruit_left = session.winter.ledger.fruit.count(fruit => fruit.bites > 0)
live owners = session.winter.claims.held.size
live wanderers = migration.birds_here(session.winter) - @owners
live entries = session.history.shown.journal.entries
live behind = words.behind_by(session.history.furthest - session.history.tick)

pub view Almanac() {
  <header class="panel almanac">
    <h1>"The Last Persimmons"</h1>
    <p class="season">
      if session.is_spring { "Spring" } else { "{@days_left.with_noun("day", "days")} to spring" }
    </p>
    <Strip/>
    <ul class="census">
      <li>{@fruit_left.with_noun("persimmon", "persimmons")}</li>
      <li>{@owners.with_noun("owner", "owners")}</li>
      <li>{@wanderers.with_noun("wanderer", "wanderers")}</li>
    </ul>
    if session.history.is_behind() { <Behind/> }
  </header>
}

view Behind() {
  <div class="behind">
    <p>{@behind}</p>
    <button class="small" on.click={session.return_to_now()}>"Back to now"</button>
    <button class="small" on.click={session.start_afresh()}>"Start afresh from here"</button>
  </div>
}

pub view Farewell() {
  live farewell = words.farewell_of(session.winter)

  <p class="panel caption" role="status">{@farewell}</p>
}

pub view News() {
  <ol class="news" aria-label="News">
    for entry in @entries {
      <li>
        <button class="plain" on.click={session.replay_story(entry)}>
          <Swatch site={entry.story.site}/>
          {entry.story.text}
        </button>
      </li>
    }
  </ol>
}

// A small ring in the color of the claims at this site.
pub view Swatch(site: Size) {
  live dye = Int(territories.dye_of(site))

  <svg class="swatch" viewBox="0 0 10 10" aria-hidden="true">
    <circle cx="5" cy="5" r="3.7" stroke="rgb({@dye >> 16} {(@dye >> 8) & 255} {@dye & 255})"/>
  </svg>
}
