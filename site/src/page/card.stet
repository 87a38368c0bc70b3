// A card about the bird that's being watched, with the sums that it's doing.
import icons { Icon }
import ./almanac { Swatch }
import ./session
import ./words
import ../rules/ledger { BirdId, full_reserve }
import ../world/sums

pub view Card(id: BirdId) {
  live staked_site = session.winter.staked_site_of(id)
  live activity = words.activity_of(id, session.winter)

  // It's rounded to the tenth of a bite that's shown, so that the card isn't redrawn at every tick.
  live reserve = session.winter.ledger.reserves[id] / 100 * 100

  <section class="panel card-of-bird" aria-label="The bird being watched">
    <header>
      <h2>
        if @staked_site is some(site) { <Swatch site={site}/> }
        {words.name_of(id)}
      </h2>
      <p class="standing">{words.standing_of(id, session.winter)}</p>
      <button
        class="ghost icon small"
        aria-label="Stop watching"
        on.click={session.stop_watching()}
      >
        <Icon name={icons.x}/>
      </button>
    </header>
    <p class="activity">{@activity}</p>
    <dl>
      <Gauge label="In reserve" kind="reserve" energy={@reserve} most={full_reserve}/>
      if @staked_site is not none { <Balance id={id}/> }
    </dl>
  </section>
}

// The owner gives up as soon as the first of these bars would pass the second.
view Balance(id: BirdId) {
  live balance = if session.winter.claims.held.has(id) {
    sums.balance(session.winter, id)
  } else {
    (0, 0)
  }

  live most = max(max(@balance.0, @balance.1), 2 * full_reserve)

  <Gauge label="Recent chases cost" kind="cost" energy={@balance.0} most={@most}/>
  <Gauge label="Expects to save" kind="saving" energy={@balance.1} most={@most}/>
}

view Gauge(label: Str, kind: Literal, energy: Int, most: Int) {
  <dt>{label}</dt>
  <dd class="bar" aria-hidden="true">
    <div class={kind} style.width="{energy * 100 / max(most, 1)}%"></div>
  </dd>
  <dd class="amount">"{words.in_bites(energy)} bites"</dd>
}
