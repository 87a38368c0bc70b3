// The buttons along the bottom of the window.
import icons { Icon }
import ./commands { run }
import ./session

pub view Toolbar() {
  live pause_label = if session.is_paused { "Play" } else { "Pause" }

  <div class="panel toolbar" role="group" aria-label="Controls">
    <button class="primary" disabled={session.is_spring} on.click={run(:hang)}>
      <Icon name={icons.cherry}/>
      "Hang a string"
    </button>
    <button
      class="ghost cold"
      disabled={session.is_spring}
      aria-pressed={session.is_cold}
      on.click={run(:cold_snap)}
    >
      <Icon name={icons.snowflake}/>
      "Cold snap"
    </button>
    <button
      class="ghost icon"
      aria-label={@pause_label}
      data-tip={@pause_label}
      on.click={run(:pause)}
    >
      <Icon name={if session.is_paused { icons.play } else { icons.pause }}/>
    </button>
    <button
      class="ghost icon"
      aria-label="Speed {session.speed}×"
      data-tip="Change the speed"
      on.click={run(:speed)}
    >
      "{session.speed}×"
    </button>
    <button
      class="ghost icon"
      aria-label="How it works"
      data-tip="How it works"
      on.click={run(:help)}
    >
      <Icon name={icons.info}/>
    </button>
  </div>
}
