// The buttons along the bottom of the window.
import icons { Icon }
import ./commands { run }
import ./session

pub view Toolbar() {
  live pause_label = if session.is_paused { "Play" } else { "Pause" }

  <div class="panel toolbar" role="group" aria-label="Controls">
    <button class="primary" disabled={session.is_spring} on.click={run(:hang)}>
      <Icon name={icons.cherry}/>
      "Hang a string"
    </button>
    <button
      class="ghost take-down"
      aria-label="Take a string down"
      disabled={session.string_to_take is none}
      on.click={run(:take_down)}
    >
      <Icon name={icons.scissors}/>
      <span>"Take a string down"</span>
    </button>
    <button
      class="ghost cold"
      aria-label="Cold snap"
      disabled={session.is_spring}
      aria-pressed={session.is_cold}
      on.click={run(:cold_snap)}
    >
      <Icon name={icons.snowflake}/>
      <span>"Cold snap"</span>
    </button>
    <button
      class="ghost icon"
      aria-label={@pause_label}
      data-tip={@pause_label}
      on.click={run(:pause)}
    >
      <Icon name={if session.is_paused { icons.play } else { icons.pause }}/>
    </button>
    <button
      class="ghost icon"
      aria-label="Speed {session.speed}×"
      data-tip="Change the speed"
      on.click={run(:speed)}
    >
      "{session.speed}×"
    </button>
    <button
      class="ghost icon"
      aria-label="How it works"
      data-tip="How it works"
      on.click={run(:help)}
    >
      <Icon name={icons.info}/>
    </button>
  </div>
}
