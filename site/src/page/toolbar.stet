// The buttons along the bottom of the window.
import icons { Icon }
import ./session

pub view Toolbar() {
  <div class="panel toolbar" role="group" aria-label="Controls">
    <button class="primary" disabled={session.is_spring} on.click={session.hang_string_anywhere()}>
      <Icon name={icons.cherry}/>
      "Hang a string"
    </button>
    <button
      class="ghost"
      disabled={session.is_spring}
      aria-pressed={session.is_cold}
      on.click={session.bring_cold_snap()}
    >
      <Icon name={icons.snowflake}/>
      "Cold snap"
    </button>
  </div>
}
