// The notice that there's no room for another string.
import widgets/toasts
import ../world/strings

// Only a toast with a button can be cleared early, which stopping this action does.
pub action show() {
  restart if running

  refusal = "All {strings.most_strings} strings are up. Take one down, or wait for one to be eaten."
  _ = await toasts.show_with_button(refusal, "OK", duration: 5s)
}

pub fn clear() { show.stop() }
