// What the page tells a newcomer.
import widgets/dialog
import widgets/shortcuts
import ./commands { run }
import ./double_clicks

pub view Hint() {
  <p class="panel caption">
    "Tap the snow to hang persimmons, or a bird to see what it's thinking."
  </p>
}

pub view Help() {
  <dialog.Dialog
    class="help"
    aria-label="How it works"
    on.close={run(:help)}
    on.pointerdown={double_clicks.judge(event)}
  >
    <h2 tabindex="-1" autofocus>"How it works"</h2>
    <p>
      <strong>"Owners"</strong>
      " wear scarves, and each has a ring of the same color around its claim. An owner can chase only one intruder at a time. The ring frays as its chases come to cost nearly as much as the fruit that it expects to save, and when they cost more, it gives up."
    </p>
    <p>
      <strong>"Wanderers"</strong>
      " either slip in alone for a bite, or gather on the wire until there are enough of them to overwhelm an owner."
    </p>
    <p>
      <strong>"You"</strong>
      " can hang strings of fruit, for a new owner or a greedy neighbor to take. A cold snap makes every bird hungrier, and drives more down from the hills. Scroll or pinch to look closer, and drag to look around."
    </p>
    <p>
      <strong>"Take a string down"</strong>
      " with the scissors, and its fruit goes with it. If you're watching the owner of a string, that's the one that goes. Otherwise it's the newest."
    </p>
    <p>
      <strong>"Go back"</strong>
      " by tapping or dragging on the strip of owners, as far as you've been in this winter. Or choose a line of news, to watch its story from five seconds before. The winter then repeats, with your strings and cold snaps, which are the brown and blue dots. A green square is where you took a string down. “Back to now” returns to the furthest moment."
    </p>
    <p>
      <strong>"Try another way"</strong>
      " by hanging a string, taking one down or bringing a cold snap while you're behind. That drops all that's ahead, as “Start afresh from here” does. A thin line keeps the number of owners in the course that you dropped, until a new winter clears the strip."
    </p>
    <p class="keys">
      "The arrow keys look around too, and + and − zoom. With Shift, the arrows move a crosshair."
    </p>
    <shortcuts.Sheet commands={commands.all}/>
    <footer class="row">
      <button
        on.click={
          run(:new_winter)
          run(:help)
        }
      >
        "Start a new winter"
      </button>
      <button class="primary end" on.click={run(:help)}>"Back to the village"</button>
    </footer>
  </dialog.Dialog>
}
