// The dialog that says how to play.
import widgets/dialog
import widgets/shortcuts
import ./commands
import ./double_clicks
import ./game

pub var is_open = false

pub fn open() {
  game.simmer_down()
  @is_open = true
}

fn close() {
  @is_open = false
  double_clicks.note_page_change()
}

pub view Help() {
  <dialog.Dialog
    class="help"
    aria-label="How to play"
    on.close={close()}
    on.keydown={commands.key_down_in_help(event)}
  >
    <h2 tabindex="-1" autofocus>"How to play"</h2>
    <p>"Fill every bowl and keep the library dry, in as few pours as you can."</p>
    <ul>
      <li>
        <b>"Hold the lid, then let go. "</b>
        "Press the big button, the tower or the space bar. Froth builds at five ladlefuls a "
        "second, and the gauge shows where each size would go."
      </li>
      <li>
        <b>"Trickles turn, and surges leap. "</b>
        "Deeper soup runs faster, and only a fast surge clears a gap. Each landing’s golden lip "
        "holds a little back for its lodger’s bowl."
      </li>
      <li>
        <b>"A fast surge sweeps up a slow one. "</b>
        "Chase a trickle with a big pour, and together they go farther than either would alone."
      </li>
      <li>
        <b>"The lid rattles before it blows. "</b>
        "You then have about a second, or the froth is lost on the rafters."
      </li>
      <li>
        <b>"Stuck? Show the recipe. "</b>
        "It costs no stars, and the gauge marks what to pour next. Start from a full pot, and pour "
        "each size once it stops saying “wait”. In a chase, hold again within half a second."
      </li>
      <li>
        <b>"There are 999 guest nights. "</b>
        "Pick Guests, and type any number to go to it. Each keeps its own stars, and every fifth "
        "takes a chase. To share one, send the page’s address."
      </li>
    </ul>
    <p>"If the timing’s too tight, slow motion halves the speed while you hold the lid."</p>
    <p>
      "If the wait’s too long, fast soup triples the speed on the stairs. It costs no stars, and "
      "leaves you the usual time for a hold or a chase."
    </p>
    <shortcuts.Sheet commands={commands.all_shortcuts}/>
    <button class="primary" on.click={close()}>"Back to the soup"</button>
  </dialog.Dialog>
}
