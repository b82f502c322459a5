// The buttons beside the title, their keyboard shortcuts, and the help that lists them.
import icons { Icon }
import widgets/dialog
import widgets/shortcuts
import ./double_clicks
import ./game
import ./saved

type Command = start_over | slow_motion | fast_soup | sound | help

const commands = [
  shortcuts.Command { id: Command.start_over, label: "Start over", keys: "r" },
  shortcuts.Command { id: Command.slow_motion, label: "Slow motion", keys: "s" },
  shortcuts.Command { id: Command.fast_soup, label: "Fast soup", keys: "f" },
  shortcuts.Command { id: Command.sound, label: "Sound", keys: "m" },
  shortcuts.Command { id: Command.help, label: "How to play", keys: "?" },
]

var listener = shortcuts.Listener()
pub var shows_help = false

pub fn key_down(event: KeyEvent) {
  if command_for(event) is some(command) { run(command) }
}

fn command_for(event: KeyEvent) -> Command? {
  if event.repeat { none } else { @listener.press(event, commands) }
}

fn run(command: Command) {
  match command {
    :start_over => game.begin(game.supper.night())
    :slow_motion => saved.toggle_slow_motion()
    :fast_soup => saved.toggle_fast_soup()
    :sound => saved.toggle_sound()
    :help => {
      game.simmer_down()
      @shows_help = true
    }
  }
}

pub view Toolbar() {
  for command in commands key command.label {
    <button
      class="ghost icon"
      aria-label={command.label}
      aria-pressed={is_on(command.id)}
      data-tip={command.label}
      data-tip-keys={command.keys.upper_ascii()}
      on.click={run(command.id)}
      on.mousedown={if is_switching_in_hold(command.id) { event.prevent_default() }}
      on.touchend={
        if not is_switching_in_hold(command.id) { return }
        event.prevent_default()
        run(command.id)
      }
    >
      match command.id {
        :start_over => <Icon name={icons.rotate_ccw}/>
        :slow_motion => <Icon name={icons.snail}/>
        :fast_soup => <Icon name={icons.rabbit}/>
        :sound => <Icon
          name={if saved.settings.has_sound { icons.volume_2 } else { icons.volume_x }}
        />
        :help => <Icon name={icons.circle_help}/>
      }
    </button>
  }
  if @shows_help { <Help/> }
}

// Then the button mustn't take the focus, which would end a hold by Enter. Nor can it wait for a
// click, since a second finger makes none.
fn is_switching_in_hold(command: Command) -> Bool {
  command == :fast_soup and game.supper.lid.is_down()
}

fn is_on(command: Command) -> Bool? {
  match command {
    :slow_motion => saved.settings.is_slow
    :fast_soup => saved.settings.is_fast
    :sound => saved.settings.has_sound
    :start_over | :help => none
  }
}

fn close_help() {
  @shows_help = false
  double_clicks.note_page_change()
}

view Help() {
  <dialog.Dialog
    class="help"
    aria-label="How to play"
    on.close={close_help()}
    on.keydown={if command_for(event) == :fast_soup { run(:fast_soup) }}
  >
    <h2 tabindex="-1" autofocus>"How to play"</h2>
    <p>"Fill every bowl and keep the library dry, in as few pours as you can."</p>
    <ul>
      <li>
        <b>"Hold the lid, then let go. "</b>
        "Press the big button, the tower or the space bar. Froth builds at five ladlefuls a "
        "second, and the gauge shows where each size would go."
      </li>
      <li>
        <b>"Trickles turn, and surges leap. "</b>
        "Deeper soup runs faster, and only a fast surge clears a gap. Each landing’s golden lip "
        "holds a little back for its lodger’s bowl."
      </li>
      <li>
        <b>"A fast surge sweeps up a slow one. "</b>
        "Chase a trickle with a big pour, and together they go farther than either would alone."
      </li>
      <li>
        <b>"The lid rattles before it blows. "</b>
        "You then have about a second, or the froth is lost on the rafters."
      </li>
      <li>
        <b>"Stuck? Show the recipe. "</b>
        "It costs no stars, and the gauge marks what to pour next. Start from a full pot, and pour "
        "each size once it stops saying “wait”. In a chase, hold again within half a second."
      </li>
      <li>
        <b>"There are 999 guest nights. "</b>
        "Pick Guests, and type any number to go to it. Each keeps its own stars, and every fifth "
        "takes a chase. To share one, send the page’s address."
      </li>
    </ul>
    <p>"If the timing’s too tight, slow motion halves the speed while you hold the lid."</p>
    <p>
      "If the wait’s too long, fast soup triples the speed on the stairs. It costs no stars, and "
      "leaves you the usual time for a hold or a chase."
    </p>
    <shortcuts.Sheet commands={commands}/>
    <button class="primary" on.click={close_help()}>"Back to the soup"</button>
  </dialog.Dialog>
}
