// The buttons beside the title.
import icons { Icon }
import ./commands { Command }
import ./game

pub view Toolbar() {
  for command in Command.all { <CommandButton command={command}/> }
}

view CommandButton(command: Command) {
  live must_spare_hold = command.works_at_any_moment() and game.supper.lid.is_down()

  // A mouse's press would take the focus from the big button, which calls off a hold by Enter.
  fn leave_focus_alone(event: PointerEvent) {
    if @must_spare_hold { event.prevent_default() }
  }

  // A second finger makes no click, so the touch itself runs the command. If a key is holding the
  // lid, this is a first finger, whose click has to be prevented so as not to run it again.
  fn run_without_click(event: BasicEvent) {
    if not @must_spare_hold { return }
    event.prevent_default()
    command.run()
  }

  <button
    class="ghost icon"
    aria-label={command.label}
    aria-pressed={command.is_on()}
    data-tip={command.label}
    data-tip-keys={command.keys.upper_ascii()}
    on.click={command.run()}
    on.mousedown={leave_focus_alone(event)}
    on.touchend={run_without_click(event)}
  >
    <Icon name={command.shown_icon()}/>
  </button>
}
