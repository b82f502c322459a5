// The commands that have a button beside the title, and a key.
import icons { Drawing }
import widgets/shortcuts
import ./game
import ./help
import ./saved { Setting }

type Action = start_over | toggle(Setting) | open_help

pub table Command | label: Str    | keys: Str | action: Action        | icon: Drawing     | off_icon: Drawing? {
  start_over      | "Start over"  | "r"       | :start_over           | icons.rotate_ccw  | none
  slow_motion     | "Slow motion" | "s"       | :toggle(:slow_motion) | icons.snail       | none
  fast_soup       | "Fast soup"   | "f"       | :toggle(:fast_soup)   | icons.rabbit      | none
  sound           | "Sound"       | "m"       | :toggle(:sound)       | icons.volume_2    | icons.volume_x
  help            | "How to play" | "?"       | :open_help            | icons.circle_help | none
}

// The game promises that fast soup can be switched at any moment. So it alone works behind the
// help, where the soup runs on, and its button alone takes care not to disturb a hold.
pub fn Command.works_at_any_moment(self) -> Bool { self == :fast_soup }

pub fn Command.run(self) {
  match @action {
    :start_over => game.begin(game.supper.night())
    :toggle(setting) => saved.toggle(setting)
    :open_help => help.open()
  }
}

// This is none for a command that isn't a switch.
pub fn Command.is_on(self) -> Bool? {
  :toggle(setting) = @action else return none
  saved.settings.switch(setting)
}

pub fn Command.shown_icon(self) -> Drawing {
  if @is_on() == false { @off_icon else @icon } else { @icon }
}

pub const all_shortcuts =
  Command.all.map(it => shortcuts.Command { id: it, label: it.label, keys: it.keys })

var listener = shortcuts.Listener()

pub fn key_down(event: KeyEvent) {
  if command_for(event) is some(command) { command.run() }
}

// A key that's pressed in a dialog never reaches the page, so the help passes its own on to this.
pub fn key_down_in_help(event: KeyEvent) {
  if command_for(event) is some(command) and command.works_at_any_moment() { command.run() }
}

fn command_for(event: KeyEvent) -> Command? {
  if event.repeat { none } else { @listener.press(event, all_shortcuts) }
}
