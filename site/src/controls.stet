// The ways to hold the lid, and the figures that go with them.
import browser
import ./double_clicks
import ./game
import ./rules/outlook { Outlook }
import ./rules/supper { Supper }

// Anything inside this holds the lid while it's pressed. Having `on.pointermove` makes it follow
// the pointer past its edges, so the release is heard wherever it happens.
pub view HoldArea(children: view(), ...div) {
  <div
    on.pointerdown={if is_meant_to_hold(event) { game.press(:pointer(event.id)) }}
    on.pointermove={if lifts_main_button(event) { game.release(:pointer(event.id)) }}
    on.pointerup={game.release(:pointer(event.id))}
    on.pointercancel={game.lose(:pointer(event.id))}
    on.contextmenu.prevent={}
    ...
  >
    children()
  </div>
}

fn is_meant_to_hold(press: PointerEvent) -> Bool {
  press.button == 0 and not double_clicks.is_stray(press)
}

// While another of a mouse's buttons is down, the main one's release comes as a move.
fn lifts_main_button(event: PointerEvent) -> Bool {
  if event.button != 0 { return false }
  mouse = browser.event_of(event.handle)?.as<MouseEvent>() else panic("a move has a mouse event")
  mouse.buttons & 1 == 0
}

pub fn key_down(event: KeyEvent) {
  event.prevent_default()
  if not event.repeat { game.press(:key(event.key)) }
}

pub fn key_up(event: KeyEvent) {
  event.prevent_default()
  game.release(:key(event.key))
}

pub view HoldButton() {
  <HoldArea class="hold-area">
    <button
      id="hold"
      class="hold lid-{game.supper.lid.name}"
      aria-disabled={not game.supper.can_press() and not game.supper.lid.is_down()}
      on.keydown.enter={key_down(event)}
      on.keyup.enter={key_up(event)}
      on.blur={game.lose(:key("Enter"))}
    >
      {instruction(game.supper)}
    </button>
  </HoldArea>
}

fn instruction(supper: Supper) -> Text {
  match supper.lid {
    :held(_) => "Let go to pour {supper.froth()}"
    :rattling(_) => "It’s rattling! Pour {supper.froth()}"
    :off(_) => "The lid blew off!"
    :resting if supper.can_press() => "Hold the lid"
    :resting if supper.is_everyone_fed() => "Every bowl is full"
    :resting => "The pot is empty"
  }
}

pub view Advice() {
  <p class="advice" role="status">{advice(game.supper, game.outlook)}</p>
}

fn advice(supper: Supper, outlook: Outlook) -> Str {
  if supper.lid is :rattling(_) { return "Let go, or the lid will blow off." }
  if supper.lid is :off(_) { return "That froth is on the rafters now." }
  match outlook {
    :enough_on_its_way => "That’s enough for everyone."
    :too_little_left => "There isn’t enough left to fill every bowl."
    :more_to_pour => "Hold this button, the tower or the space bar."
  }
}

pub view Figures(supper: Supper) {
  live wet = supper.stairway.in_library()

  <dl class="figures">
    <div><dt>"In the pot"</dt><dd>"{supper.pot - supper.froth()}"</dd></div>
    <div>
      <dt>"Pours"</dt>
      <dd>"{supper.stairway.pours.size}" <small>" / par {supper.night().par}"</small></dd>
    </div>
    <div class.wet={@wet > 0}>
      <dt>"Library"</dt>
      <dd>
        if @wet == 0 { "Dry" } else { "{@wet} spilled" }
      </dd>
    </div>
  </dl>
}
