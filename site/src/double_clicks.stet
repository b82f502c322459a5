// Closing the help or starting a supper can put the tower or the big button under the pointer. The
// second half of a double click mustn't then hold the lid.
import browser
import ./art/point { Point, at }

const longest_gap_ms = 500.0
const farthest_slip = 30.0

data Click { spot: Point, time_ms: F64 }

// The last click or tap, unless a key has been pressed since. If the page changes now, this click
// is what changed it.
var click_since_last_key: Click? = none

// The last click or tap that closed the help or started a supper.
var page_changing_click: Click? = none

// A pointer is lifted just before its click is acted on.
pub fn note_click(event: PointerEvent) {
  @click_since_last_key = Click { spot: position(event), time_ms: event.time_stamp }
}

// A key can change the page too, and an earlier click mustn't be blamed for that. So every key has
// to be heard before it takes effect, which takes a capturing listener on the document. An
// `on.keydown` on the page wouldn't hear a key in the help, and would hear an arrow key on the tabs
// only after it had started a supper.
task forget_click_on_any_key {
  document.on_keydown(_ => @click_since_last_key = none, capture: true)
}

// Call this as the help closes or a supper starts, whatever the cause.
pub fn note_page_change() {
  if @click_since_last_key is some(click) { @page_changing_click = click }
}

pub fn is_stray(press: PointerEvent) -> Bool {
  click = @page_changing_click else return false
  press.time_stamp - click.time_ms <= longest_gap_ms
    and click.spot.distance_to(position(press)) <= farthest_slip
}

fn position(event: PointerEvent) -> Point { at(event.client_x, event.client_y) }
