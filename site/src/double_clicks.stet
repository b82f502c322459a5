// Closing the help or starting a supper can put the tower or the big button under the pointer. The
// second half of a double click mustn't then hold the lid.
import browser
import ./art/point { Point, at }

const longest_gap_ms = 500.0
const farthest_slip = 30.0

data Click { spot: Point, time_ms: F64 }

// This is none once a key has been pressed, since whatever happens next is the key's doing.
var latest: Click? = none

var changed_the_page: Click? = none

// A pointer is lifted just before its click is acted on.
pub fn note_click(event: PointerEvent) {
  @latest = Click { spot: position(event), time_ms: event.time_stamp }
}

// A handler would miss the keys that are pressed in the help, and hear others after their control.
task note_keys { document.on_keydown(_ => @latest = none, capture: true) }

// Call this as the help closes or a supper starts, whatever the cause.
pub fn note_page_change() {
  if @latest is some(click) { @changed_the_page = click }
}

pub fn is_stray(press: PointerEvent) -> Bool {
  click = @changed_the_page else return false
  press.time_stamp - click.time_ms <= longest_gap_ms
    and click.spot.distance_to(position(press)) <= farthest_slip
}

fn position(event: PointerEvent) -> Point { at(event.client_x, event.client_y) }
