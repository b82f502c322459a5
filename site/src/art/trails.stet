// Draws where some ladlefuls go: a ribbon down each way that they take, which is wider where more
// of them take it, and a count at each place where they end.
import browser
import ../rules/stairway { Place }
import ../rules/tower { Landing }
import ./colors { library_rgb, moat_rgb, place_color, soup_rgb }
import ./layout
import ./point { Point, at }
import ./shapes { Pen, block, ink, line, write }

type Way = stairs(Landing) | drain(Landing) | library_fall(Landing)

// How many of the ladlefuls take each way that any of them takes.
fn traffic(places: [Place]) -> Map<Way, Int> {
  var counts = Map<Way, Int>()
  for place in places {
    for landing in place.route() { counts.get_or_insert(:stairs(landing), 0) += 1 }
    if place is :moat(landing) { counts.get_or_insert(:drain(landing), 0) += 1 }
    if place is :library(landing) { counts.get_or_insert(:library_fall(landing), 0) += 1 }
  }

  counts
}

// `march` slides the dashes along, to show which way the soup runs.
pub fn draw_ribbons(pen: Pen, places: [Place], march: F64) {
  for way, ladlefuls in traffic(places) {
    match way {
      :stairs(it) => draw_ribbon(pen, layout.track(it), ladlefuls, soup_rgb, march)
      :drain(it) => draw_ribbon(pen, layout.drain(it), ladlefuls, moat_rgb, march)
      :library_fall(it) => draw_ribbon(pen, layout.library_fall(it), ladlefuls, library_rgb, march)
    }
  }
}

fn draw_ribbon(pen: Pen, way: [Point], ladlefuls: Int, rgb: Str, march: F64) {
  raised = way.map(point => point - at(0.0, 9.0))
  line(pen, raised, 3.0 + 3.2 * F64(ladlefuls).sqrt(), "rgb({rgb} / 0.35)")
  pen.save()
  pen.set_line_dash([1, 13])
  pen.line_dash_offset = -march
  line(pen, raised, 4.5, "rgb({rgb})")
  pen.restore()
}

// What to write at each place. `sign` goes before each number.
fn labels(places: [Place], sign: Str) -> Map<Place, Text> {
  Map.of(places, place => (place, "{sign}{places.count(other => other == place)}"))
}

pub fn draw_counts(pen: Pen, places: [Place], sign: Str) {
  for place, label in labels(places, sign) {
    (center, width) = (count_spot(place), 18.0 + 16.0 * F64(label.size))
    block(pen, center - at(width / 2.0 + 3.0, 20.0), width + 6.0, 40.0, ink, rounding: 20.0)
    block(pen, center - at(width / 2.0, 17.0), width, 34.0, place_color(place), rounding: 17.0)
    write(pen, label, center + at(0.0, 1.0), 24.0, ink)
  }
}

pub fn count_spot(place: Place) -> Point {
  match place {
    :bowl(landing) => layout.lodger_spot(landing) + count_offset(landing)
    :library(landing) => at(500.0 - 36.0 * layout.flight(landing).heading(), 905.0)
    :moat(landing) =>
      at(layout.drain(landing)[1].x.clamp(36.0, layout.width - 36.0), layout.ground + 38.0)
    :rafters => at(700.0, 176.0)
  }
}

// Each count sits in whatever clear space its lodger has nearby.
table count_offset(landing: Landing) -> Point {
  :cat            => at(-74.0, 44.0)
  :bat or :dragon => at(0.0, 84.0)
  :skeleton       => at(0.0, -104.0)
  else            => at(0.0, -84.0)
}
