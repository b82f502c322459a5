const style_sheet: [u8] = embed "../../style.css"

// How different two places' colors look, where black and white are 1 apart.
fn difference(a: Place, b: Place) -> F64 {
  (first, second) = (oklab_of(a), oklab_of(b))
  [first.0 - second.0, first.1 - second.1, first.2 - second.2].sum(it => it * it).sqrt()
}

fn oklab_of(place: Place) -> (F64, F64, F64) {
  (std_colors.parse(place_color(place)) else panic("each place has a color")).to_oklab()
}

test "the ghost's, the skeleton's and the hedgehog's colors are unlike every other" {
  expect difference(:bowl(:ghost), :bowl(:skeleton)) > 0.3
  expect difference(:bowl(:hedgehog), :bowl(:cat)) > 0.2
  places = Landing.all.map(it => Place.bowl(it)) + [:library(:mouse), :moat(:bat), :rafters]
  for place in [Place.bowl(:ghost), :bowl(:skeleton), :bowl(:hedgehog)] {
    expect places.filter(other => difference(place, other) < 0.13) == [place]
  }
}

test "the style sheet has the picture's colors for the soup and the library" {
  expect style_sheet.contains("--soup-rgb: {soup_rgb};")
  expect style_sheet.contains("--library-rgb: {library_rgb};")
}
