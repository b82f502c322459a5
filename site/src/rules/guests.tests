import ./night { last_guest }
import ./playing { Timing, followed, is_won_by_recipe, play, played }

// What README.md says of every guest night. It's checked by playing, with none of the code in
// `passes_inspection`.
fn expect_fit_for_guests(number: GuestNumber, night: Night) {
  expect night.id == :guest(number) and night.pot <= 99
  expect Landing.all.count(it => night.appetite(it) > 0) >= 5
  expect_fit_recipe(night)

  singles = List.filled_by(night.lid_limit, i => played(night, [[i + 1]]))
  expect singles.any(it => not it.is_library_dry())
  if number % 5 == 0 {
    expect night.appetite(:dragon) > 0 and singles.all(it => it.served(:dragon) == 0)
  }

  for size in 1..=night.lid_limit {
    var supper = Supper(night)
    for _ in 0..night.par { play(edit supper, [[size]]) }
    expect (number, size, supper.stars() < 3) == (number, size, true)
  }
}

const timings = [
  Timing { late: 0, late_at_limit: 0, pause: 0 },
  Timing { late: 5, late_at_limit: 20, pause: 12 },
  Timing { late: 9, late_at_limit: 39, pause: 25 },
]

fn expect_fit_recipe(night: Night) {
  for timing in timings {
    supper = followed(night, [timing])
    expect (night.id, timing, is_won_by_recipe(supper)) == (night.id, timing, true)
    expect 4 <= supper.stairway.pours.size <= 9 and 4 <= supper.pot <= 12
    expect night.par == supper.stairway.pours.size + 1
  }

  // The gauge tells a chase's pours apart by their sizes.
  expect not night.recipe.any(step => step is :chase(first, second) and first >= second)
}

fn expect_fit_from(first: GuestNumber, last: GuestNumber) {
  for number in first..=last { expect_fit_for_guests(number, night_for(number)) }
}

test "guest nights 1 to 333 are each all that a guest night has to be" {
  set_time_limit(5m)
  expect_fit_from(1, 333)
}

test "so are 334 to 666" {
  set_time_limit(5m)
  expect_fit_from(334, 666)
}

test "so are 667 to 999" {
  set_time_limit(5m)
  expect_fit_from(667, 999)
}

test "no two guest nights have the same appetites, and their lids and landings vary" {
  set_time_limit(5m)
  nights = List.filled_by(last_guest, i => night_for(i + 1))
  expect Set.of(nights.map(it => it.appetites)).size == 999
  expect Set.of(nights.map(it => it.lid_limit)).size == 7
  expect Set.of(nights.map(it => it.altered_shapes)).size > 990
  expect Set.of(nights.map(it => it.par)).size == 6
}

// People keep stars for these nights and send each other their numbers, so they mustn't change.
test "every number gives the night that it always has" {
  set_time_limit(5m)
  var fingerprint = 0
  for number in 1..=last_guest {
    night = night_for(number)
    shapes = night.altered_shapes.filter_map(it => it).flat_map(it => [it.gap, it.lip])
    sizes = [night.pot, night.lid_limit, night.par] + sizes_in(night.recipe)
    for it in sizes + night.appetites + shapes {
      fingerprint = (fingerprint * 31 + it) % 1_000_000_007
    }
  }

  expect fingerprint == 29_263_453
}
