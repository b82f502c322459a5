import ./guests
import ./night { GuestNumber, NightId }
import ./playing {
  PourSize, after_pours, friday, hold_for, let_settle, monday, pass, played, saturday, thursday,
  tuesday, wednesday, week,
}
import ./weekdays { Day }

fn wet_sizes(supper: Supper) -> List<Size> {
  prospects_for(supper).filter(it => it.wets_library).map(it => it.size)
}

test "there's a prospect for every size from the froth so far up to the lid's limit" {
  var supper = Supper(thursday)
  expect prospects_for(supper).map(it => it.size) == [1, 2, 3, 4, 5, 6, 7, 8, 9, 10]
  hold_for(edit supper, 8)
  expect prospects_for(supper).map(it => it.size) == [8, 9, 10]
}

test "there's none for more than the pot holds, or once it's empty" {
  expect prospects_for(played(monday, [[14], [14]])).size == 8
  expect prospects_for(played(monday, [[14], [14], [8]])) == []
}

test "a prospect says where each ladleful would go" {
  expect prospects_for(Supper(monday))[3].places
    == [:bowl(:cat), :bowl(:cat), :bowl(:owl), :bowl(:mouse)]
}

test "full bowls let more soup through, so a size that was safe comes to wet the library" {
  expect wet_sizes(Supper(tuesday)) == []
  expect wet_sizes(played(tuesday, [[10], [10]])) == [11, 12, 13]
}

test "a library that's already wet doesn't make every size look dangerous" {
  expect wet_sizes(played(monday, [[12]])) == [11, 12, 13]
}

test "a size that would fall into the library is unsafe, even if it takes other soup's place there" {
  // The six is bound for the library. Thirteen would sweep it clear, and then fall in itself.
  var supper = played(friday, [[7], [7], [7]])
  hold_for(edit supper, 6)
  supper.release()
  supper.press()
  thirteen = prospects_for(supper)[12]
  expect supper.is_library_dry() and thirteen.places.any(it => it is :library(_))
  expect thirteen.wets_library
}

test "a prospect allows for overtaking a trickle that's still on the stairs" {
  var supper = Supper(thursday)
  hold_for(edit supper, 4)
  supper.release()
  expect not prospects_for(supper)[9].places.has(:bowl(:dragon))
  supper.press()
  expect prospects_for(supper)[9].places.has(:bowl(:dragon))
}

fn from_pour_in_library(stairway: Stairway, pour: Int) -> Int {
  stairway.rests.count(rest => rest.pour == pour and rest.place is :library(_))
}

// A safe size puts none of its own soup in the library, and leaves that no wetter than it would be.
fn expect_honest_warnings(take supper: Supper) {
  (wet_anyway, pour) = (outcome(supper).in_library(), supper.stairway.pours.size)
  supper.press()
  warned = wet_sizes(supper)
  while supper.lid.is_down() {
    if not warned.has(supper.froth()) {
      ending = outcome(supper)
      expect from_pour_in_library(ending, pour) == 0
      expect ending.in_library() <= wet_anyway
    }

    supper.tick()
  }
}

test "no size that's shown as safe wets the library, whenever it's let go" (
  day: Day,
  guest: GuestNumber,
  pours: [(PourSize, u8); 2],
) {
  night = each(day.night(), guests.night_for(guest))
  expect_honest_warnings(after_pours(night, pours))
}

// Generated suppers seldom get here, since it takes full bowls or the largest pours.
test "that's so too whenever soup is already on its way to the library" {
  set_time_limit(2m)
  var tried = Set<NightId>()
  for night in week {
    for size in 1..=night.lid_limit {
      var supper = played(night, [[5], [5], [5]])
      hold_for(edit supper, size)
      supper.release()
      if outcome(supper).in_library() == supper.stairway.in_library() { continue }
      tried.add(night.id)
      expect_honest_warnings(supper)
    }
  }

  expect tried.has(friday.id) and tried.has(saturday.id)
}

test "a size is unsafe even if only a moment in the middle of its time wets the library" {
  expect_honest_warnings(after_pours(wednesday, [(4, 0), (4, 0)]))
}

// The prospects, found by really letting go at every tick of the hold and waiting.
fn tried_prospects(take supper: Supper) -> List<Prospect> {
  var endings = Map<Size, List<Stairway>>(), untouched = copy supper
  untouched.simmer_down()
  let_settle(edit untouched)
  while supper.lid.is_down() {
    var tried = copy supper
    tried.release()
    let_settle(edit tried)
    endings.get_or_insert(supper.froth(), []).push(tried.stairway)
    supper.tick()
  }

  pour = untouched.stairway.pours.size
  endings.map((size, all) => Prospect {
    size,
    places: all[all.size / 2].places_of(pour),
    wets_library: all.any(it => it.in_library() > untouched.stairway.in_library())
      or all.any(it => from_pour_in_library(it, pour) > 0),
  })
}

test "a prospect warns just when it should, and shows a release in the middle of its time" {
  // In the first, soup that's already poured is bound for the library. In the others, a few ticks
  // decide whether a trickle is overtaken.
  for (night, size, pause) in [
    (monday, 12, 0),
    (thursday, 4, 0),
    (thursday, 4, 65),
    (wednesday, 6, 5),
  ] {
    var supper = played(night, [])
    hold_for(edit supper, size)
    supper.release()
    pass(edit supper, pause)
    supper.press()
    expect prospects_for(supper) == tried_prospects(supper)
  }
}
