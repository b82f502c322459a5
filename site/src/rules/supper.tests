import ./guests
import ./night { GuestNumber }
import ./playing {
  blow_off, friday, hold_for, let_settle, monday, pass, play, played, sunday, thursday,
}
import ./weekdays { Day }

table solution(day: Day) -> List<List<Size>> {
  :monday    => [[7], [7], [4]]
  :tuesday   => [[10], [10], [8], [6]]
  :wednesday => [[14], [14], [10], [7], [6]]
  :thursday  => [[10], [4], [4, 10]]
  :friday    => [[14], [9], [9], [9], [8], [1]]
  :saturday  => [[12], [10], [10], [16], [9], [1]]
  :sunday    => [[12], [9], [7], [7], [4, 12], [4, 7]]
}

test "every night can be won with a pour to spare" {
  for day in Day.all {
    night = day.night()
    supper = played(night, solution(day))
    expect (night, supper.is_over(), supper.stars()) == (night, true, 3)
    expect supper.stairway.pours.size < night.par
  }
}

test "on Thursday and Sunday, no single pour reaches the dragon" {
  for night in [thursday, sunday] {
    for size in 1..=night.lid_limit { expect played(night, [[size]]).served(:dragon) == 0 }
  }
}

test "a supper at par has three stars, and one over par has two" {
  expect played(monday, [[1], [7], [7], [4]]).stars() == 3
  expect played(monday, [[1], [1], [7], [7], [4]]).stars() == 2
}

test "a lid that blows off counts against par, like any other pour" {
  var at_par = Supper(monday)
  blow_off(edit at_par)
  var over_par = copy at_par
  play(edit at_par, [[7], [7], [4]])
  play(edit over_par, [[1], [7], [7], [4]])
  expect (at_par.stairway.pours, at_par.stars()) == ([14, 7, 7, 4], 3)
  expect (over_par.stairway.pours, over_par.stars()) == ([14, 1, 7, 7, 4], 2)
}

test "a wet library leaves one star, and a hungry lodger none" {
  expect played(monday, [[12], [7], [7], [4]]).stars() == 1
  starved = played(monday, [[14], [14], [14]])
  expect starved.is_over() and starved.stars() == 0
}

test "a library that's wet from the mouse's gap costs the second star too" {
  supper = played(friday, [[7], [7], [7], [14], [9], [9], [9], [8], [1]])
  expect supper.stairway.amount_at(:library(:mouse)) > 0
  expect supper.stairway.amount_at(:library(:hedgehog)) == 0
  expect supper.stars() == 1
}

test "the last pour takes only what's left in the pot" {
  expect played(monday, [[14], [14], [14]]).stairway.pours == [14, 14, 8]
}

test "a lid that's held too long sends its froth to the rafters, and can't be held until it lands" {
  var supper = Supper(monday)
  supper.press()
  pass(edit supper, 170)
  expect (supper.pot, supper.stairway.amount_at(:rafters)) == (22, 14)

  supper.release()
  supper.press()
  expect supper.lid is :off(_) and supper.stairway.pours == [14]
  pass(edit supper, 70)
  expect supper.can_press()
}

test "pressing a lid that's already held doesn't start it again" {
  var supper = Supper(monday)
  hold_for(edit supper, 5)
  supper.press()
  expect supper.froth() == 5
}

test "a hold ends by itself, with nothing poured, when the last bowl fills" {
  var supper = played(monday, [[7], [7]])
  hold_for(edit supper, 4)
  supper.release()
  pass(edit supper, 400)
  supper.press()
  expect supper.lid.is_down()
  let_settle(edit supper)
  expect supper.is_over() and supper.stairway.pours == [7, 7, 4]
}

type Move = press | release | simmer_down | wait(u8)

test "however it's played, a full second of rattling comes before any soup hits the rafters" (
  day: Day,
  guest: GuestNumber,
  moves: [Move; 12],
) {
  night = each(day.night(), guests.night_for(guest))
  var supper = Supper(night), rattled = 0
  for move in moves {
    match move {
      :press => supper.press()
      :release => supper.release()
      :simmer_down => supper.simmer_down()
      :wait(ticks) => for _ in 0..ticks {
        rattled = if supper.lid is :rattling(_) { rattled + 1 } else { 0 }
        before = supper.stairway.amount_at(:rafters)
        supper.tick()
        if supper.stairway.amount_at(:rafters) > before { expect rattled >= 50 }
      }
    }

    expect not supper.stairway.pours.has(0)
  }
}
