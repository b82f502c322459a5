// The count at the end of a supper.
import ./supper { Supper }

pub data Tally { bowls: Size, library: Size, moat: Size, rafters: Size, pot: Size }

pub fn Tally.total(self) -> Int { @bowls + @library + @moat + @rafters + @pot }

pub fn tally(supper: Supper) -> Tally {
  // Every ladleful that the night began with is counted, and only once.
  claim if supper.is_over() { result.total() == supper.night().pot }

  // Each is counted under the place where it is.
  spec rests = supper.stairway.rests
  claim result.bowls == rests.count(rest => rest.place is :bowl(_))
  claim result.library == rests.count(rest => rest.place is :library(_))
  claim result.moat == rests.count(rest => rest.place is :moat(_))
  claim result.rafters == rests.count(rest => rest.place == :rafters)
  claim result.pot == supper.pot

  var counted = Tally { bowls: 0, library: 0, moat: 0, rafters: 0, pot: supper.pot }
  for at, rest in supper.stairway.rests {
    invariant counted.total() == supper.pot + at

    match rest.place {
      :bowl(_) => counted.bowls += 1
      :library(_) => counted.library += 1
      :moat(_) => counted.moat += 1
      :rafters => counted.rafters += 1
    }
  }

  counted
}
