// The guest nights. Each is drafted at random from its number until a draft passes inspection, so
// any change to what's drawn here, or to its order, gives the numbers other nights.
import random { Rng }
import ./following { always_wins }
import ./fork { Shape }
import ./lid { longest_hold, ticks_a_ladleful }
import ./night { GuestNumber, Night }
import ./prospects { prospects_for }
import ./recipe { Step, sizes_in, usual_longest_pause }
import ./stairway { Stairway }
import ./supper { Supper }
import ./tasting { is_foolproof }
import ./tower { Landing, fork_at }

const largest_pot = 99
const fewest_hungry = 5

pub fn takes_a_chase(number: GuestNumber) -> Bool { number % 5 == 0 }

pub fn night_for(number: GuestNumber) -> Night {
  claim result.id == :guest(number)

  // Following the recipe earns three stars, even with a pause of 0.6 seconds in a chase.
  claim always_wins(Supper(result), result.recipe, 30)

  var rng = random.new(number)
  loop {
    if drafted(number, edit rng) is some(night) and passes_inspection(night, number) {
      return night
    }
  }
}

// The slowest checks come last.
fn passes_inspection(night: Night, number: GuestNumber) -> Bool {
  night.pot <= largest_pot
    and night.appetites.count(it => it > 0) >= fewest_hungry
    and (not takes_a_chase(number) or night.appetite(:dragon) > 0)
    and has_right_gauge(night, number)
    and is_won_briskly(night)
    and is_foolproof(night)
    and not sizes_from(1, night).any(size => is_won_by_repeating(night, size))
}

// What reaches the dragon doesn't depend on the bowls, so the opening gauge speaks for every pour.
fn has_right_gauge(night: Night, number: GuestNumber) -> Bool {
  gauge = prospects_for(Supper(night))
  gauge.any(it => it.wets_library)
    and not (takes_a_chase(number) and gauge.any(it => it.places.has(:bowl(:dragon))))
}

// Most drafts that aren't foolproof fail here, which is far quicker to find out.
fn is_won_briskly(night: Night) -> Bool {
  var stairway = Stairway(night)
  for step in night.recipe { stairway = rehearsed(stairway, step, :briskest) }
  stairway.is_everyone_fed() and stairway.in_library() == 0
}

fn is_won_by_repeating(night: Night, size: Size) -> Bool {
  if size * night.par < night.appetites.sum() { return false }

  var stairway = Stairway(night)
  for _ in 0..night.par {
    stairway.pour(min(size, night.pot - stairway.rests.size))
    stairway.settle()
    if stairway.in_library() > 0 { return false }
    if stairway.is_everyone_fed() { return true }
    if stairway.rests.size == night.pot { return false }
  }

  false
}

// The recipe comes first. Each lodger then wants just what it gives them.
fn drafted(number: GuestNumber, edit rng: Rng) -> Night? {
  claim if result is some(night) { night.id == :guest(number) }

  house = drafted_house(number, edit rng)
  if not has_right_gauge(house, number) { return none }

  pours = 4 + rng.below(6)
  chase_at = if takes_a_chase(number) { some(rng.below(pours - 1)) } else { none }
  var stairway = Stairway(house), recipe = List<Step>()
  while stairway.pours.size < pours {
    choices = if stairway.pours.size == chase_at { chases(house) } else { single_pours(house) }
    recipe.push(try take_good_step(edit stairway, choices, edit rng))
  }

  var night = Night {
    ..house,
    recipe,
    pot: sizes_in(recipe).sum() + 4 + rng.below(9),
    par: pours + 1,
  }

  for landing in Landing.all {
    night.appetites[Int(landing)] = stairway.amount_at(:bowl(landing))
  }

  night
}

// A lid, the landings, and the most that each lodger might want.
fn drafted_house(number: GuestNumber, edit rng: Rng) -> Night {
  claim result.id == :guest(number)

  // A stronger lid than 13 nearly always reaches the dragon in one pour.
  lid_limit = 10 + rng.below(if takes_a_chase(number) { 4 } else { 7 })
  var house = Night { id: :guest(number), pot: largest_pot, lid_limit, par: 0, recipe: [] }
  for landing in Landing.all {
    var appetite = 5 + rng.below(14)
    if fork_at(landing) is some(fork) {
      // The tower's planks can show gaps in this range.
      gap = fork.usual_shape.gap - 140 + 20 * rng.below(12)
      house.altered_shapes[Int(landing)] = Shape { gap, lip: fork.usual_shape.lip + rng.below(2) }
      appetite = 2 + rng.below(11)
    }

    is_asleep = rng.below(6) == 0 and not (landing == :dragon and takes_a_chase(number))
    house.appetites[Int(landing)] = if is_asleep { 0 } else { appetite }
  }

  house
}

fn sizes_from(smallest: Size, night: Night) -> List<Size> {
  List.filled_by(night.lid_limit + 1 - smallest, i => smallest + i)
}

fn single_pours(night: Night) -> List<Step> { sizes_from(3, night).map(size => Step.pour(size)) }

fn chases(night: Night) -> List<Step> {
  [2, 3, 4].flat_map(first => {
    sizes_from(night.lid_limit - 1, night).map(second => Step.chase(first, second))
  })
}

// Picks a step that keeps the library dry and gets most of its soup into bowls, so that par is
// worth aiming for. A chase has to reach the dragon too, even at its slowest.
fn take_good_step(edit stairway: Stairway, take choices: List<Step>, edit rng: Rng) -> Step? {
  rng.shuffle(edit choices)
  for step in choices {
    after = rehearsed(copy stairway, step, :slowest)
    landed = after.rests[stairway.rests.size..]
    if after.in_library() == 0
        and 2 * landed.count(rest => rest.place is :bowl(_)) > landed.size
        and (step is :pour(_) or landed.any(rest => rest.place == :bowl(:dragon))) {
      stairway = after
      return step
    }
  }

  none
}

type Tempo = briskest | slowest

// The stairs once a step has been poured at one tempo, and they've cleared. This leaves out the lid
// and the pot, so it's far quicker than tasting.
fn rehearsed(take stairway: Stairway, step: Step, tempo: Tempo) -> Stairway {
  match step {
    :pour(size) => stairway.pour(size)
    :chase(first, second) => {
      delay = match tempo {
        :briskest => (second - 1) * ticks_a_ladleful
        :slowest => usual_longest_pause + longest_hold(second, stairway.night.lid_limit)
      }

      stairway.pour(first)
      for _ in 0..delay { stairway.tick() }
      stairway.pour(second)
    }
  }

  stairway.settle()
  stairway
}
