// The seven suppers of the week. Each has its own appetites, and some change the shape of a
// landing.
import ./fork { Shape }
import ./night { LidLimit, Night }
import ./recipe { Step }
import ./tower { Landing }

pub table Day | label: Str  | title: Str                | pot: Size | lid_limit: LidLimit | par: Size {
  monday      | "Monday"    | "A light supper"          | 36        | 14                  | 4
  tuesday     | "Tuesday"   | "Mind the gap"            | 54        | 14                  | 5
  wednesday   | "Wednesday" | "The dragon wakes"        | 78        | 16                  | 6
  thursday    | "Thursday"  | "A borrowed lid"          | 56        | 10                  | 5
  friday      | "Friday"    | "The carpenter’s mistake" | 72        | 16                  | 7
  saturday    | "Saturday"  | "Thin pickings"           | 68        | 16                  | 7
  sunday      | "Sunday"    | "A full house"            | 90        | 12                  | 9
}

pub fn Day.next(self) -> Day? { Day.all.get(Int(self) + 1) }

pub fn Day.night(self) -> Night {
  var night = Night {
    id: :weekday(self),
    pot: @pot,
    lid_limit: @lid_limit,
    par: @par,
    recipe: recipe_for(self),
  }

  for landing in Landing.all {
    night.appetites[Int(landing)] = weekly_appetite(landing)[Int(self)]
    night.altered_shapes[Int(landing)] = altered_shape(self, landing)
  }

  night
}

// Each row goes from Monday to Sunday.
table weekly_appetite(landing: Landing) -> [Size; 7] {
  :cat      => [5, 4, 6, 6, 7, 9, 10]
  :owl      => [3, 2, 2, 1, 3, 6, 4]
  :bat      => [0, 9, 5, 0, 7, 6, 9]
  :mouse    => [3, 0, 1, 1, 3, 5, 3]
  :toad     => [7, 0, 4, 0, 6, 5, 7]
  :ghost    => [0, 4, 4, 4, 3, 6, 6]
  :dragon   => [0, 0, 18, 10, 6, 9, 12]
  :hedgehog => [0, 2, 1, 1, 2, 4, 2]
  :skeleton => [0, 9, 6, 4, 7, 6, 9]
}

table altered_shape(day: Day, landing: Landing) -> Shape? {
  :monday   | :mouse    => Shape { gap: 600, lip: 1 }
  :thursday | :ghost    => Shape { gap: 1000, lip: 2 }
  :thursday | :hedgehog => Shape { gap: 900, lip: 1 }
  :friday   | :mouse    => Shape { gap: 440, lip: 1 }
  :friday   | :hedgehog => Shape { gap: 660, lip: 1 }
  :saturday | :cat      => Shape { gap: 800, lip: 3 }
  :saturday | :owl      => Shape { gap: 560, lip: 2 }
  :saturday | :mouse    => Shape { gap: 480, lip: 2 }
  :saturday | :ghost    => Shape { gap: 1300, lip: 3 }
  :saturday | :hedgehog => Shape { gap: 700, lip: 2 }
  :sunday   | :mouse    => Shape { gap: 480, lip: 1 }
  :sunday   | :ghost    => Shape { gap: 1240, lip: 2 }
  :sunday   | :hedgehog => Shape { gap: 820, lip: 1 }
  _         | _         => none
}

table recipe_for(day: Day) -> List<Step> {
  :monday    => [:pour(7), :pour(6), :pour(5)]
  :tuesday   => [:pour(10), :pour(10), :pour(8), :pour(6)]
  :wednesday => [:pour(14), :pour(14), :pour(10), :pour(7), :pour(6)]
  :thursday  => [:pour(9), :chase(3, 10), :chase(3, 10)]
  :friday    => [:pour(14), :pour(9), :pour(9), :pour(9), :pour(8), :pour(1)]
  :saturday  => [:pour(12), :pour(10), :pour(10), :pour(16), :pour(9), :pour(1)]
  :sunday    => [:pour(11), :pour(9), :pour(8), :pour(6), :chase(3, 12), :pour(8), :chase(3, 12)]
}
