// The seven suppers of the week. Each has its own appetites, and some change the shape of a
// landing.
import ./fork { Shape }
import ./tower { Fork, Landing }

pub type LidLimit = Int where 10 <= it <= 16

// `pot` is how many ladlefuls the cauldron starts with, and `lid_limit` is the most that the lid
// can hold down at once. A supper that takes no more than `par` pours earns a star.
pub table Night | day: Str    | title: Str                | pot: Size | lid_limit: LidLimit | par: Size {
  monday        | "Monday"    | "A light supper"          | 36        | 14                  | 4
  tuesday       | "Tuesday"   | "Mind the gap"            | 54        | 14                  | 5
  wednesday     | "Wednesday" | "The dragon wakes"        | 78        | 16                  | 6
  thursday      | "Thursday"  | "A borrowed lid"          | 56        | 10                  | 5
  friday        | "Friday"    | "The carpenter’s mistake" | 72        | 16                  | 7
  saturday      | "Saturday"  | "Thin pickings"           | 68        | 16                  | 7
  sunday        | "Sunday"    | "A full house"            | 90        | 12                  | 9
}

pub fn Night.next(self) -> Night? { Night.all.get(Int(self) + 1) }

// Each row goes from Monday to Sunday. A lodger who wants nothing sleeps through supper.
table weekly_appetite(landing: Landing) -> [Size; 7] {
  :cat      => [5, 4, 6, 6, 7, 9, 10]
  :owl      => [3, 2, 2, 1, 3, 6, 4]
  :bat      => [0, 9, 5, 0, 7, 6, 9]
  :mouse    => [3, 0, 1, 1, 3, 5, 3]
  :toad     => [7, 0, 4, 0, 6, 5, 7]
  :ghost    => [0, 4, 4, 4, 3, 6, 6]
  :dragon   => [0, 0, 18, 10, 6, 9, 12]
  :hedgehog => [0, 2, 1, 1, 2, 4, 2]
  :skeleton => [0, 9, 6, 4, 7, 6, 9]
}

pub fn Night.appetite(self, landing: Landing) -> Size { weekly_appetite(landing)[Int(self)] }

table altered_shape(night: Night, landing: Landing) -> Shape? {
  :monday   | :mouse    => Shape { gap: 600, lip: 1 }
  :thursday | :ghost    => Shape { gap: 1000, lip: 2 }
  :thursday | :hedgehog => Shape { gap: 900, lip: 1 }
  :friday   | :mouse    => Shape { gap: 440, lip: 1 }
  :friday   | :hedgehog => Shape { gap: 660, lip: 1 }
  :saturday | :cat      => Shape { gap: 800, lip: 3 }
  :saturday | :owl      => Shape { gap: 560, lip: 2 }
  :saturday | :mouse    => Shape { gap: 480, lip: 2 }
  :saturday | :ghost    => Shape { gap: 1300, lip: 3 }
  :saturday | :hedgehog => Shape { gap: 700, lip: 2 }
  :sunday   | :mouse    => Shape { gap: 480, lip: 1 }
  :sunday   | :ghost    => Shape { gap: 1240, lip: 2 }
  :sunday   | :hedgehog => Shape { gap: 820, lip: 1 }
  _         | _         => none
}

pub fn Night.shape(self, landing: Landing, fork: Fork) -> Shape {
  altered_shape(self, landing) else fork.usual_shape
}
