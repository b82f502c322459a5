// The tower has nine staircases, and each ends at a landing where one lodger lives. So a Landing
// names the lodger, their bowl and the staircase that leads down to them.
//
//                      cauldron
//                         |
//               owl ---- cat ==== ghost             ---- turns the corner
//     bat ====   |                  |   ==== dragon   ==== leaps a gap
//              mouse == library == hedgehog
//                |                  |
//              toad              skeleton
import ./fork { Shape }

// `length` is the staircase's, in the distance that a speed of 1 covers in a tick. `slope` is how
// much faster soup runs there than on the shallow spiral at the top.
pub table Landing | lodger: Str | length: Size | slope: Size {
  cat             | "Cat"       | 90_000       | 0
  owl             | "Owl"       | 34_000       | 150
  bat             | "Bat"       | 24_000       | 200
  mouse           | "Mouse"     | 28_000       | 200
  toad            | "Toad"      | 24_000       | 200
  ghost           | "Ghost"     | 30_000       | 200
  dragon          | "Dragon"    | 26_000       | 200
  hedgehog        | "Hedgehog"  | 28_000       | 200
  skeleton        | "Skeleton"  | 24_000       | 200
}

// The cauldron pours onto this landing's staircase.
pub const top = Landing.cat

pub type Beyond = stairs(Landing) | library

// Where soup goes if it turns the corner, and where it goes if it leaps.
pub data Fork { corner: Landing, beyond: Beyond, usual_shape: Shape }

// The other four landings are dead ends, which drain into the moat.
pub table fork_at(landing: Landing) -> Fork? {
  :cat      => Fork { corner: :owl, beyond: :stairs(:ghost), usual_shape: Shape { gap: 620, lip: 2 } }
  :owl      => Fork { corner: :mouse, beyond: :stairs(:bat), usual_shape: Shape { gap: 480, lip: 1 } }
  :mouse    => Fork { corner: :toad, beyond: :library, usual_shape: Shape { gap: 520, lip: 1 } }
  :ghost    => Fork { corner: :hedgehog, beyond: :stairs(:dragon), usual_shape: Shape { gap: 1180, lip: 2 } }
  :hedgehog => Fork { corner: :skeleton, beyond: :library, usual_shape: Shape { gap: 780, lip: 1 } }
  else      => none
}

// The landing that a staircase starts from, or none for the one that starts at the cauldron.
pub fn Landing.above(self) -> Landing? {
  Landing.all.first_where(other => {
    fork_at(other) is some(fork) and (fork.corner == self or fork.beyond == :stairs(self))
  })
}

// The staircases from the cauldron down to this landing, in order.
pub fn Landing.route(self) -> List<Landing> {
  above = @above() else return [self]
  above.route() + [self]
}
