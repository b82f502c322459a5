// Each place has one color, in the picture and in the panel beside it.
import ../rules/stairway { Place }
import ../rules/tower { Landing }

pub const library_color: Literal = "#ff4d4d"
pub const moat_color: Literal = "#78a5f0"

pub table lodger_color(landing: Landing) -> Literal {
  :cat      => "#ff9f45"
  :owl      => "#ffe066"
  :bat      => "#b18cff"
  :mouse    => "#ffa8d0"
  :toad     => "#6fd66f"
  :ghost    => "#3a6cff"
  :dragon   => "#35d0c0"
  :hedgehog => "#a3703f"
  :skeleton => "#f4efe2"
}

pub fn place_color(place: Place) -> Literal {
  match place {
    :bowl(landing) => lodger_color(landing)
    :library(_) => library_color
    :moat(_) => moat_color
    :rafters => "#9a93b5"
  }
}
