// The soup and each place have one color, in the picture and in the panel beside it. Style sheets
// can't import these, so style.css repeats two of them, and a test keeps those in step.
import colors as std_colors
import ../rules/stairway { Place }
import ../rules/tower { Landing }

pub const soup_color: Literal = "#a6f04a"
pub const library_color: Literal = "#ff4d4d"
pub const moat_color: Literal = "#78a5f0"
pub const rafters_color: Literal = "#9a93b5"
pub const pot_color: Literal = "#7a6cb0"

// These are the same colors as three numbers, for drawing that adds an opacity of its own.
pub const soup_rgb = rgb_of(soup_color)
pub const library_rgb = rgb_of(library_color)
pub const moat_rgb = rgb_of(moat_color)

fn rgb_of(hex: Str) -> Text {
  color = std_colors.parse(hex) else panic("it's written as a color")
  "{color.red()} {color.green()} {color.blue()}"
}

pub table lodger_color(landing: Landing) -> Literal {
  :cat      => "#ff9f45"
  :owl      => "#ffe066"
  :bat      => "#b18cff"
  :mouse    => "#ffa8d0"
  :toad     => "#6fd66f"
  :ghost    => "#3a6cff"
  :dragon   => "#35d0c0"
  :hedgehog => "#a3703f"
  :skeleton => "#f4efe2"
}

pub fn place_color(place: Place) -> Literal {
  match place {
    :bowl(landing) => lodger_color(landing)
    :library(_) => library_color
    :moat(_) => moat_color
    :rafters => rafters_color
  }
}
