// The list of tonight's bowls, which is also the key to the lodgers' colors.
import icons { Icon }
import ./art/bowls
import ./art/colors { lodger_color }
import ./rules/supper { Supper }
import ./rules/tower { Landing }

pub view Orders(supper: Supper) {
  <ul class="orders" aria-label="Bowls">
    for landing in Landing.all {
      if supper.night().appetite(landing) == 0 { continue }
      is_full = supper.still_wants(landing) == 0
      <li class.full={is_full}>
        <span class="swatch" style.background-color={lodger_color(landing)}>
          if is_full { <Icon name={icons.check}/> }
        </span>
        "{landing.lodger} "
        <b>{bowls.label(supper, landing)}</b>
      </li>
    }
  </ul>
}
