// The froth gauge. It has a column for each size of pour, with a dot for each ladleful in the color
// of the place where that would end up.
import icons { Icon }
import ./art/colors { library_color, moat_color, place_color }
import ./cookbook
import ./game
import ./rules/lid { first_rattling_size }
import ./rules/marks { Mark }
import ./rules/prospects { Prospect, prospects_for }
import ./words

pub view Gauge() {
  var prospects = prospects_for(game.supper)
  live limit = game.supper.night().lid_limit
  live is_waiting = not game.supper.lid.is_down() and not game.supper.stairway.is_still()

  // The prospects stay true for the whole of a hold, and for the whole of a pause between holds.
  task look_ahead {
    restart on game.supper.night(), game.supper.lid.is_down(), game.supper.stairway.pours.size

    @prospects = prospects_for(game.supper)
  }

  <figure id="gauge" class="gauge">
    <figcaption>
      <b>
        if @is_waiting {
          "If you wait for the stairs to clear"
        } else {
          "Where each size of pour would go"
        }
      </b>
      <span><i class="dot drained" style.color={moat_color}></i>"Moat"</span>
      <span><i class="dot spilled" style.color={library_color}></i>"Library"</span>
    </figcaption>
    <ol>
      for size in 1..=@limit {
        <Column
          size={size}
          prospect={@prospects.first_where(it => it.size == size)}
          froth={game.supper.froth()}
          rattles={size >= first_rattling_size(@limit)}
          mark={cookbook.marked.get(size)}
        />
      }
    </ol>
  </figure>
}

view Column(size: Size, prospect: Prospect?, froth: Size, rattles: Bool, mark: Mark?) {
  live wets_library = prospect?.wets_library else false

  <li
    class.passed={size < froth}
    class.unsafe={@wets_library}
    class.rattles={rattles}
    class.marked={mark is not none}
    class.waiting={mark == :wait}
    aria-current={if size == froth { some("true") } else { none }}
    aria-label={describe(size, prospect, mark)}
    data-tip={describe(size, prospect, mark)}
    data-tip-side="top"
  >
    <div class="dots">
      for i, place in prospect?.places else [] key i {
        <i
          class="dot"
          class.drained={place is :moat(_)}
          class.spilled={place is :library(_)}
          style.color={place_color(place)}
        ></i>
      }
      if @wets_library { <Icon name={icons.triangle_alert}/> }
    </div>
    <span class="size">"{size}"</span>
    if mark is some(it) { <span class="tag">{it.tag}</span> }
  </li>
}

fn describe(size: Size, prospect: Prospect?, mark: Mark?) -> Text {
  known = prospect else return "Pour {size}: not to be had"
  warning = if known.wets_library { ". It could wet the library!" } else { "" }
  note = if mark is some(it) { " ({it.meaning})" } else { "" }
  "Pour {size}{note}: {words.listed(known.places)}{warning}"
}
