// The end of a supper: how it went, and where every ladleful ended up.
import fields
import icons { Icon }
import extra/data_table
import ./art/colors { library_color, moat_color, place_color, pot_color, rafters_color, soup_color }
import ./game
import ./help
import ./picker
import ./rules/stairway { Place }
import ./rules/supper { Supper }
import ./rules/tally
import ./saved
import ./words

// The pour that the tower is showing by itself. Otherwise it shows them all.
var traced_pour: Int? = none

// The ladlefuls whose ways are drawn on the tower, once the supper is over.
pub live traced: List<Place> = if not game.supper.is_over() {
  []
} else if @traced_pour is some(pour) {
  game.supper.stairway.places_of(pour)
} else {
  game.supper.stairway.rests.map(rest => rest.place)
}

pub view Verdict(supper: Supper) {
  var is_announced = false
  var is_read_out = false

  // Nothing behind the help can take the focus, so this waits for that to close.
  task announce {
    run while not help.is_open

    if @is_announced { return }
    @is_announced = true

    // Taking the focus from someone who's typing would turn their next keys into shortcuts.
    if picker.has_focus() { @is_read_out = true } else { Window.focus("verdict") }
  }

  <h2 id="verdict" tabindex="-1">{verdict(supper)}</h2>
  if @is_read_out { <p class="sr-only" role="alert">{verdict(supper)}</p> }
  <ul class="earned">
    <Star is_earned={supper.stars() >= 1}>"Every bowl full"</Star>
    <Star is_earned={supper.stars() >= 2}>"and the library dry"</Star>
    <Star is_earned={supper.stars() >= 3}>"in {supper.night().par} pours or fewer"</Star>
  </ul>
  <Onward supper={supper}/>
}

pub view Account(supper: Supper) {
  task start_with_every_pour { @traced_pour = none }

  <Totals tally={tally.tally(supper)}/>
  <Pours supper={supper}/>
}

fn verdict(supper: Supper) -> Str {
  match supper.stars() {
    0 => "The pot ran dry, and someone’s still hungry"
    1 => "Everyone’s fed, but the books are soaked"
    2 => "Supper is served!"
    else => "A perfect supper!"
  }
}

view Star(is_earned: Bool, children: view()) {
  <li class.lit={is_earned}>
    <Icon name={icons.star}/>
    <span class="sr-only">
      if is_earned { "Earned: " } else { "Missed: " }
    </span>
    children()
  </li>
}

view Onward(supper: Supper) {
  live next = saved.record.night_after(supper.night().id)
  live should_go_on = supper.stars() >= 2 and @next is not none

  <div class="onward">
    <button class.primary={not @should_go_on} on.click={game.begin(supper.night())}>
      "Cook it again"
    </button>
    if @next is some(night) {
      <button class.primary={@should_go_on} on.click={game.go_to(night)}>
        "On to {words.night_name(night)}"
      </button>
    }
  </div>
}

view Totals(tally: tally.Tally) {
  live parts: List<(Str, Size, Literal)> = [
    ("Bowls", tally.bowls, soup_color),
    ("Library", tally.library, library_color),
    ("Moat", tally.moat, moat_color),
    ("Rafters", tally.rafters, rafters_color),
    ("Still in the pot", tally.pot, pot_color),
  ]

  <div class="totals">
    <h3>"Where all {tally.total()} ladlefuls went"</h3>
    <div class="ladlefuls" aria-hidden="true">
      for i, (_, count, color) in @parts key i {
        for _ in 0..count { <i style.background-color={color}></i> }
      }
    </div>
    <ul>
      for i, (name, count, color) in @parts key i {
        if count > 0 { <Amount name={name} count={count} color={color}/> }
      }
    </ul>
  </div>
}

view Amount(name: Str, count: Size, color: Literal) {
  <li class="amount"><i style.background-color={color}></i>"{name} " <b>"{count}"</b></li>
}

// Pours are numbered from one here, as a person would count them.
data PourRow { number: Int, size: Int }
PourRow is fields.Fields

view Pours(supper: Supper) {
  live pours = supper.stairway.pours
  live rows = List.filled_by(@pours.size, i => PourRow { number: i + 1, size: @pours[i] })
  live columns = [
    data_table.column("number", "Pour", sortable: false, width: 76),
    data_table.column("size", "Size", sortable: false, width: 52, numeric: true),
    data_table.column(
      "went",
      "Where it went",
      sortable: false,
      cell_class: "wrap",
      has_data: false,
    ),
  ]
  live table = data_table.table(@rows, row => "{row.number}", @columns, is_paged: false)

  <p class="hint">"Pick a pour to follow it down the tower."</p>
  <data_table.Table table={@table} label="Pours" cards={false} class="pours">
    view cell(row, field) {
      match field {
        "number" => <TraceButton pour={row.number - 1}/>
        "size" => "{row.size}"
        else => <ul>
          for share in words.shares(supper.stairway.places_of(row.number - 1)) {
            <Amount name={share.name} count={share.ladlefuls} color={place_color(share.place)}/>
          }
        </ul>
      }
    }
  </data_table.Table>
}

view TraceButton(pour: Int) {
  live is_traced = @traced_pour == pour

  <button
    class="small trace"
    aria-label="Follow pour {pour + 1}"
    aria-pressed={@is_traced}
    on.click={@traced_pour = if @is_traced { none } else { some(pour) }}
  >
    <Icon name={icons.route}/>
    "{pour + 1}"
  </button>
}
