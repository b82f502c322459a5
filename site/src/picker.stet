// Going to a guest night by its number.
import ./game
import ./rules/night { GuestNumber, last_guest }
import ./week { GuestName }

pub fn has_focus() -> Bool { not Window.find("#guest-number:focus", "id").is_empty() }

fn number_in(typed: Str) -> GuestNumber? { GuestNumber.of(try typed.trim().parse_digits(10)) }

pub view Picker(current: GuestNumber) {
  var typed = ""
  var is_refused = false

  task start_afresh {
    restart on current

    @typed = ""
    @is_refused = false
  }

  fn go() {
    wanted = number_in(@typed)
    @is_refused = wanted is none
    number = wanted else {
      Window.scroll_into_view("guest-refusal")
      return
    }

    if number == current { return }
    game.go_to(:guest(number))

    // This gives the keys back to the game, and puts a phone's keyboard away.
    Window.focus("hold")
  }

  <form class="picker" on.submit={go()}>
    <p class="current"><GuestName number={current}/></p>
    <input
      id="guest-number"
      aria-label="Guest night’s number"
      aria-invalid={@is_refused}
      aria-describedby="guest-refusal"
      inputmode="numeric"
      enterkeyhint="go"
      autocomplete="off"
      placeholder="1 to {last_guest}"
      value={edit @typed}
      on.input={@is_refused = false}
    />
    <button>"Go"</button>
    <p id="guest-refusal" class="refusal" role="alert">
      if @is_refused { "Type a whole number from 1 to {last_guest}." }
    </p>
  </form>
}
