// Lid on the Cauldron. This file lays out the page, and routes its keys.
import widgets/tabs
import widgets/tooltips
import ./commands
import ./controls { Advice, Figures, HoldButton }
import ./cookbook { Recipe }
import ./double_clicks
import ./game
import ./gauge { Gauge }
import ./help { Help }
import ./orders { Orders }
import ./picker { Picker }
import ./report { Account, Verdict }
import ./stage { Stage }
import ./toolbar { Toolbar }
import ./week { Story, Week }

// During play, Space holds the lid whatever has the focus. At other times it presses buttons as
// usual, unless it's still down from the last pour.
fn is_for_lid(event: KeyEvent) -> Bool {
  event.key == " " and not help.is_open and (event.repeat or not game.supper.is_over())
}

// A key that's let go in the number's field may have been pressed elsewhere, so only presses are
// left to that.
fn key_down(event: KeyEvent) {
  if event.in_text_field { return }
  if is_for_lid(event) { controls.key_down(event) } else { commands.key_down(event) }
}

// An upright screen scrolls the whole page, and any other just the desk that the gauge is on.
fn scroll_to_top() {
  Window.scroll_into_view("gauge")
  Window.scroll("html", 0, 0)
}

view Page() {
  task bring_into_view {
    restart on game.suppers_begun

    if game.suppers_begun == 1 {
      // A reload starts a supper too, and by its first frame has gone back to where the page was.
      _ = await Window.next_frame()
      scroll_to_top()
    } else {
      // A very small screen has to scroll the tabs away to show the button.
      scroll_to_top()
      Window.scroll_into_view("hold")
    }
  }

  <main
    class="game dark"
    on.keydown={key_down(event)}
    on.keyup={if is_for_lid(event) { controls.key_up(event) }}
    on.pointerup={double_clicks.note_click(event)}
  >
    <header>
      <h1>"Lid on the Cauldron"</h1>
      <Toolbar/>
      if help.is_open { <Help/> }
    </header>
    <Week/>
    if not game.supper.is_over() { <Story night={game.supper.night()}/> }
    <Stage/>
    <tabs.Panel id="week" class="desk">
      if game.supper.is_over() {
        <Verdict supper={game.supper}/>
      } else {
        <Gauge/>
        <HoldButton/>
        <Advice/>
        <Figures supper={game.supper}/>
        <Orders supper={game.supper}/>
      }
      <Recipe/>
      if game.supper.night().id is :guest(number) { <Picker current={number}/> }
      if game.supper.is_over() { <Account supper={game.supper}/> }
    </tabs.Panel>
    <tooltips.Tooltips popup_class="tip"/>
  </main>
}
