// Lid on the Cauldron. This file lays out the page, and routes its keys.
import icons { Icon }
import widgets/tabs
import widgets/tooltips
import ./controls { Advice, Figures, HoldButton }
import ./game
import ./gauge { Gauge }
import ./orders { Orders }
import ./report { Report }
import ./stage { Stage }
import ./week { Story, Week }

view Page() {
  <main
    class="game dark"
    on.keydown={if event.key == " " { controls.key_down(event) }}
    on.keyup={if event.key == " " { controls.key_up(event) }}
  >
    <header>
      <h1>"Lid on the Cauldron"</h1>
      <button
        class="ghost icon"
        aria-label="Start over"
        data-tip="Start over"
        on.click={game.begin(game.supper.night())}
      >
        <Icon name={icons.rotate_ccw}/>
      </button>
    </header>
    <Week/>
    if not game.supper.is_over() { <Story night={game.supper.night()}/> }
    <Stage/>
    <tabs.Panel id="week" class="desk">
      if game.supper.is_over() {
        <Report supper={game.supper}/>
      } else {
        <Gauge/>
        <HoldButton/>
        <Advice/>
        <Figures supper={game.supper}/>
        <Orders supper={game.supper}/>
      }
    </tabs.Panel>
    <tooltips.Tooltips/>
  </main>
}
