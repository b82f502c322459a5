import widgets/tooltips
import ./controls { Figures, HoldButton }
import ./game
import ./gauge { Gauge }
import ./orders { Orders }
import ./stage { Stage }

view Page() {
  <main
    class="game dark"
    on.keydown={if event.key == " " { controls.key_down(event) }}
    on.keyup={if event.key == " " { controls.key_up(event) }}
  >
    <header><h1>"Lid on the Cauldron"</h1></header>
    <Stage/>
    <div class="desk">
      <Gauge/>
      <HoldButton/>
      <Figures supper={game.supper}/>
      <Orders supper={game.supper}/>
    </div>
    <tooltips.Tooltips/>
  </main>
}
