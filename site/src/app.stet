import ./stage { Stage }

view Page() {
  <main class="game dark">
    <header><h1>"Lid on the Cauldron"</h1></header>
    <Stage/>
  </main>
}
