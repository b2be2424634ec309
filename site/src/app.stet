// A game in which a cow licks a god out of the ice. README.md says how the files fit together.
import ./controls
import ./evening { Evening }
import ./game
import ./gauges { Gauges, Legend, WaterCount }
import ./stage { Stage }
import ./words

view Page() {
  <main class="dark" on.keydown={controls.key_down(event)} on.keyup={controls.key_up(event)}>
    <header class.outshone={game.saga.is_god_awake() and game.saga.phase != :night}>
      <h1>"The Cow Licks the Ice"</h1>
      <Gauges/>
    </header>
    <Stage/>
    <p class="advice" role="status">{words.advice(game.saga)}</p>
    <footer>
      <Legend/>
      <WaterCount/>
    </footer>
    if game.saga.phase == :night and game.saga.portraits.last() is some(latest) {
      <Evening latest={latest}/>
    }
  </main>
}
