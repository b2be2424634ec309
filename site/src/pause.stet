// The dialog that holds the game still, and explains it.
import widgets/dialog
import ./game
import ./glacier_map { MapButton }
import ./leaving
import ./rules/saga { waking_percent }

pub view Pause() {
  <dialog.Dialog class="pause" aria-label="How to play" on.close={game.resume()}>
    <h2>"How to play"</h2>
    <p>
      "Before there was a world, the cow Auðumbla licked the salty ice. The first day uncovered a god's hair, the second his head, and the third all of Búri. Get {waking_percent}% of him showing in three days, and he'll wake."
    </p>
    <ul>
      <li>
        <b>"Hold"</b>" the pointer, a finger or the arrow keys to lead the tip of her tongue."
      </li>
      <li>
        <b>"Let go"</b>" when any stretch turns blue, or it will freeze fast and cost you daylight."
      </li>
      <li>
        <b>"Drain"</b>
        " the meltwater into a hollow. It refreezes wherever it pools, over the god or across the way home."
      </li>
      <li>
        <b>"Earn stars"</b>" by waking him, by never freezing fast, and by a time at or under par."
      </li>
    </ul>
    <button class="primary" autofocus on.click={game.resume()}>"Keep licking"</button>
    <button on.click={await leaving.ask_to_start_over()}>"Start over"</button>
    <MapButton/>
  </dialog.Dialog>
}
