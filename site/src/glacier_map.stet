// The map of the journey. It opens over the pause or an evening, so the game is standing still.
import browser
import icons { Icon }
import widgets/dialog
import ./graphics
import ./kept_game
import ./leaving
import ./picture/thumbnail
import ./present_glacier
import ./progress
import ./rules/designs { GlacierNumber, design, last_glacier }
import ./rules/terrain { Terrain }
import ./stars { RecordStars }
import ./words

pub var is_showing = false

pub view MapButton(...button) {
  <button ... on.click={@is_showing = true}><Icon name={icons.map}/>"Map"</button>
}

action choose(number: GlacierNumber) {
  skip if running

  await leaving.ask_to_enter(number)
  if present_glacier.number == number { @is_showing = false }
}

pub view GlacierMap() {
  <dialog.Dialog class="map" aria-label="Map" on.close={@is_showing = false}>
    <div class="row">
      <h2>"The nine glaciers"</h2>
      <p>{words.star_total(progress.journey)}</p>
      <button class="small end" on.click={@is_showing = false}>"Back"</button>
    </div>
    <ol>
      for number in 1..=last_glacier { <li><Place number={number}/></li> }
    </ol>
  </dialog.Dialog>
}

view Place(number: GlacierNumber) {
  live is_open = progress.journey.is_open(number)
  live is_here = number == present_glacier.number
  live record = progress.journey.record(number)
  var game_note = ""

  // Making a glacier takes a moment, so the map opens first and the places take turns.
  fn survey(canvas: HTMLCanvasElement) {
    await sleep(20ms * number)
    terrain = Terrain(number)
    untouched = terrain.world().glacier
    if kept_game.open(number, untouched) is some(kept) { @game_note = words.game_note(kept) }
    if canvas.get_context("2d") is some(pen) { thumbnail.draw(pen, terrain, untouched) }
  }

  <button
    class="plain place"
    disabled={not @is_open}
    aria-current={@is_here}
    autofocus={@is_here}
    on.click={choose(number)}
  >
    <canvas
      key={graphics.repaints}
      width={thumbnail.width}
      height={thumbnail.height}
      aria-hidden="true"
      on.mount={await survey(element)}
    ></canvas>
    <b>"{number}. {design(number).name}"</b>
    <RecordStars record={@record}/>
    <span class="times">
      "Par {words.par(number)}"
      if @record is some(best) { " · Best {words.time(best.tenths)}" }
    </span>
    <span class="state">
      if not @is_open { <Icon name={icons.lock}/>"Locked" } else { {@game_note} }
    </span>
  </button>
}
