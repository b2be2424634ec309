// The portraits that are shown when a day ends.
import browser
import widgets/dialog
import ./game
import ./gauges { Gauge, Tally }
import ./glacier_map { MapButton }
import ./graphics
import ./keepsake { SaveButton }
import ./leaving
import ./picture/portrait_picture
import ./present_glacier
import ./progress
import ./rules/god { Part }
import ./rules/saga { Portrait, last_day }
import ./stars { EarnedStars }
import ./words

// Escape does nothing here, since there's no game to go back to until a button is pressed.
pub view Evening(latest: Portrait) {
  <dialog.AlertDialog class="evening" aria-label={words.headline(latest)} on.close={}>
    <div class="portraits">
      for portrait in game.saga.portraits { <Painting portrait={portrait}/> }
      if not latest.is_awake() {
        for day in latest.day + 1..=last_day {
          <figure class="unpainted"><div></div><figcaption>"Day {day}"</figcaption></figure>
        }
      }
    </div>
    <div class="account">
      <small>{words.title(present_glacier.number)}</small>
      <h2>{words.headline(latest)}</h2>
      if game.is_ending { <Ending/> } else { <p>{words.verdict(latest)}</p> }
      if game.earned is some(win) { <EarnedStars win={win}/> }
      <Tally/>
      <dl class="parts">
        for part in [Part.hair, :face, :beard, :body, :legs] {
          percent = god.percent_of_part(part, latest.glacier)
          <Gauge kind="showing" label={part.name} reading="{percent}%" percent={percent}/>
        }
      </dl>
      if game.saga.is_over() {
        <LastChoices/>
      } else {
        <button class="primary" autofocus on.click={game.begin_next_day()}>
          "Begin day {latest.day + 1}"
        </button>
        <MapButton/>
      }
    </div>
  </dialog.AlertDialog>
}

view Ending() {
  <div class="ending">
    <h3>"The journey ends, with "<b>{words.star_total(progress.journey)}</b></h3>
    <p>
      "The last ice is behind him. His grandsons will make the world, and Auðumbla can rest her tongue."
    </p>
  </div>
}

view LastChoices() {
  if game.is_ending {
    <MapButton class="primary" autofocus/>
    <RetryButton/>
  } else if game.earned is not none {
    <NextButton class="primary" autofocus/>
    <RetryButton/>
    <MapButton/>
  } else {
    <RetryButton class="primary" autofocus/>
    if game.next_glacier is some(next) and progress.journey.is_open(next) { <NextButton/> }
    <MapButton/>
  }
  <SaveButton/>
}

view NextButton(...button) {
  <button ... on.click={await leaving.start_next_glacier()}>"Next glacier"</button>
}

view RetryButton(...button) {
  <button ... on.click={await leaving.ask_to_start_over()}>"Try this one again"</button>
}

view Painting(portrait: Portrait) {
  <figure>
    <canvas
      key={graphics.repaints}
      width={portrait_picture.width}
      height={portrait_picture.height}
      role="img"
      aria-label="Búri after day {portrait.day}"
      on.mount={
        if element.get_context("2d") is some(pen) {
          portrait_picture.draw(pen, portrait, graphics.layers)
        }
      }
    ></canvas>
    <figcaption>{words.caption(portrait)}</figcaption>
  </figure>
}
