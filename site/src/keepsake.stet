// Puts a game's portraits on one card, to keep or to send to a friend.
import browser
import icons { Icon }
import ./game
import ./picture/brush { Pen, offscreen, shading }
import ./picture/portrait_picture
import ./rules/saga { Portrait }
import ./words

const width = 1240.0
const height = 1000.0
const spacing = 390.0

pub view SaveButton() {
  <button class="ghost" on.click={await save()}>
    <Icon name={icons.download}/>"Save the portraits"
  </button>
}

fn save() {
  name = "buri-glacier-{game.glacier_number}.png"
  png = await paint_card(game.saga.portraits).blob("image/png")
    else panic("the card couldn't be made into a picture")
  Files.download(File([png], name))
}

fn paint_card(portraits: [Portrait]) -> HTMLCanvasElement {
  pen = offscreen(width, height)
  pen.fill_style = shading(pen, 0.0, height, ["#1b1c48", "#0a0c22"])
  pen.fill_rect(0, 0, width, height)
  write(pen, "The Cow Licks the Ice, glacier {game.glacier_number}", 26, width / 2.0, 60.0)
  write(pen, words.headline(portraits[portraits.size - 1]), 60, width / 2.0, 130.0)
  for i, portrait in portraits {
    middle = width / 2.0 + spacing * (F64(i) - F64(portraits.size - 1) / 2.0)
    write(pen, words.caption(portrait), 34, middle, 945.0)
    pen.save()
    pen.translate(middle - portrait_picture.width / 2.0, 170)
    portrait_picture.draw(pen, portrait, game.layers)
    pen.restore()
  }

  pen.canvas
}

fn write(pen: Pen, text: Str, size: Int, x: F64, y: F64) {
  pen.font = "{size}px Georgia, serif"
  pen.text_align = :center
  pen.fill_style = "#ffd166"
  pen.fill_text(text, x, y)
}
