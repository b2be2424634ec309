// Puts a game's portraits on one card, to keep or to send to a friend.
import browser
import icons { Icon }
import ./game
import ./graphics
import ./picture/brush { Pen, fill, offscreen, shading, stroke }
import ./picture/portrait_picture
import ./present_glacier
import ./rules/record { Record, Star }
import ./rules/saga { Portrait }
import ./words

const width = 1240.0
const spacing = 390.0

pub view SaveButton() {
  <button class="ghost" on.click={await save()}>
    <Icon name={icons.download}/>"Save the portraits"
  </button>
}

fn save() {
  name = "buri-glacier-{present_glacier.number}.png"
  png = await paint_card(game.saga.portraits).blob("image/png")
    else panic("the card couldn't be made into a picture")
  Files.download(File([png], name))
}

fn paint_card(portraits: [Portrait]) -> HTMLCanvasElement {
  // A win has another row, for its stars.
  height = if game.earned is none { 1000.0 } else { 1080.0 }
  pen = offscreen(width, height)
  pen.fill_style = shading(pen, 0.0, height, ["#1b1c48", "#0a0c22"])
  pen.fill_rect(0, 0, width, height)
  write(pen, "The Cow Licks the Ice, glacier {present_glacier.number}", 26, width / 2.0, 60.0)
  write(pen, words.headline(portraits[portraits.size - 1]), 60, width / 2.0, 130.0)
  for i, portrait in portraits {
    middle = width / 2.0 + spacing * (F64(i) - F64(portraits.size - 1) / 2.0)
    write(pen, words.caption(portrait), 34, middle, 945.0)
    pen.save()
    pen.translate(middle - portrait_picture.width / 2.0, 170)
    portrait_picture.draw(pen, portrait, graphics.layers)
    pen.restore()
  }

  if game.earned is some(win) { paint_stars(pen, win) }
  pen.canvas
}

fn paint_stars(pen: Pen, win: Record) {
  write(pen, "Time {words.time(win.tenths)}", 30, width / 2.0 - 260.0, 1025.0)
  write(pen, "Freezes {words.freezes(game.saga.freezes)}", 30, width / 2.0 + 260.0, 1025.0)
  for i, star in Star.all {
    middle = width / 2.0 + 80.0 * F64(i - 1)
    shape = "M{middle} 984l9 21l23 2l-17 15l5 22l-20 -12l-20 12l5 -22l-17 -15l23 -2Z"
    if win.has(star) { fill(pen, "#ffd166", shape) }
    stroke(pen, "#ffd166", 2.0, shape)
  }
}

fn write(pen: Pen, text: Str, size: Int, x: F64, y: F64) {
  pen.font = "{size}px Georgia, serif"
  pen.text_align = :center
  pen.fill_style = "#ffd166"
  pen.fill_text(text, x, y)
}
