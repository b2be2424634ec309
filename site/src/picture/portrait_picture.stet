// Draws the god upright in an arched frame, with the ice as it was when a day ended.
import browser
import ../rules/saga { Portrait }
import ./brush { Pen, trace }
import ./god_picture
import ./ice
import ./layers { Layers }

pub const width = 360.0
pub const height = 720.0

pub fn draw(pen: Pen, portrait: Portrait, layers: Layers) {
  arch = Path2D("M14 706V180A166 166 0 0 1 346 180V706Z")
  pen.save()
  pen.clip(arch)
  pen.translate(width / 2.0, 66)
  god_picture.stand_up(pen)
  layers.draw(pen, :cave)
  if portrait.is_awake() {
    pen.save()
    god_picture.lay_down(pen)
    god_picture.draw(pen, is_awake: true)
    pen.restore()
  }

  ice.draw(pen, portrait.glacier, layers)
  pen.restore()

  trace(pen, "#e9b44c", 22.0, arch)
  trace(pen, "#3a2318", 16.0, arch)
  pen.set_line_dash([0.1, 15.0])
  trace(pen, "#ffe08a", 5.0, arch)
}
