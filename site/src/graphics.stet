// Keeps the pictures that are painted just once, and paints them again when the browser's graphics
// restart. The browser then hands each canvas back blank.
import browser
import ./picture/layers { Layers }
import ./present_glacier

pub var layers = new_layers()

// A canvas in the document that's painted just once has this as its key, so that it's made again.
pub var repaints = 0

fn new_layers() -> Layers { Layers(present_glacier.terrain, present_glacier.untouched) }

pub fn paint_layers() { @layers = new_layers() }

task watch_for_blank_canvases {
  restart on present_glacier.number, @repaints

  document.on_contextrestored(_ => repaint(), capture: true)

  // The layers aren't in the document.
  for canvas in @layers.canvases { canvas.on_contextrestored(_ => repaint()) }
}

// Many canvases come back together, and one repainting does for them all.
action repaint() {
  skip if running

  _ = await Window.next_frame()
  paint_layers()
  @repaints += 1
}
