// The canvas, and the loop that keeps it moving.
import browser
import ./controls
import ./game
import ./graphics
import ./picture/scene
import ./present_glacier

pub view Stage() {
  <canvas
    id="stage"
    role="img"
    aria-label="A cow beside a glacier, in which a god lies asleep"
    on.pointerdown={controls.pointer_down(event)}
    on.pointermove={controls.pointer_move(event)}
    on.pointerup={controls.pointer_up(event)}
    on.pointercancel={controls.pointer_up(event)}
    on.contextmenu={event.prevent_default()}
    on.mount={await animate(element)}
  ></canvas>
}

fn animate(canvas: HTMLCanvasElement) {
  // The game never moves on twice without being drawn.
  claim before game.advance(_) { game.advance.calls.size == scene.draw.calls.size }

  pen = canvas.get_context("2d") else return
  var last_frame = await Window.next_frame()
  loop {
    now = await Window.next_frame()
    game.advance((now - last_frame) / 1000.0)
    last_frame = now
    match_screen(canvas)
    is_still = Window.matches_media("(prefers-reduced-motion: reduce)")
    scene.draw(pen, game.saga, present_glacier.terrain, graphics.layers, now / 1000.0, is_still)
  }
}

// Gives the canvas as many pixels as it covers. More than two to a CSS pixel would only cost time.
fn match_screen(canvas: HTMLCanvasElement) {
  density = min(window.device_pixel_ratio, 2.0)
  width = (F64(canvas.client_width) * density).to_int_clamped(1)
  height = (F64(canvas.client_height) * density).to_int_clamped(1)
  if canvas.width != width or canvas.height != height {
    canvas.width = width
    canvas.height = height
  }
}
