// The canvas, and the loop that keeps it drawn.
import browser
import ./paint
import ./rules
import ./scene { Scene }

pub view Stage() {
  <canvas id="board" role="img" aria-label="Board" on.mount={await animate(element)}></canvas>
}

fn animate(canvas: HTMLCanvasElement) {
  pen = canvas.get_context("2d") else return
  board = rules.opening(:vasarely).board
  var scene = Scene(board)
  var drawn: (Scene, Int)? = none
  var last_frame = await Window.next_frame()
  loop {
    pixels = (F64(canvas.client_width) * window.device_pixel_ratio).round().to_int_clamped(1, 4096)
    if drawn != (scene, pixels) {
      if canvas.width != pixels {
        canvas.width = pixels
        canvas.height = pixels
      }

      paint.draw(pen, F64(pixels), scene)
      drawn = (scene, pixels)
    }

    now = await Window.next_frame()
    is_still = Window.matches_media("(prefers-reduced-motion: reduce)")
    scene.advance(board, if is_still { 60.0 } else { (now - last_frame) / 1000.0 })
    last_frame = now
  }
}
