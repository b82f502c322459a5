// The canvas that shows the tower.
import browser
import ./art/scene
import ./rules/night { Night }

// Sharper than this costs a phone more than it shows.
const highest_pixel_ratio = 2.0

pub view Stage() {
  <div class="stage">
    <canvas role="img" aria-label="The witch’s tower" on.mount={await paint(element)}></canvas>
  </div>
}

fn paint(canvas: HTMLCanvasElement) {
  pen = canvas.get_context("2d") else return
  loop {
    if match_screen(canvas) { scene.draw_backdrop(pen, Night.monday) }
    _ = await Window.next_frame()
  }
}

// Gives the canvas as many pixels as it covers, and returns whether that wiped it.
fn match_screen(canvas: HTMLCanvasElement) -> Bool {
  ratio = min(window.device_pixel_ratio, highest_pixel_ratio)
  width = (F64(canvas.client_width) * ratio).to_int_clamped(1, 8192)
  height = (F64(canvas.client_height) * ratio).to_int_clamped(1, 8192)
  if canvas.width == width and canvas.height == height { return false }
  canvas.width = width
  canvas.height = height
  true
}
