// The two canvases that show the tower: one for what stays still, and one for what moves.
import browser
import ./art/scene
import ./controls { HoldArea }
import ./effects
import ./game
import ./report
import ./rules/forecast
import ./rules/night { Night }

// Sharper than this costs a phone more than it shows.
const highest_pixel_ratio = 2.0

// The night that the backdrop shows. The browser wipes a canvas if the GPU restarts.
var painted: Night? = none

live coming = forecast.still_to_land(game.supper)

pub view Stage() {
  <HoldArea class="stage" role="img" aria-label="The witch’s tower">
    <canvas id="backdrop" on.mount={await paint_backdrop(element)}></canvas>
    <canvas id="action" on.mount={await paint_action(element)}></canvas>
  </HoldArea>
}

fn paint_backdrop(canvas: HTMLCanvasElement) {
  pen = canvas.get_context("2d") else return
  canvas.on_contextrestored(_ => @painted = none)
  loop {
    night = game.supper.night()
    if match_screen(canvas) or @painted != night { scene.draw_backdrop(pen, night) }
    @painted = night
    _ = await Window.next_frame()
  }
}

fn paint_action(canvas: HTMLCanvasElement) {
  pen = canvas.get_context("2d") else return
  loop {
    now = await Window.next_frame()
    _ = match_screen(canvas)
    is_calm = Window.matches_media("(prefers-reduced-motion: reduce)")
    scene.draw_frame(pen, scene.Frame {
      supper: game.supper,
      coming: @coming,
      traced: report.traced,
      splashes: effects.in_the_air,
      tick_fraction: game.tick_fraction,
      seconds: if is_calm { 0.0 } else { now / 1000.0 },
    })
  }
}

// Gives the canvas as many pixels as it covers, and returns whether that wiped it.
fn match_screen(canvas: HTMLCanvasElement) -> Bool {
  ratio = min(window.device_pixel_ratio, highest_pixel_ratio)
  width = (F64(canvas.client_width) * ratio).to_int_clamped(1, 8192)
  height = (F64(canvas.client_height) * ratio).to_int_clamped(1, 8192)
  if canvas.width == width and canvas.height == height { return false }
  canvas.width = width
  canvas.height = height
  true
}
