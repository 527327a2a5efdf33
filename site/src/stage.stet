// The canvas, which fills the window and is painted on every frame.
import browser
import ./paint/easel { Easel }
import ./paint/scene
import ./rules/lens { Lens }
import ./state

pub view Stage() {
  <canvas
    role="img"
    aria-label="A town that lines the inside of a spinning drum"
    on.mount={await animate(element)}
  ></canvas>
}

fn animate(canvas: HTMLCanvasElement) {
  pen = canvas.get_context("2d") else return
  var last_frame = await Window.next_frame()
  loop {
    scene.paint(fitted_easel(canvas, pen), state.visit)
    now = await Window.next_frame()
    state.advance((now - last_frame) / 1000.0)
    last_frame = now
  }
}

fn current_lens() -> Lens {
  (width, height) = Window.size()
  Lens(state.visit.camera, F64(max(width, 1)), F64(max(height, 1)))
}

fn fitted_easel(canvas: HTMLCanvasElement, pen: CanvasRenderingContext2D) -> Easel {
  lens = current_lens()

  // More than two pixels to one costs frames, and is hard to see.
  density = min(window.device_pixel_ratio, 2.0)
  width = (lens.width * density).round().to_int_clamped(1, 16_384)
  height = (lens.height * density).round().to_int_clamped(1, 16_384)
  if canvas.width != width or canvas.height != height {
    canvas.width = width
    canvas.height = height
  }

  Easel { pen, lens, density }
}
