// The canvas, which fills the window and is painted on every frame.
import browser
import extra/gestures
import ./paint/easel { Easel }
import ./paint/scene
import ./presses
import ./rules/lens { Lens }
import ./rules/houses { House }
import ./rules/pointing
import ./rules/vector { Vector }
import ./state

var pointers = gestures.Pointers.new()

// A press begins one aim at most, and once a second finger has come down it can't end in a throw.
type Gesture = press | aim | pinch

var gesture = Gesture.press

// Where a mouse is resting. The town moves under it, so its house is found again on every frame.
var mouse: Vector? = none

pub view Stage() {
  <canvas
    role="img"
    aria-label="A town that lines the inside of a spinning drum"
    on.mount={await animate(element)}
    on.pointerdown={press(event)}
    on.pointermove={move(event)}
    on.pointerup={lift(event)}
    on.pointercancel={cancel(event)}
    on.wheel.prevent={state.zoom_by(gestures.wheel(event, always_zooms: true).scale)}
    on.pointerleave={@mouse = none}
  ></canvas>
}

fn press(event: PointerEvent) {
  if event.button != 0 { return }
  @pointers.press(event)
  @gesture = if @pointers.count() > 1 { :pinch } else { :press }
  if not presses.is_held_back() { state.cancel_aim() }
}

fn move(event: PointerEvent) {
  is_hovering = not event.touch and @pointers.count() == 0
  @mouse = if is_hovering { Vector { x: event.x, y: event.y } } else { none }
  motion = @pointers.move(event) else return
  drag = Vector { x: motion.dx, y: -motion.dy }
  match @gesture {
    :press => {
      @gesture = :aim
      state.begin_aim(drag)
    }
    :aim => state.aim_further(drag)
    :pinch => state.zoom_by(motion.scale)
  }
}

fn lift(event: PointerEvent) {
  if @pointers.lift(event) { return choose(event) }
  if @gesture != :aim { return }
  @gesture = :press
  state.throw_as_aimed()
}

fn cancel(event: PointerEvent) {
  @pointers.cancel(event)
  state.cancel_aim()
}

fn choose(event: PointerEvent) {
  if presses.is_held_back() { return }
  @mouse = none
  match pointing.target_at(current_lens(), Vector { x: event.x, y: event.y }) {
    :house(house) => state.seek(house)
    :place(destination) => state.head_for(destination)
  }
}

fn hovered_house() -> House? {
  :house(house) = pointing.target_at(current_lens(), try @mouse) else return none
  house
}

fn animate(canvas: HTMLCanvasElement) {
  pen = canvas.get_context("2d") else return
  var last_frame = await Window.next_frame()
  loop {
    scene.paint(fitted_easel(canvas, pen), state.visit, hovered_house())
    now = await Window.next_frame()
    state.advance((now - last_frame) / 1000.0)
    last_frame = now
  }
}

fn current_lens() -> Lens {
  (width, height) = Window.size()
  Lens(state.visit.view.camera, F64(max(width, 1)), F64(max(height, 1)))
}

fn fitted_easel(canvas: HTMLCanvasElement, pen: CanvasRenderingContext2D) -> Easel {
  lens = current_lens()

  // More than two pixels to one costs frames, and is hard to see.
  density = min(window.device_pixel_ratio, 2.0)
  width = (lens.width * density).round().to_int_clamped(1, 16_384)
  height = (lens.height * density).round().to_int_clamped(1, 16_384)
  if canvas.width != width or canvas.height != height {
    canvas.width = width
    canvas.height = height
  }

  Easel { pen, lens, density }
}
