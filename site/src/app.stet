// The page: a canvas, with the controls laid over it.
import ./rules/ring { Direction }
import ./rules/streets
import ./stage { Stage }
import ./state

view Page() {
  live place = state.visit.visitor.place

  <main class="light" on.keydown={press_key(event)} on.keyup={lift_key(event)}>
    <Stage/>
    <header class="whereabouts panel">
      <h1>"The Town Overhead"</h1>
      <p class="street">{streets.street_name(@place.nearest_street())}</p>
      <p class="block">{streets.block_name(ring.block_at(@place.spot))}</p>
    </header>
  </main>
}

table direction_of(key: Str) -> Direction? {
  "ArrowLeft"  => :antispinward
  "ArrowRight" => :spinward
  else         => none
}

fn press_key(event: KeyEvent) {
  if event.alt or event.ctrl or event.meta { return }
  direction = direction_of(event.key) else return
  event.prevent_default()
  state.hold(direction)
}

fn lift_key(event: KeyEvent) {
  if direction_of(event.key) is some(direction) { state.release(direction) }
}
