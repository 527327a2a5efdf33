// The page: a canvas, with the controls laid over it.
import widgets/dialog
import widgets/shortcuts
import widgets/toasts
import widgets/tooltips
import ./book { Book }
import ./collection
import ./commands
import ./corner { Corner }
import ./help { Help }
import ./plaque { Plaque }
import ./presses
import ./rules/ring { Direction }
import ./stage { Stage }
import ./state
import ./toolbar { Toolbar }
import ./whereabouts { Journey, Report, Whereabouts }

// A guidebook is never erased without asking, and no other code writes over it.
claim before collection.erase() { dialog.confirm returned true }
claim never uses Storage.set except [collection.collect, collection.erase]

var listener = shortcuts.Listener()

view Page() {
  <main
    class="light"
    on.mount={presses.listen()}
    on.keydown={press_key(event)}
    on.keyup={lift_key(event)}
  >
    <Stage/>
    <div class="notices">
      <Whereabouts/>
      <Journey/>
      <Report/>
    </div>
    <Corner/>
    <div class="dock">
      <Plaque/>
      <Toolbar/>
    </div>
    if state.sheet == :guidebook { <Book/> }
    if state.sheet == :help { <Help/> }
    <dialog.ConfirmDialog/>
    <toasts.ToastList/>
    <tooltips.Tooltips/>
  </main>
}

table direction_of(key: Str) -> Direction? {
  "ArrowLeft"  => :antispinward
  "ArrowRight" => :spinward
  else         => none
}

fn press_key(event: KeyEvent) {
  if @listener.press(event, commands.all_shortcuts) is some(command) {
    if not event.repeat or commands.repeats(command) { commands.run(command) }
  }

  if event.shift or event.alt or event.ctrl or event.meta { return }
  direction = direction_of(event.key) else return
  event.prevent_default()
  state.hold(direction)
}

fn lift_key(event: KeyEvent) {
  if direction_of(event.key) is some(direction) { state.release(direction) }
}
