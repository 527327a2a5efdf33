// How to get about, and the keys.
import icons { Icon }
import widgets/dialog
import widgets/shortcuts
import ./commands
import ./state

pub view Help() {
  <dialog.Dialog class="help" aria-label="How to get about" on.close={state.close_sheet()}>
    <header>
      <h2>"How to get about"</h2>
      <button class="ghost icon" aria-label="Close" on.click={state.close_sheet()}>
        <Icon name={icons.x}/>
      </button>
    </header>
    <p>
      "This town lines a drum that’s 360 m round and turns once every 15 seconds. "
      "The arrows on its hull show which way. There’s no gravity here, only the spin."
    </p>
    <ul>
      <li>"Hold the left or right arrow to walk."</li>
      <li>"Click or tap a house, the ground or your street’s spoke to go there."</li>
      <li>
        "Drag anywhere to aim an apple, and let go to throw it. Or aim with Shift and the arrows."
      </li>
      <li>"Jump from a street, a lift or the hub. A target marks where you’ll land."</li>
      <li>"Scroll or pinch to zoom."</li>
    </ul>
    <shortcuts.Sheet commands={commands.all_shortcuts}/>
  </dialog.Dialog>
}
