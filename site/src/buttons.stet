// The kinds of button that the panels share.
import ./commands { Command }
import ./presses

// A button that doesn't apply keeps the focus, so that the keys go on working after it's pressed.
pub view Button(command: Command, children: view(), ...button) {
  live is_available = commands.is_available(command)

  <PanelButton class="ghost" aria-disabled={not @is_available} on.press={commands.run(command)} ...>
    children()
    <span>{command.label}</span>
  </PanelButton>
}

pub view IconButton(command: Command, children: view(), ...button) {
  live is_available = commands.is_available(command)

  <PanelButton
    class="ghost icon"
    aria-label={command.label}
    data-tip={command.label}
    aria-disabled={not @is_available}
    on.press={commands.run(command)}
    ...
  >
    children()
  </PanelButton>
}

// A button that works even while another finger is down, as one may be on a walk button.
pub view PanelButton(on.press, children: view(), ...button) {
  <button
    on.click={on.press()}
    on.pointerup={if presses.take_second_finger(event) { on.press() }}
    ...
  >
    children()
  </button>
}
