// The buttons along the bottom of the window.
import icons { Icon }
import ./collection
import ./commands { Command }
import ./presses
import ./rules/oddity { Oddity }
import ./rules/ring { Direction }
import ./state

pub view Toolbar() {
  <div class="toolbar panel" role="group" aria-label="Things to do">
    <div class="arrows">
      <WalkButton direction={:antispinward}><Icon name={icons.arrow_left}/></WalkButton>
      <IconButton command={:go_up}><Icon name={icons.arrow_up}/></IconButton>
      <IconButton command={:go_down}><Icon name={icons.arrow_down}/></IconButton>
      <WalkButton direction={:spinward}><Icon name={icons.arrow_right}/></WalkButton>
    </div>
    <div class="deeds">
      <Button command={:jump}><Icon name={icons.person_standing}/></Button>
      <Button command={:drop}><Icon name={icons.apple}/></Button>
      <Button command={:toss}><Icon name={icons.arrow_up_from_dot}/></Button>
      <Button command={:spot_house}><Icon name={icons.house}/></Button>
      <Button command={:walk_lap}><Icon name={icons.rotate_ccw}/></Button>
      <Button command={:ride}><Icon name={icons.cable_car}/></Button>
      <Button command={:look_up} aria-pressed={state.is_looking_up}>
        <Icon name={icons.telescope}/>
      </Button>
      <Button command={:switch_view} aria-pressed={state.is_outside}>
        <Icon name={icons.orbit}/>
      </Button>
    </div>
  </div>
}

pub view Corner() {
  live is_paused = state.visit.is_paused

  <div class="corner panel">
    <PanelButton class="ghost" aria-label="Guidebook" on.press={commands.run(:guidebook)}>
      <Icon name={icons.book_open}/>
      <span class="wide-only">"Guidebook"</span>
      <span class="badge tally">"{collection.book.entries.size}/{Oddity.all.size}"</span>
    </PanelButton>
    <IconButton command={:pause} aria-pressed={@is_paused}><Icon name={icons.pause}/></IconButton>
    <IconButton command={:help}><Icon name={icons.circle_question_mark}/></IconButton>
  </div>
}

// A button that doesn't apply keeps the focus, so that the keys go on working after it's pressed.
pub view Button(command: Command, children: view(), ...button) {
  live is_available = commands.is_available(command)

  <PanelButton class="ghost" aria-disabled={not @is_available} on.press={commands.run(command)} ...>
    children()
    <span>{command.label}</span>
  </PanelButton>
}

pub view IconButton(command: Command, children: view(), ...button) {
  live is_available = commands.is_available(command)

  <PanelButton
    class="ghost icon"
    aria-label={command.label}
    data-tip={command.label}
    aria-disabled={not @is_available}
    on.press={commands.run(command)}
    ...
  >
    children()
  </PanelButton>
}

// A button that works even while another finger is down, as one may be on a walk button.
pub view PanelButton(on.press, children: view(), ...button) {
  <button
    on.click={on.press()}
    on.pointerup={if presses.take_second_finger(event) { on.press() }}
    ...
  >
    children()
  </button>
}

// She walks for as long as it's held. A keyboard or a screen reader can't hold it, so a click that
// comes from one of those takes her a few paces.
view WalkButton(direction: Direction, children: view()) {
  live is_in_lift = state.visit.visitor.place.is_in_lift()
  label = if direction == :spinward { "Walk with the spin" } else { "Walk against the spin" }

  <button
    class="ghost icon"
    aria-label={label}
    data-tip={label}
    aria-disabled={@is_in_lift}
    on.pointerdown={if event.button == 0 { state.hold(direction) }}
    on.pointermove={}
    on.pointerup={state.release(direction)}
    on.pointercancel={state.release(direction)}
    on.click={if event.click_count == 0 { state.take_a_few_paces(direction) }}
  >
    children()
  </button>
}
