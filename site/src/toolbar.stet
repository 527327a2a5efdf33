// The buttons along the bottom of the window.
import icons { Icon }
import ./buttons { Button, IconButton }
import ./rules/ring { Direction }
import ./state

pub view Toolbar() {
  <div class="toolbar panel" role="group" aria-label="Things to do">
    <div class="arrows">
      <WalkButton direction={:antispinward}><Icon name={icons.arrow_left}/></WalkButton>
      <IconButton command={:go_up}><Icon name={icons.arrow_up}/></IconButton>
      <IconButton command={:go_down}><Icon name={icons.arrow_down}/></IconButton>
      <WalkButton direction={:spinward}><Icon name={icons.arrow_right}/></WalkButton>
    </div>
    <div class="deeds">
      <Button command={:jump}><Icon name={icons.person_standing}/></Button>
      <Button command={:drop}><Icon name={icons.apple}/></Button>
      <Button command={:toss}><Icon name={icons.arrow_up_from_dot}/></Button>
      <Button command={:spot_house}><Icon name={icons.house}/></Button>
      <Button command={:walk_lap}><Icon name={icons.rotate_ccw}/></Button>
      <Button command={:ride}><Icon name={icons.cable_car}/></Button>
      <Button command={:look_up} aria-pressed={state.is_looking_up}>
        <Icon name={icons.telescope}/>
      </Button>
      <Button command={:switch_view} aria-pressed={state.is_outside}>
        <Icon name={icons.orbit}/>
      </Button>
    </div>
  </div>
}

// She walks for as long as it's held. A keyboard or a screen reader can't hold it, so a click that
// comes from one of those takes her a few paces.
view WalkButton(direction: Direction, children: view()) {
  live is_in_lift = state.visit.visitor.place.is_in_lift()
  label = if direction == :spinward { "Walk with the spin" } else { "Walk against the spin" }

  <button
    class="ghost icon"
    aria-label={label}
    data-tip={label}
    aria-disabled={@is_in_lift}
    on.pointerdown={if event.button == 0 { state.hold(direction) }}
    on.pointermove={}
    on.pointerup={state.release(direction)}
    on.pointercancel={state.release(direction)}
    on.click={if event.click_count == 0 { state.take_a_few_paces(direction) }}
  >
    children()
  </button>
}
