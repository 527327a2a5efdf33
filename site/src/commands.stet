// One list of commands feeds the buttons, the keys and the help, so that they can't disagree.
import widgets/shortcuts
import ./rules/oddity { Oddity }
import ./rules/place { Destination }
import ./rules/vector { Vector }
import ./state
import ./rules/ring

// In meters a second, straight up.
const toss_speed = 16.0

// The guidebook takes her this far up for The Short Cut. Finding the right height is left to her.
const short_cut_start = 30_000

pub table Command | label: Str                      | keys: Str {
  go_up           | "Next street, or lift up"       | "up"
  go_down         | "Previous street, or lift down" | "down"
  jump            | "Jump"                          | "j"
  drop            | "Drop an apple"                 | "d"
  toss            | "Toss an apple"                 | "t"
  aim_left        | "Aim to the left"               | "shift+left"
  aim_right       | "Aim to the right"              | "shift+right"
  aim_up          | "Aim higher"                    | "shift+up"
  aim_down        | "Aim lower"                     | "shift+down"
  throw           | "Throw as aimed"                | "a"
  spot_house      | "Spot a house"                  | "h"
  walk_lap        | "Walk a lap"                    | "l"
  ride            | "Ride a spoke"                  | "r"
  cross_over      | "Come down the far side"        | "f"
  skip            | "Skip"                          | "s"
  stop            | "Stop"                          | "escape"
  look_up         | "Look up"                       | "u"
  zoom_in         | "Come closer"                   | "z"
  zoom_out        | "Stand back"                    | "x"
  switch_view     | "View from outside"             | "v"
  guidebook       | "Guidebook"                     | "g"
  help            | "Help"                          | "?"
  pause           | "Pause"                         | "p"
}

pub const all_shortcuts: List<shortcuts.Command<Command>> =
  Command.all.map(id => { shortcuts.Command { id, label: id.label, keys: id.keys } })

// Only aiming and zooming go on while their keys are held. A switch would flicker.
pub fn repeats(command: Command) -> Bool {
  command is :aim_left | :aim_right | :aim_up | :aim_down | :zoom_in | :zoom_out
}

pub fn is_available(command: Command) -> Bool {
  visitor = state.visit.visitor
  match command {
    :go_up => visitor.footing()?.way_up() is not none
    :go_down => visitor.footing()?.way_down() is not none
    :jump => state.visit.next_jump() is not none
    :drop | :toss | :throw | :aim_left | :aim_right | :aim_up | :aim_down =>
      not visitor.place.is_in_lane()
    :walk_lap => visitor.is_on_street() and visitor.errand != :lapping
    :zoom_in | :zoom_out => not state.is_outside
    :ride => not visitor.place.is_at_hub()
    :cross_over => visitor.place.is_at_hub()
    :skip => visitor.can_skip()
    :stop => visitor.errand != :resting or state.visit.aim is not none
    :spot_house | :look_up | :switch_view | :guidebook | :help | :pause => true
  }
}

pub fn run(command: Command) {
  if not is_available(command) { return }
  place = state.visit.visitor.place
  match command {
    :go_up => state.head_for(place.way_up() else return)
    :go_down => state.head_for(place.way_down() else return)
    :jump => state.jump()
    :drop => state.toss_up(0.0)
    :toss => state.toss_up(toss_speed)
    :aim_left => state.nudge_aim(Vector { x: -1.0 })
    :aim_right => state.nudge_aim(Vector { x: 1.0 })
    :aim_up => state.nudge_aim(Vector { y: 1.0 })
    :aim_down => state.nudge_aim(Vector { y: -1.0 })
    :throw => state.throw_as_aimed()
    :spot_house => state.spot_house()
    :walk_lap => state.start_lap()
    :ride => state.head_for(place.hub())
    :cross_over => {
      state.head_for(Destination {
        street: place.nearest_street(),
        spot: ring.opposite(place.spot),
      })
    }
    :skip => state.skip()
    :stop => state.stop()
    :look_up => state.toggle_looking_up()
    :zoom_in => state.zoom_by(1.3)
    :zoom_out => state.zoom_by(1.0 / 1.3)
    :switch_view => state.switch_view()
    :guidebook => state.open_sheet(:guidebook)
    :help => state.open_sheet(:help)
    :pause => state.toggle_pause()
  }
}

pub fn can_go_to(oddity: Oddity) -> Bool {
  match oddity {
    :lap => is_available(:walk_lap)
    :straight_line => is_available(:toss)
    :faithful_apple => state.visit.can_jump()
    else => true
  }
}

// Closes the guidebook, and sets off for a sight or does the deed.
pub fn go_to(oddity: Oddity) {
  state.close_sheet()
  state.ask_for(oddity)
  match oddity {
    :hub => run(:ride)
    :house_overhead => run(:spot_house)
    :lap => run(:walk_lap)
    :straight_line => {
      if not state.is_outside { run(:switch_view) }
      run(:toss)
    }
    :faithful_apple => {
      run(:jump)
      run(:drop)
    }
    :short_cut =>
      state.head_for(Destination { ..state.visit.visitor.place.hub(), height: short_cut_start })
    else => state.head_for(oddity.site() else panic("every sight has a site"))
  }

  // These fall half a lap or more, which can't be seen from close by.
  if oddity is :spiral | :short_cut { state.show_whole_drum() }
}
