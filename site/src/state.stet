// The visit that's on the page, and everything that a person can do to it.
import widgets/toasts
import ./collection
import ./rules/aim { Aim }
import ./rules/held_keys { HeldKeys }
import ./rules/houses { House }
import ./rules/oddity { Oddity }
import ./rules/place { Destination }
import ./rules/ring { Direction }
import ./rules/vector { Vector }
import ./rules/visit { Visit }

// In millimeters. Neighbors' doors are 8.4 m apart and count from 2 m off, so one press takes her
// next door. It's also too short to take her right past a sight.
const few_paces = 7_500

pub var visit = Visit { is_paused: Window.matches_media("(prefers-reduced-motion: reduce)") }

pub type Sheet = guidebook | help

// The dialog that's open over the town.
pub var sheet: Sheet? = none

pub live is_outside = @visit.view.is_outside()
pub live is_looking_up = @visit.view.is_looking_up()

var held = HeldKeys()

pub fn advance(seconds: F64) {
  collection.catch_up()
  for oddity in @held.play_frame(edit @visit, seconds) { collection.collect(oddity) }
}

pub fn start_fresh() { @visit.start_fresh() }

pub fn ask_for(oddity: Oddity) { @visit.progress.ask_for(oddity) }

pub fn hold(direction: Direction) {
  if not @held.press(direction) { return }
  @visit.is_paused = false
  @visit.visitor.stroll(direction)
}

pub fn release(direction: Direction) {
  @held.release(direction)
  if @visit.visitor.errand == :strolling(direction) { @visit.visitor.stop() }
}

pub fn take_a_few_paces(direction: Direction) {
  place = @visit.visitor.place
  if place.is_in_lift() { return }
  spot = ring.along(place.spot, direction.sign * few_paces)
  head_for(Destination { street: place.nearest_street(), spot })
}

pub fn head_for(goal: Destination) {
  @visit.head_for(goal)
  @held.overrule()
}

pub fn seek(house: House) {
  @visit.seek(house)
  @held.overrule()
}

pub fn forget_house() { @visit.progress.pin = none }

// Picks the house that's most nearly straight up, and stands back so that it shows.
pub fn spot_house() {
  seek(houses.nearest(@visit.visitor.place.nearest_street(), ring.opposite(@visit.spot_below())))
  show_whole_drum()
}

pub fn show_whole_drum() { @visit.view.show_whole_drum() }

pub fn start_lap() {
  @visit.is_paused = false
  @visit.visitor.start_lap()
}

pub fn skip() {
  collection.catch_up()
  for oddity in @visit.skip() { collection.collect(oddity) }
}

pub fn stop() {
  @visit.visitor.stop()
  cancel_aim()
}

pub fn jump() {
  if @visit.next_jump() is some(next) and next.is_too_long() { toasts.show(next.refusal()) }
  @visit.jump()
}

pub fn toss_up(speed: F64) { @visit.toss_up(speed) }

pub fn begin_aim(drag: Vector) { @visit.aim = Aim { drag } }

// An aim that has been called off stays off.
pub fn aim_further(drag: Vector) { @visit.aim = @visit.aim.map(aim => aim.dragged(drag)) }

pub fn nudge_aim(direction: Vector) { @visit.aim = (@visit.aim else Aim {}).nudged(direction) }

pub fn throw_as_aimed() { @visit.throw_as_aimed() }

pub fn cancel_aim() { @visit.aim = none }

pub fn zoom_by(factor: F64) { @visit.view.zoom_by(factor) }

pub fn toggle_looking_up() { @visit.view.toggle_looking_up() }

pub fn switch_view() { @visit.view.switch_viewpoint() }

pub fn toggle_pause() { @visit.is_paused = not @visit.is_paused }

pub fn open_sheet(wanted: Sheet) {
  let_go()
  @sheet = wanted
}

pub fn close_sheet() { @sheet = none }

fn let_go() {
  for direction in Direction.all { release(direction) }
  cancel_aim()
}

// A key that's let go in another window is never reported.
task release_on_blur {
  loop {
    await Window.wait_for(["blur"])
    let_go()
  }
}
