// When each oddity counts. It's earned in a frame or by a skip, and the first two functions here
// list all the ways. What's proved of them is claimed in visit.stet, of the whole visit.
import ./camera { Camera }
import ./fall { Fall }
import ./houses { House }
import ./jump { Jump }
import ./oddity { Oddity }
import ./place { Destination, Place }
import ./recent_falls { RecentFalls }
import ./ring { Spot }
import ./streets { Street, street_spacing }
import ./vector { Vector }
import ./visitor { Visitor }

// A trail can be seen to be straight if it's over this many meters long, and hasn't half faded.
const shortest_line = 5.0
const faintest_line = 0.5

// What has to be remembered, from one frame to the next, to know what counts.
pub data Progress {
  pin: Pin? = none,
  // Whether she has let go of an apple with no push since she last took off.
  has_dropped_apple: Bool = false,
  // The sight where she stood at the guidebook's fresh start, until she leaves it or asks for it.
  stale_sight: Oddity? = none,
  // How many apples she has let go since that fresh start, or since the visit began. The older ones
  // still have trails, but mustn't count, and the clock can't tell them apart in a pause.
  fresh_throws: Size = 0,
}

// The house that she's looking for, and whether it was overhead at any time that she picked it.
pub data Pin { house: House, was_overhead: Bool }

// What came of her step in one frame. `landed` is the jump that has just ended.
pub data Step { from: Place, has_finished_lap: Bool, landed: Jump? }

// There's no step in a pause, when she can earn only what she sees.
pub fn Progress.earn_in_frame(
  edit self,
  step: Step?,
  visitor: Visitor,
  camera: Camera,
  falls: RecentFalls,
  now: F64,
) -> List<Oddity> {
  var earned = List<Oddity>()
  if step is some(Step { from, has_finished_lap, landed }) {
    if has_finished_lap { earned.push(:lap) }
    if landed is some(jump) {
      if @has_dropped_apple { earned.push(:faithful_apple) }
      if jump.is_short_cut() { earned.push(:short_cut) }
    }

    if @reach_pin(visitor) is some(pin) and pin.was_overhead { earned.push(:house_overhead) }
    if sight_crossed(from, visitor.place) is some(sight) { earned.push(sight) }
  }

  if @notice_sight(visitor) is some(sight) { earned.push(sight) }
  fresh_apples = falls.newest_apples(@fresh_throws)
  if camera.stillness == 1.0 and fresh_apples.any(apple => shows_line(apple.fall, visitor, now)) {
    earned.push(:straight_line)
  }

  earned
}

// A skip earns only what's at its end.
pub fn Progress.earn_by_skip(edit self, visitor: Visitor) -> List<Oddity> {
  var earned = List<Oddity>()
  if @reach_pin(visitor) is some(pin) and pin.was_overhead { earned.push(:house_overhead) }
  if @notice_sight(visitor) is some(sight) { earned.push(sight) }
  earned
}

// Takes out the pin if she's at its house's door, and returns it.
fn Progress.reach_pin(edit self, visitor: Visitor) -> Pin? {
  if @pin is some(pin) and visitor.door() == pin.house { @pin.take() } else { none }
}

// The sight where she is, unless she has been there ever since a fresh start.
fn Progress.notice_sight(edit self, visitor: Visitor) -> Oddity? {
  here = visitor.sight()
  if here != @stale_sight { @stale_sight = none }
  if @stale_sight is none { here } else { none }
}

// A step along a lane can go right over a street, so that no frame finds her on it.
fn sight_crossed(from: Place, to: Place) -> Oddity? {
  require (to.depth - from.depth).abs() <= street_spacing
  claim every street: Street {
    sight_in_crossing(from, to, street) is none or sight_in_crossing(from, to, street) == result
  }

  claim result is none or (any street: Street { sight_in_crossing(from, to, street) == result })
  claim result is none or to.is_in_lane()

  street = min(from.depth, to.depth) / street_spacing + 1
  if street * street_spacing >= max(from.depth, to.depth) { return none }
  oddity.at(Destination { street, spot: from.spot }.place())
}

pub spec fn sight_in_crossing(from: Place, to: Place, street: Street) -> Oddity? {
  crossing = Destination { street, spot: from.spot }.place()
  if not (min(from.depth, to.depth) < crossing.depth < max(from.depth, to.depth)) { return none }
  oddity.at(crossing)
}

fn shows_line(fall: Fall, visitor: Visitor, now: F64) -> Bool {
  fall.street == visitor.place.nearest_street()
    and fall.flight.velocity.length() * fall.time_in_air(now) > shortest_line
    and fall.glow(now) > faintest_line
}

// `from` is the spot that she's on or over. Picking the same house again doesn't lose its credit.
pub fn Progress.pin_house(edit self, house: House, from: Spot) {
  had_credit = @pin is some(pin) and pin.house == house and pin.was_overhead
  @pin = Pin { house, was_overhead: house.is_overhead(from) or had_credit }
}

pub fn Progress.note_takeoff(edit self) { @has_dropped_apple = false }

pub fn Progress.note_throw(edit self, push: Vector) {
  if push == Vector {} { @has_dropped_apple = true }
  @fresh_throws += 1
}

// What's already in front of her won't count again. A lap or a trip that's under way still will.
pub fn Progress.start_fresh(edit self, visitor: Visitor) {
  @stale_sight = visitor.sight()
  @fresh_throws = 0
}

// A sight that she asks to be taken to counts, even if she's already there.
pub fn Progress.ask_for(edit self, wanted: Oddity) {
  if @stale_sight == wanted { @stale_sight = none }
}
