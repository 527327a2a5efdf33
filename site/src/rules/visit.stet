// Everything that changes during a visit, and how it changes as time passes.
import ./aim { Aim }
import ./apple { Apple }
import ./camera { Subject }
import ./houses { House, inn }
import ./drum
import ./jump { Jump }
import ./oddity { Oddity }
import ./place { Destination, Place, hub_height }
import ./recent_falls { RecentFalls }
import ./ring { Spot }
import ./streets { Street, street_spacing }
import ./vector { Vector }
import ./view { View }
import ./visitor { Visitor, pace }

// A hidden tab gets no frames, so a long gap between two counts as this many seconds.
const longest_frame = 0.25

pub data Visit {
  seconds: F64 = 0.0,
  visitor: Visitor = Visitor(inn.door),
  is_paused: Bool = false,
  view: View = View {},
  aim: Aim? = none,
  falls: RecentFalls = RecentFalls(),
  // Whether she has dropped an apple since she last took off.
  has_dropped_apple: Bool = false,
  // The house that's pinned, and whether it was overhead when she picked it.
  sought: House? = none,
  was_overhead: Bool = false,
  // The sight where she stood at the guidebook's fresh start, until she leaves it or asks for it.
  stale_sight: Oddity? = none,
  // How many apples she has let go since that fresh start, or since the visit began.
  fresh_throws: Size = 0,
}

// Returns the oddities that she's witnessing. The camera moves even in a pause, so that one moment
// can be seen from both sides.
pub fn Visit.advance(edit self, elapsed: F64) -> ignorable List<Oddity> {
  // The sight where she is counts, unless she has been there ever since a fresh start.
  claim if @sight() is some(here) { result.has(here) == (old @stale_sight != here) }

  claim if @sight() == old @stale_sight {
    @stale_sight == old @stale_sight
  } else {
    @stale_sight is none
  }

  // A sight on a street that she steps right over counts too. No other sight does.
  claim every street: Street {
    if sight_in_crossing(old @visitor.place, @visitor.place, street) is some(passed) {
      result.has(passed)
    }
  }

  claim every seen in result {
    seen is :house_overhead | :lap | :straight_line | :faithful_apple | :short_cut
      or @sight() == seen
      or (any street: Street {
        sight_in_crossing(old @visitor.place, @visitor.place, street) == seen
      })
  }

  // However long the frames are, the one that uses up a jump's time leaves her on its mark.
  claim if old @visitor.jump is some(jump) and not @is_paused {
    @visitor.footing()
      == (if @seconds - jump.fall.began_at >= jump.seconds() { some(jump.landing()) } else { none })
  }

  claim if @is_paused {
    identical(@visitor, old @visitor) and identical(@seconds, old @seconds)
  }

  // She earns nothing by flying over it.
  claim if @visitor.is_in_air() {
    identical(@sought, old @sought) and (every seen in result { seen == :straight_line })
  }

  // The Straight Truth takes a new apple, and only a throw makes one.
  claim if result.has(:straight_line) { @fresh_throws > 0 }
  claim @fresh_throws == old @fresh_throws

  // A fresh guidebook stays empty for as long as she does nothing.
  claim if has_done_nothing(old self) { result.is_empty() and has_done_nothing(self) }

  seconds = elapsed.clamp(0.0, longest_frame)
  before = @visitor.place
  var witnessed = if @is_paused { List<Oddity>() } else { @let_time_pass(seconds) }
  @view.follow(Subject(@visitor, @seconds), seconds)
  if sight_crossed(before, @visitor.place) is some(sight) { witnessed.push(sight) }
  if @notice_sight() is some(sight) { witnessed.push(sight) }
  fresh_apples = @falls.newest_apples(@fresh_throws)
  if @view.camera.stillness == 1.0 and fresh_apples.any(apple => @shows_line_of(apple)) {
    witnessed.push(:straight_line)
  }

  witnessed
}

// A step along a lane can go right over a street, so that no frame finds her on it.
fn sight_crossed(from: Place, to: Place) -> Oddity? {
  require (to.depth - from.depth).abs() <= street_spacing
  claim every street: Street {
    sight_in_crossing(from, to, street) is none or sight_in_crossing(from, to, street) == result
  }

  claim result is none or (any street: Street { sight_in_crossing(from, to, street) == result })
  claim result is none or to.is_in_lane()

  street = min(from.depth, to.depth) / street_spacing + 1
  if street * street_spacing >= max(from.depth, to.depth) { return none }
  oddity.at(Destination { street, spot: from.spot }.place())
}

spec fn sight_in_crossing(from: Place, to: Place, street: Street) -> Oddity? {
  crossing = Destination { street, spot: from.spot }.place()
  if not (min(from.depth, to.depth) < crossing.depth < max(from.depth, to.depth)) { return none }
  oddity.at(crossing)
}

// Puts her at the end of her trip, and returns the oddities that she witnesses there. They can't
// wait for the next frame, by which she may have left.
pub fn Visit.skip(edit self) -> ignorable List<Oddity> {
  spec has_skipped = old @visitor.can_skip()

  claim if has_skipped {
    old @visitor.errand is :heading_for(goal)
      and @visitor.footing() == goal.place()
      and @visitor.errand == :resting
      and not @is_paused
  } else {
    identical(self, old self) and result.is_empty()
  }

  // She earns what's at the end, and nothing that she'd have passed on the way.
  claim if has_skipped {
    every seen: Oddity {
      result.has(seen)
        == ((@sight() == seen and old @stale_sight != seen)
          or (seen == :house_overhead and @was_overhead and is_at_door(self, old @sought)))
    }
  }

  claim if has_skipped {
    (if is_at_door(self, old @sought) { @sought is none } else { identical(@sought, old @sought) })
      and @stale_sight == (if @sight() == old @stale_sight { old @stale_sight } else { none })
  }

  // The town's clock, her apples, the view and the zoom that was chosen are all left alone.
  claim identical(self, Visit {
    ..old self,
    visitor: @visitor,
    view: View { ..old @view, camera: @view.camera },
    is_paused: @is_paused,
    sought: @sought,
    stale_sight: @stale_sight,
  })

  var witnessed = List<Oddity>()
  if not @visitor.skip() { return witnessed }
  @is_paused = false
  @view.cut_to(Subject(@visitor, @seconds))
  if @reach_sought() is some(earned) { witnessed.push(earned) }
  if @notice_sight() is some(sight) { witnessed.push(sight) }
  witnessed
}

spec fn is_at_door(visit: Visit, house: House?) -> Bool {
  house is not none and visit.door() == house
}

// The sight where she is, unless she has been there ever since a fresh start.
fn Visit.notice_sight(edit self) -> Oddity? {
  here = @sight()
  if here != @stale_sight { @stale_sight = none }
  if @stale_sight is none { here } else { none }
}

// Unpins the house if she's at its door, and returns what that earns her.
fn Visit.reach_sought(edit self) -> Oddity? {
  house = try @sought
  if @door() != house { return none }
  @sought = none
  if @was_overhead { :house_overhead } else { none }
}

// The sight or the door where she's standing. Those that she flies over don't count.
pub fn Visit.sight(self) -> Oddity? {
  claim @visitor.is_in_air() or result == oddity.at(@visitor.place)

  oddity.at(try @visitor.footing())
}

pub fn Visit.door(self) -> House? { houses.at(try @visitor.footing()) }

// What's already in front of her won't count again. A lap or a trip that's under way still will.
pub fn Visit.start_fresh(edit self) {
  claim if is_idle(old self) { has_done_nothing(self) }
  claim identical(self, Visit { ..old self, stale_sight: @sight(), fresh_throws: 0 })

  @stale_sight = @sight()
  @fresh_throws = 0
}

// A sight that she asks to be taken to counts, even if she's already there.
pub fn Visit.ask_for(edit self, wanted: Oddity) {
  if @stale_sight == wanted { @stale_sight = none }
}

// She's resting, and isn't just arriving at a pinned house.
spec fn is_idle(visit: Visit) -> Bool {
  visit.visitor.errand == :resting
    and not visit.visitor.is_in_air()
    and (visit.sought is none or houses.at(visit.visitor.place) != visit.sought)
}

spec fn has_done_nothing(visit: Visit) -> Bool {
  is_idle(visit) and visit.stale_sight == visit.sight() and visit.fresh_throws == 0
}

fn Visit.let_time_pass(edit self, seconds: F64) -> List<Oddity> {
  claim (@visitor.place.depth - old @visitor.place.depth).abs() <= 10_000

  var done = List<Oddity>()
  @seconds += seconds
  @view.camera.let_town_turn(seconds)
  if @visitor.step((seconds * F64(pace)).round().to_int_clamped(1, 10_000)) { done.push(:lap) }

  // She lands after her step, so that at any frame rate there's a frame with her on the mark.
  if @visitor.land(@seconds) is some(jump) {
    if @has_dropped_apple { done.push(:faithful_apple) }
    if jump.is_short_cut() { done.push(:short_cut) }
  }

  if @reach_sought() is some(earned) { done.push(earned) }
  done
}

fn Visit.shows_line_of(self, apple: Apple) -> Bool {
  length = apple.fall.flight.velocity.length() * apple.fall.time_in_air(@seconds)
  apple.fall.street == @visitor.place.nearest_street()
    and length > 5.0
    and apple.fall.glow(@seconds) > 0.5
}

pub fn Visit.spot_below(self) -> Spot {
  claim @visitor.is_in_air() or result == @visitor.place.spot

  @visitor.spot_below(@seconds)
}

pub fn Visit.head_for(edit self, goal: Destination) {
  @visitor.head_for(goal)
  @is_paused = false
}

// The house stays pinned until she gets there, by whatever way she likes. It counts as overhead if
// it was so at any time that she picked it.
pub fn Visit.seek(edit self, house: House) {
  claim if house.is_overhead(@spot_below()) { @was_overhead }
  claim if @was_overhead and old @sought != house { house.is_overhead(@spot_below()) }

  // Picking it again from nearby neither earns the credit nor loses it.
  claim if old @sought == house and not house.is_overhead(@spot_below()) {
    @was_overhead == old @was_overhead
  }

  claim identical(@sought, some(house)) and @visitor.errand == :heading_for(house.doorstep())

  @was_overhead = house.is_overhead(@spot_below()) or (@sought == house and @was_overhead)
  @sought = house
  @head_for(house.doorstep())
}

// A jump that she can't make changes nothing.
pub fn Visit.jump(edit self) {
  claim if old @can_jump() {
    @visitor.is_in_air() and not @is_paused
  } else {
    identical(self, old self)
  }

  // A mark never misleads her.
  claim if old @mark() is some(mark) {
    @visitor.jump is some(jump) and jump.landing() == mark and @mark() == mark
  }

  if not @visitor.take_off(@seconds) { return }
  @falls.add_jump(@visitor.jump else panic("she has just taken off"))
  @has_dropped_apple = false
  @is_paused = false
}

pub fn Visit.next_jump(self) -> Jump? { @visitor.next_jump(@seconds) }

pub fn Visit.can_jump(self) -> Bool { @next_jump() is some(jump) and not jump.is_too_long() }

// Where she will land, or where she would if she jumped now from a lift or the hub.
pub fn Visit.mark(self) -> Place? {
  claim (result is not none)
    == (@visitor.is_in_air() or (@visitor.place.is_in_lift() and @can_jump()))

  if @visitor.place.is_in_lift() and @can_jump() { return @next_jump()?.landing() }
  @visitor.jump?.landing()
}

// The lift that she jumped from, while it's on its way back down without her.
pub fn Visit.empty_lift(self) -> Place? {
  jump = try @falls.last_jump
  height = jump.from.height - (jump.fall.age(@seconds) * F64(pace)).to_int_clamped(0, hub_height)
  if height <= 0 or @visitor.place.is_in_lift() { none } else { Place { ..jump.from, height } }
}

// Lets go of an apple, with a push that's in the town's axes.
pub fn Visit.throw(edit self, push: Vector) {
  apple = Apple.from_hand(@visitor, push, @seconds) else return
  @falls.add_apple(apple)
  if push == Vector {} { @has_dropped_apple = true }
  @fresh_throws += 1
  @is_paused = false
}

pub fn Visit.toss_up(edit self, speed: F64) {
  @throw(Vector { y: speed }.turned(drum.angle_of(@spot_below())))
}

// The apple that she'd throw if she let go now.
pub fn Visit.aimed_apple(self) -> Apple? {
  Apple.from_hand(@visitor, (try @aim).push(@view.camera), @seconds)
}

pub fn Visit.throw_as_aimed(edit self) {
  if @aim is some(aim) { @throw(aim.push(@view.camera)) }
  @aim = none
}

pub fn Visit.report(self) -> Text? { @falls.report(@seconds) }
