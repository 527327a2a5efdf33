// Everything that changes during a visit. This runs the clock and passes each thing that she does
// to the parts that it touches, and its claims are about those parts together.
import ./aim { Aim }
import ./apple { Apple }
import ./camera { Subject }
import ./drum
import ./earning { Pin, Progress, Step, sight_in_crossing }
import ./houses { House, inn }
import ./jump { Jump }
import ./oddity { Oddity }
import ./place { Destination, Place, hub_height, longest_reach }
import ./recent_falls { RecentFalls }
import ./ring { Spot }
import ./streets { Street }
import ./vector { Vector }
import ./view { View }
import ./visitor { Visitor, pace }

// A hidden tab gets no frames, so a long gap between two counts as this many seconds.
const longest_frame = 0.25

pub data Visit {
  seconds: F64 = 0.0,
  visitor: Visitor = Visitor(inn.door),
  is_paused: Bool = false,
  view: View = View {},
  aim: Aim? = none,
  falls: RecentFalls = RecentFalls(),
  progress: Progress = Progress {},
}

// Returns the oddities that she earns. The camera moves even in a pause, so that one moment can be
// seen from both sides.
pub fn Visit.advance(edit self, elapsed: F64) -> ignorable List<Oddity> {
  spec stale = old @progress.stale_sight

  // The sight where she is counts, unless she has been there ever since a fresh start.
  claim if @visitor.sight() is some(here) { result.has(here) == (stale != here) }
  claim @progress.stale_sight == (if @visitor.sight() == stale { stale } else { none })

  // A sight on a street that she steps right over counts too. No other sight does.
  claim every street: Street {
    if sight_in_crossing(old @visitor.place, @visitor.place, street) is some(passed) {
      result.has(passed)
    }
  }

  claim every seen in result {
    seen is :house_overhead | :lap | :straight_line | :faithful_apple | :short_cut
      or @visitor.sight() == seen
      or (any street: Street {
        sight_in_crossing(old @visitor.place, @visitor.place, street) == seen
      })
  }

  // However long the frames are, the one that uses up a jump's time leaves her on its mark.
  claim if old @visitor.jump is some(jump) and not @is_paused {
    @visitor.footing()
      == (if @seconds - jump.fall.began_at >= jump.seconds() { some(jump.landing()) } else { none })
  }

  claim if @is_paused {
    identical(@visitor, old @visitor) and identical(@seconds, old @seconds)
  }

  // She earns nothing by flying over it.
  claim if @visitor.is_in_air() {
    identical(@progress.pin, old @progress.pin)
      and (every seen in result { seen == :straight_line })
  }

  // The Straight Truth takes a new apple, and only a throw makes one.
  claim if result.has(:straight_line) { @progress.fresh_throws > 0 }
  claim @progress.fresh_throws == old @progress.fresh_throws

  // A fresh guidebook stays empty for as long as she does nothing.
  claim if has_done_nothing(old self) { result.is_empty() and has_done_nothing(self) }

  seconds = elapsed.clamp(0.0, longest_frame)
  step = if @is_paused { none } else { some(@let_time_pass(seconds)) }
  @view.follow(Subject(@visitor, @seconds), seconds)
  @progress.earn_in_frame(step, @visitor, @view.camera, @falls, @seconds)
}

fn Visit.let_time_pass(edit self, seconds: F64) -> Step {
  // That's her longest reach. Streets are farther apart, so a step goes over one of them at most,
  // and earning.stet looks for no more.
  claim (@visitor.place.depth - old @visitor.place.depth).abs() <= 10_000

  from = @visitor.place
  @seconds += seconds
  @view.camera.let_town_turn(seconds)
  has_finished_lap = @visitor.step((seconds * F64(pace)).round().to_int_clamped(1, longest_reach))

  // She lands after her step, so that at any frame rate there's a frame with her on the mark.
  Step { from, has_finished_lap, landed: @visitor.land(@seconds) }
}

// Puts her at the end of her trip, and returns the oddities that she earns there. They can't wait
// for the next frame, by which she may have left.
pub fn Visit.skip(edit self) -> ignorable List<Oddity> {
  spec has_skipped = old @visitor.can_skip()
  spec pin = old @progress.pin
  spec stale = old @progress.stale_sight

  claim if has_skipped {
    old @visitor.errand is :heading_for(goal)
      and @visitor.footing() == goal.place()
      and @visitor.errand == :resting
      and not @is_paused
  } else {
    identical(self, old self) and result.is_empty()
  }

  // She earns what's at the end, and nothing that she'd have passed on the way.
  claim if has_skipped {
    every seen: Oddity {
      result.has(seen)
        == ((@visitor.sight() == seen and stale != seen)
          or (seen == :house_overhead and has_credit(pin) and is_at_door(@visitor, pin)))
    }
  }

  claim if has_skipped {
    identical(@progress.pin, if is_at_door(@visitor, pin) { none } else { pin })
      and @progress.stale_sight == (if @visitor.sight() == stale { stale } else { none })
  }

  // The town's clock, her apples, the view and the zoom that was chosen are all left alone.
  claim identical(self, Visit {
    ..old self,
    visitor: @visitor,
    view: View { ..old @view, camera: @view.camera },
    is_paused: @is_paused,
    progress: Progress { ..old @progress, pin: @progress.pin, stale_sight: @progress.stale_sight },
  })

  if not @visitor.skip() { return [] }
  @is_paused = false
  @view.cut_to(Subject(@visitor, @seconds))
  @progress.earn_by_skip(@visitor)
}

spec fn is_at_door(visitor: Visitor, pin: Pin?) -> Bool {
  pin is some(found) and visitor.door() == found.house
}

// Whether there's a pinned house that will earn her The House Overhead.
spec fn has_credit(pin: Pin?) -> Bool { pin is some(found) and found.was_overhead }

// The guidebook has been started fresh, in this tab or another.
pub fn Visit.start_fresh(edit self) {
  claim if is_idle(old self) { has_done_nothing(self) }
  claim identical(self, Visit {
    ..old self,
    progress: Progress { ..old @progress, stale_sight: @visitor.sight(), fresh_throws: 0 },
  })

  @progress.start_fresh(@visitor)
}

// She's resting, and isn't just arriving at a pinned house.
spec fn is_idle(visit: Visit) -> Bool {
  visit.visitor.errand == :resting
    and not visit.visitor.is_in_air()
    and (if visit.progress.pin is some(pin) { houses.at(visit.visitor.place) != pin.house })
}

spec fn has_done_nothing(visit: Visit) -> Bool {
  is_idle(visit)
    and visit.progress.stale_sight == visit.visitor.sight()
    and visit.progress.fresh_throws == 0
}

pub fn Visit.spot_below(self) -> Spot {
  claim @visitor.is_in_air() or result == @visitor.place.spot

  @visitor.spot_below(@seconds)
}

pub fn Visit.head_for(edit self, goal: Destination) {
  @visitor.head_for(goal)
  @is_paused = false
}

// The house stays pinned until she gets there, by whatever way she likes. It counts as overhead if
// it was so at any time that she picked it.
pub fn Visit.seek(edit self, house: House) {
  spec was_pinned = old @progress.pin?.house == house

  claim if house.is_overhead(@spot_below()) { has_credit(@progress.pin) }
  claim if has_credit(@progress.pin) and not was_pinned { house.is_overhead(@spot_below()) }

  // Picking it again from nearby neither earns the credit nor loses it.
  claim if was_pinned and not house.is_overhead(@spot_below()) {
    has_credit(@progress.pin) == has_credit(old @progress.pin)
  }

  claim identical(@progress.pin?.house, some(house))
    and @visitor.errand == :heading_for(house.doorstep())

  @progress.pin_house(house, @spot_below())
  @head_for(house.doorstep())
}

// A jump that she can't make changes nothing.
pub fn Visit.jump(edit self) {
  claim if old @can_jump() {
    @visitor.is_in_air() and not @is_paused
  } else {
    identical(self, old self)
  }

  // A mark never misleads her.
  claim if old @mark() is some(mark) {
    @visitor.jump is some(jump) and jump.landing() == mark and @mark() == mark
  }

  if not @visitor.take_off(@seconds) { return }
  @falls.add_jump(@visitor.jump else panic("she has just taken off"))
  @progress.note_takeoff()
  @is_paused = false
}

pub fn Visit.next_jump(self) -> Jump? { @visitor.next_jump(@seconds) }

pub fn Visit.can_jump(self) -> Bool { @next_jump() is some(jump) and not jump.is_too_long() }

// Where she will land, or where she would if she jumped now from a lift or the hub.
pub fn Visit.mark(self) -> Place? {
  claim (result is not none)
    == (@visitor.is_in_air() or (@visitor.place.is_in_lift() and @can_jump()))

  if @visitor.place.is_in_lift() and @can_jump() { return @next_jump()?.landing() }
  @visitor.jump?.landing()
}

// The lift that she jumped from, while it's on its way back down without her.
pub fn Visit.empty_lift(self) -> Place? {
  jump = try @falls.last_jump
  height = jump.from.height - (jump.fall.age(@seconds) * F64(pace)).to_int_clamped(0, hub_height)
  if height <= 0 or @visitor.place.is_in_lift() { none } else { Place { ..jump.from, height } }
}

// Lets go of an apple, with a push that's in the town's axes.
pub fn Visit.throw(edit self, push: Vector) {
  apple = Apple.from_hand(@visitor, push, @seconds) else return
  @falls.add_apple(apple)
  @progress.note_throw(push)
  @is_paused = false
}

pub fn Visit.toss_up(edit self, speed: F64) {
  @throw(Vector { y: speed }.turned(drum.angle_of(@spot_below())))
}

// The apple that she'd throw if she let go now.
pub fn Visit.aimed_apple(self) -> Apple? {
  Apple.from_hand(@visitor, (try @aim).push(@view.camera), @seconds)
}

pub fn Visit.throw_as_aimed(edit self) {
  if @aim is some(aim) { @throw(aim.push(@view.camera)) }
  @aim = none
}

pub fn Visit.report(self) -> Text? { @falls.report(@seconds) }
