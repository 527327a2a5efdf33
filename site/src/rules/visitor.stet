// The visitor, what she's on her way to do, and the lap that she's walking.
import ./drum
import ./flight { Flight }
import ./houses { House }
import ./jump { Jump }
import ./lap { Lap }
import ./oddity { Oddity }
import ./place { Destination, Place, Reach, hub_height }
import ./ring { Direction, Spot, lap_length }
import ./vector { Vector }

// In millimeters a second. She's brisk, and does a lap while the drum turns three times.
pub const pace = 8_000

// The ground's own speed, seen from outside.
const ground_speed = 24_000

pub type Errand = resting | strolling(Direction) | heading_for(Destination) | lapping

// During a jump, her place is already its mark, and her errand is what she'll do from there.
pub type Visitor {
  pub readonly place: Place,
  pub readonly errand: Errand,
  pub readonly lap: Lap,
  pub readonly jump: Jump? = none,
}
  // The lap that the page shows always ends where she's standing.
  claim @lap.spot() == @place.spot
  claim @place.is_on_street() or @errand is :heading_for(_) or @errand == :resting
  claim not @place.is_in_lane() or @errand is :heading_for(_)
  // No part of a lap is walked in a lane or a lift.
  claim @place.is_on_street() or @lap.walked == 0
  // Nothing that she does carries a lap to another street.
  claim every method { @place.depth == old @place.depth or @lap.walked == 0 }
  // Only a step, a jump or a skip moves her, and only a step adds to a lap.
  claim every method except [step, take_off, skip] { @place == old @place }
  claim every method except [step, start_lap, take_off, skip] { @lap == old @lap }
  // Whatever she's told in the air, she keeps to the same jump, and lands on its mark.
  claim every method except [land] { not old @is_in_air() or identical(@jump, old @jump) }
  claim every method { not old @is_in_air() or @place == old @place }
  // She's never left drifting.
  claim if @jump is some(jump) { not (jump.seconds() > 30.0) }
  // She's bound for the mark, and no part of a lap is done in the air.
  claim if @jump is some(jump) {
    @place == jump.landing() and @lap.walked == 0 and @errand is :resting | :heading_for(_)
  }

pub fn Visitor.new(spot: Spot) -> Visitor {
  Visitor { place: Place { spot }, errand: :resting, lap: Lap { start: spot } }
}

pub fn Visitor.is_in_air(self) -> Bool { @jump is not none }

// Where she's standing, unless she's in the air.
pub fn Visitor.footing(self) -> Place? {
  if @is_in_air() { none } else { @place }
}

pub fn Visitor.is_on_street(self) -> Bool { @place.is_on_street() and not @is_in_air() }

pub fn Visitor.hands(self, now: F64) -> Vector { @jump?.fall.position(now) else @place.hands() }

// The spot that she's on or over.
pub fn Visitor.spot_below(self, now: F64) -> Spot { @jump?.spot_below(now) else @place.spot }

// The sight or the door where she's standing. Those that she flies over don't count.
pub fn Visitor.sight(self) -> Oddity? {
  claim @is_in_air() or result == oddity.at(@place)

  oddity.at(try @footing())
}

pub fn Visitor.door(self) -> House? { houses.at(try @footing()) }

// The jump that she'd make now, even if it's too long to take.
pub fn Visitor.next_jump(self, now: F64) -> Jump? {
  claim (result is none) == (@is_in_air() or @place.is_in_lane())

  Jump.off(try @footing(), @speeds(), now)
}

// Returns whether she jumped.
pub fn Visitor.take_off(edit self, now: F64) -> Bool {
  claim result == (old @next_jump(now) is some(jump) and not (jump.seconds() > 30.0))
  claim if result {
    identical(@jump, old @next_jump(now))
      and @errand == :resting
      and @place.depth == old @place.depth
  } else {
    identical(self, old self)
  }

  jump = @next_jump(now) else return false
  if jump.is_too_long() { return false }
  self = Visitor { place: jump.landing(), errand: :resting, lap: Lap { start: jump.mark }, jump }
  true
}

// Returns the jump that has just ended, if its time is up.
pub fn Visitor.land(edit self, now: F64) -> Jump? {
  if (try @jump).fall.has_landed(now) { @jump.take() } else { none }
}

pub fn Visitor.head_for(edit self, goal: Destination) {
  claim if goal.height < hub_height { @errand == :heading_for(goal) }

  // Both halves of a spoke lead to its hub, and she never takes the one that's farther off.
  claim if goal.height == hub_height {
    @errand is :heading_for(hub)
      and hub.street == goal.street
      and hub.height == hub_height
      and ring.distance(@place.spot, hub.spot) <= 90_000
  }

  // So she never rides down a spoke to get to its own hub.
  claim if goal.height == hub_height
      and @place.is_in_lift()
      and @place.nearest_street() == goal.street {
    @errand is :heading_for(hub) and @place.distance_to(hub) == hub_height - @place.height
  }

  @errand = :heading_for(if goal.height == hub_height { @place.hub_of(goal.street) } else { goal })
}

// Nobody stands about in a lane, so from there she goes on to the nearest street.
pub fn Visitor.stop(edit self) {
  @errand = if @place.is_in_lane() {
    :heading_for(Destination { street: @place.nearest_street(), spot: @place.spot })
  } else {
    :resting
  }
}

pub fn Visitor.stroll(edit self, direction: Direction) {
  if @is_on_street() { @errand = :strolling(direction) } else if @place.is_in_lane() { @stop() }
}

pub fn Visitor.start_lap(edit self) {
  claim if @is_on_street() { @errand == :lapping and @lap.walked == 0 }

  if not @is_on_street() { return }
  @lap = Lap { start: @place.spot }
  @errand = :lapping
}

// A place that she picks in the air has to wait until she has landed on the mark.
pub fn Visitor.can_skip(self) -> Bool { @errand is :heading_for(_) and not @is_in_air() }

// Puts her at the end of her trip, and returns whether she was on one.
pub fn Visitor.skip(edit self) -> Bool {
  claim result == old @can_skip()
  claim if old @errand is :heading_for(goal) and not old @is_in_air() {
    result and @footing() == goal.place() and @errand == :resting and @lap.walked == 0
  } else {
    not result and identical(self, old self)
  }

  :heading_for(goal) = @errand else return false
  if not @can_skip() { return false }
  self = Visitor { place: goal.place(), errand: :resting, lap: Lap { start: goal.spot } }
  true
}

// A skip leads to the same place from every step of a trip, and the trip's last step ends there.
pub proof fn skip_ends_where_the_trip_does(before: Visitor, reach: Reach) {
  require before.can_skip()

  spec after = after_step(before, reach)
  claim after.can_skip() or after.errand == :resting
  claim after_skip(after).footing() == after_skip(before).footing()
}

spec fn after_step(visitor: Visitor, reach: Reach) -> Visitor {
  var walker = visitor
  _ = walker.step(reach)
  walker
}

spec fn after_skip(visitor: Visitor) -> Visitor {
  var skipper = visitor
  _ = skipper.skip()
  skipper
}

// Takes one step, and returns whether it finished a lap.
pub fn Visitor.step(edit self, reach: Reach) -> Bool {
  claim never panics
  claim if result { @lap.is_complete() and @place.spot == @lap.start }

  // A lap that she has set out on goes on, from the same door, until it's finished.
  claim if old @errand == :lapping and not old @lap.is_complete() {
    @lap.start == old @lap.start
      and @lap.walked == min(old @lap.walked + reach, lap_length)
      and @place.depth == old @place.depth
      and result == @lap.is_complete()
      and @errand == (if result { Errand.resting } else { Errand.lapping })
  }

  // However she gets about, the lap counts just what she has walked one way along one street.
  claim is_counted_fairly(old @lap, old @place, @lap, @place)
  claim result == (@place != old @place and @lap.is_complete())

  // While she strolls, she goes that way by her whole reach, unless a lap ends sooner.
  claim if old @errand is :strolling(direction) {
    @place == Place {
      ..old @place,
      spot: ring.along(old @place.spot, direction.sign * stride_for(old @lap, reach)),
    } and @errand == old @errand
  }

  // Wherever she's heading, she gets nearer by one step, and rests only when she's there.
  claim if old @errand is :heading_for(goal) and not @is_in_air() {
    (@place == goal.place() or @place.distance_to(goal) < (old @place).distance_to(goal))
      and place.is_one_step(old @place, @place, reach)
      and @errand == (if @place == goal.place() { Errand.resting } else { old @errand })
  }

  claim if old @errand == :resting or @is_in_air() { identical(self, old self) }

  if @is_in_air() { return false }
  before = @place
  next = @next_place(reach)
  if next == before {
    @errand = :resting
    return false
  }

  @lap = lap_after(@lap, before, next)
  @place = next
  if @has_finished_errand() { @errand = :resting }
  @lap.is_complete()
}

spec fn is_counted_fairly(before: Lap, from: Place, after: Lap, to: Place) -> Bool {
  if to == from { return after == before }
  if to.depth != from.depth or from.height > 0 or to.height > 0 { return after.walked == 0 }
  moved = ring.offset(from.spot, to.spot)
  goes_on = moved * before.direction.sign > 0 and before.walked < 360_000
  moved * after.direction.sign > 0
    and after.walked == moved.abs() + (if goes_on { before.walked } else { 0 })
}

spec fn stride_for(lap: Lap, reach: Reach) -> Reach {
  if 0 < 360_000 - lap.walked < reach { 360_000 - lap.walked } else { reach }
}

fn Visitor.next_place(self, reach: Reach) -> Place {
  // The step that ends a lap is cut short, so that she stands at the very door.
  stride = if @lap.is_complete() { reach } else { min(reach, lap_length - @lap.walked) }
  match @errand {
    :resting => @place
    :strolling(direction) => stepped(@place, direction, stride)
    :lapping => stepped(@place, @lap.direction, stride)
    :heading_for(goal) => @place.toward(goal, stride)
  }
}

fn Visitor.has_finished_errand(self) -> Bool {
  match @errand {
    :heading_for(goal) => @place == goal.place()
    :lapping => @lap.is_complete()
    :resting | :strolling(_) => false
  }
}

fn stepped(place: Place, direction: Direction, stride: Reach) -> Place {
  Place { ..place, spot: ring.along(place.spot, direction.sign * stride) }
}

// A lap starts over when she turns back, takes a lane or a lift, or has finished the last one.
fn lap_after(lap: Lap, from: Place, to: Place) -> Lap {
  if from.depth != to.depth or from.is_in_lift() or to.is_in_lift() {
    return Lap { start: to.spot, direction: lap.direction }
  }

  moved = ring.offset(from.spot, to.spot)
  direction = if moved > 0 { Direction.spinward } else { Direction.antispinward }
  if direction == lap.direction and not lap.is_complete() {
    return Lap { ..lap, walked: lap.walked + moved.abs() }
  }

  Lap { start: from.spot, direction, walked: moved.abs() }
}

// Her speed with the spin, and her speed upward, in millimeters a second, on foot or in a lift.
pub fn Visitor.speeds(self) -> (Int, Int) {
  next = @next_place(1)
  (along, up) = (ring.offset(@place.spot, next.spot), next.height - @place.height)
  if not @place.is_in_lift() { return (along * pace, up * pace) }

  // From the hub, down the far half is the same way as up her own.
  (0, (if along == 0 { up } else { -up }) * pace)
}

// The flight of a thing that she lets go, which keeps her own speed. `push` is in the town's axes.
pub fn Visitor.flight_from_hand(self, push: Vector, now: F64) -> Flight {
  if @jump is some(jump) {
    hers = jump.fall.flight.onward_from(jump.fall.time_in_air(now))
    return Flight { ..hers, velocity: hers.velocity + push }
  }

  (along, up) = @speeds()
  own_speed = Vector { x: drum.meters(along), y: drum.meters(up) }
  Flight.thrown(@place.hands(), push: own_speed.turned(drum.angle_of(@place.spot)) + push)
}

// What a scale would read, as a percentage of her weight when she stands in the street. Weight is
// speed squared over radius, and her own speed adds to the ground's.
pub fn Visitor.weight(self) -> Int {
  claim if @place.is_at_hub() or @is_in_air() { result == 0 }
  claim if @is_on_street() and @errand == :resting { result == 100 }

  if @is_in_air() { return 0 }
  (along, _) = @speeds()
  speed = ground_speed + along
  share = 100 * speed * speed * (hub_height - @place.height)
  whole = ground_speed * ground_speed * hub_height
  (share + whole / 2) / whole
}
