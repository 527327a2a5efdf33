// Where the visitor can be, and how she finds her way from one such place to another.
import ./drum
import ./ring { Spot }
import ./streets { Street, is_lane, is_spoke, lane_between, street_count, street_spacing }
import ./vector { Vector }

// At this height, in millimeters, her hands are on the axis.
pub const hub_height = 56_000

// How far her hands are above her feet, in meters.
pub const hand_height = drum.radius - drum.meters(hub_height)

pub type Height = Int where 0 <= it <= hub_height
pub type Depth = Int where 0 <= it <= (street_count - 1) * street_spacing

// The most that she can move in one step, in millimeters.
pub const longest_reach = 10_000
pub type Reach = Int where 1 <= it <= longest_reach

// She's on a street, in a lane or in a spoke's lift, and never inside a house or in the open air.
pub data Place { spot: Spot, depth: Depth = 0, height: Height = 0 }
  where if depth % street_spacing == 0 {
    height == 0 or is_spoke(depth / street_spacing, spot)
  } else {
    height == 0 and is_lane(spot)
  }

// A place where she can stop, which is any but the middle of a lane.
pub data Destination { street: Street, spot: Spot, height: Height = 0 }
  where height == 0 or is_spoke(street, spot)

pub fn Destination.place(self) -> Place {
  Place { spot: @spot, depth: @street * street_spacing, height: @height }
}

pub fn Place.nearest_street(self) -> Street { (@depth + street_spacing / 2) / street_spacing }
pub fn Place.is_in_lane(self) -> Bool { @depth % street_spacing != 0 }
pub fn Place.is_in_lift(self) -> Bool { @height > 0 }
pub fn Place.is_at_hub(self) -> Bool { @height == hub_height }
pub fn Place.is_on_street(self) -> Bool { not @is_in_lane() and not @is_in_lift() }

// Where her hands are in the drum's cross-section.
pub fn Place.hands(self) -> Vector {
  Vector { y: -drum.meters(hub_height - @height) }.turned(drum.angle_of(@spot))
}

// How far she still has to go, in millimeters.
pub fn Place.distance_to(self, goal: Destination) -> Int {
  claim result >= 0
  claim (result == 0) == (self == goal.place() or (@is_at_hub() and @far_top() == goal.place()))

  if @goes_through_hub(goal) { @distance_through_hub(goal) } else { @distance_this_side(goal) }
}

fn Place.goes_through_hub(self, goal: Destination) -> Bool {
  @is_in_lift() and @distance_through_hub(goal) < @distance_this_side(goal)
}

fn Place.distance_through_hub(self, goal: Destination) -> Int {
  hub_height - @height + @far_top().distance_this_side(goal)
}

fn Place.distance_this_side(self, goal: Destination) -> Int {
  if @is_in_line_with(goal) { return (@height - goal.height).abs() }
  @height + ground_distance(@spot, @depth, goal) + goal.height
}

// The hub again, as the top of the other half of her spoke.
fn Place.far_top(self) -> Place {
  require @is_in_lift()

  Place { ..self, spot: ring.opposite(@spot), height: hub_height }
}

// Her next step on the way to `goal`.
pub fn Place.toward(self, goal: Destination, reach: Reach) -> Place {
  claim never panics

  // Every step gets her nearer, so she always arrives, and then she stays.
  claim if @distance_to(goal) == 0 {
    result == goal.place()
  } else {
    result.distance_to(goal) < @distance_to(goal)
  }

  claim is_one_step(self, result, reach)

  // The distance that she's told is the length of the way that she takes.
  claim @distance_to(goal) - result.distance_to(goal) == step_length(self, result)

  // A trip from the ground to the ground uses no lift.
  claim if @height == 0 and goal.height == 0 { result.height == 0 }

  if @goes_through_hub(goal) {
    if @is_at_hub() { return @far_top().along_spoke(goal, reach) }
    return Place { ..self, height: nearer(@height, hub_height, reach) }
  }

  if @is_in_lift() or @is_in_line_with(goal) { return @along_spoke(goal, reach) }
  goal_depth = goal.street * street_spacing
  if @depth == goal_depth { return @along_street(goal.spot, reach) }
  if is_lane(@spot) {
    return Place { ..self, depth: nearer(@depth, goal_depth, reach) }
  }

  @along_street(lane_between(@spot, goal.spot), reach)
}

// No step skips any of the way.
pub spec fn is_one_step(from: Place, to: Place, reach: Reach) -> Bool {
  step_length(from, to) <= reach
}

// The two halves of a spoke meet at the hub, so crossing over there is no move.
spec fn step_length(from: Place, to: Place) -> Int {
  if from.is_at_hub() and to.depth == from.depth and to.spot == ring.opposite(from.spot) {
    return hub_height - to.height
  }

  ring.distance(from.spot, to.spot)
    + (to.depth - from.depth).abs()
    + (to.height - from.height).abs()
}

// From a lift she takes the shorter of two ways, and her own half on a tie. Each includes the trip
// that she'd make if she set out from that foot.
pub proof fn takes_the_shorter_way(from: Place, goal: Destination, reach: Reach) {
  require from.is_in_lift()

  spec own_foot = Place { ..from, height: 0 }
  spec far_foot = Place { ..own_foot, spot: ring.opposite(from.spot) }
  spec goal_foot = Place { ..goal.place(), height: 0 }
  spec down = from.height + own_foot.distance_to(goal)
  spec through = (hub_height - from.height)
    + (if goal_foot == far_foot {
      hub_height - goal.height
    } else {
      hub_height + far_foot.distance_to(goal)
    })

  spec next = from.toward(goal, reach)

  claim if goal_foot != own_foot { from.distance_to(goal) == min(down, through) }
  claim if goal_foot != own_foot and down <= through {
    next.spot == from.spot and next.height < from.height
  }

  // She stops at the hub itself before she crosses over, however long her steps are.
  claim if goal_foot != own_foot and through < down {
    if from.is_at_hub() {
      next.spot == far_foot.spot
    } else {
      next.spot == from.spot and next.height > from.height
    }
  }

  // To anywhere on her own half, she rides straight there.
  claim if goal_foot == own_foot {
    from.distance_to(goal) == (from.height - goal.height).abs() and next.spot == from.spot
  }
}

// Whether the goal is straight above or below her, or she's there.
fn Place.is_in_line_with(self, goal: Destination) -> Bool {
  @spot == goal.spot and @depth == goal.street * street_spacing
}

// To the goal if it's on this half of the spoke, and otherwise to the foot.
fn Place.along_spoke(self, goal: Destination, reach: Reach) -> Place {
  stop = if @is_in_line_with(goal) { goal.height } else { 0 }
  Place { ..self, height: nearer(@height, stop, reach) }
}

fn Place.along_street(self, to: Spot, reach: Reach) -> Place {
  Place { ..self, spot: ring.along(@spot, ring.offset(@spot, to).clamp(-reach, reach)) }
}

fn ground_distance(spot: Spot, depth: Depth, goal: Destination) -> Int {
  across = (depth - goal.street * street_spacing).abs()
  if across == 0 { return ring.distance(spot, goal.spot) }
  across + streets.walk_by(lane_between(spot, goal.spot), spot, goal.spot)
}

fn nearer(from: Int, to: Int, reach: Reach) -> Int { from + (to - from).clamp(-reach, reach) }

// Where the up arrow leads: to the hub from a lift, and otherwise to the next street along.
pub fn Place.way_up(self) -> Destination? {
  if @is_at_hub() { return none }
  if @is_in_lift() { return @hub() }
  @by_lane_to(@depth / street_spacing + 1)
}

pub fn Place.way_down(self) -> Destination? {
  // It never leads through the hub, even from the hub.
  claim if @is_in_lift() {
    result is some(foot) and foot.place() == Place { ..self, height: 0 }
  }

  if @is_in_lift() {
    return Destination { street: @nearest_street(), spot: @spot }
  }

  @by_lane_to(@depth.ceil_div(street_spacing) - 1)
}

// The top of the nearest spoke.
pub fn Place.hub(self) -> Destination { @hub_of(@nearest_street()) }

// The top of a street's spoke, by the half that's nearer to her.
pub fn Place.hub_of(self, street: Street) -> Destination {
  Destination { street, spot: streets.nearest_spoke(street, @spot), height: hub_height }
}

fn Place.by_lane_to(self, street: Int) -> Destination? {
  Destination { street: try Street.of(street), spot: lane_between(@spot, @spot) }
}
