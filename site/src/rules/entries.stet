// What the guidebook says. Its figures come from the same flights that the town shows.
import ./drum
import ./games { peak_height, throws }
import ./oddity { Oddity }
import ./phrases
import ./place { Destination }
import ./ring
import ./streets
import ./waterworks { Cascade }

pub fn story_of(oddity: Oddity) -> Text {
  match oddity {
    :fountain => "The nozzle points straight up. But rising water keeps the speed of the ground "
      + "and outruns the town above, so its basin is {drift_of(:fountain)}."
    :falls => "The spout is {height_of(:falls)} up, where the town moves more slowly. The water "
      + "can’t keep up with the ground below, and lands {drift_of(:falls)}."
    :windfalls => "Here the apple does fall far from the tree. After a drop of "
      + "{height_of(:windfalls)}, the gardener’s basket is waiting {drift_of(:windfalls)}."
    :swings => "Each seat is nudged against the spin as it drops, and with the spin as it climbs. "
      + "It never comes back the way it went, as the marks in the sand show."
    :spiral => "Let go {height_of(:spiral)} up a spoke, the water drifts for so long that the town "
      + "turns underneath it. It lands {drift_of(:spiral)}, more than half a lap."
    :ball_game => "Both throws take the same time. The one with the spin has to climb to "
      + "{peak_height(throws[0]).to_fixed(0)} m, and the one against it only to "
      + "{peak_height(throws[1]).to_fixed(0)} m. Nobody wants the first job."
    :moon => "It has no strings and no engine, and it isn’t moving at all. The town goes round "
      + "it, so it sails over this street every 15 seconds."
    :boomerang => "This jet is aimed against the spin, by just enough that its own nozzle comes "
      + "round to catch it. It’s the only fountain in town that stands in its basin."
    :hub => "Weight is only the floor pushing you round, and here nothing goes round. Let go of "
      + "an apple and it stays. Push it, and it spirals away."
    :house_overhead => "It hung from the sky by its doorstep, and now it stands on level "
      + "ground. Now look up: the place where you started is on the ceiling."
    :lap => "Go straight on for 360 m, past each of the twelve blocks once, and you come home "
      + "from the other side. Nobody here has ever reached the end of a street."
    :straight_line => "Nothing pulled on your apple. It flew dead straight until the floor came "
      + "round and hit it. All of the curving was you."
    :faithful_apple => "You let go, and it stayed at your hand. You were both coasting along the "
      + "same straight line, with nothing to pull you apart."
    :short_cut => "You stepped off the lift and just drifted, while the town overhead came round "
      + "to meet you. That’s across the drum without a single step."
  }
}

// How to find one that she hasn't visited.
pub fn hint_for(oddity: Oddity) -> Text {
  match oddity {
    :fountain | :falls | :windfalls | :swings | :spiral | :ball_game | :moon | :boomerang =>
      address_of(oddity.site() else panic("every sight has a site"))
    :hub => "Ride a spoke all the way up."
    :house_overhead => "Pick a house that’s over your head, and get to its door."
    :faithful_apple => "Jump, and drop an apple before you land."
    :short_cut => "Jump from a lift, below the hub, and land on the far side of town. The mark "
      + "will help you find the height."
    :lap => "Follow one street all the way round, without turning back."
    :straight_line => "Watch one of your own apples from outside."
  }
}

fn address_of(site: Destination) -> Text {
  "In {streets.block_name(ring.block_at(site.spot))}, on {streets.street_name(site.street)}."
}

fn drift_of(cascade: Cascade) -> Text {
  phrases.describe_drift(cascade.waterfall().drift()) else panic("a story tells only of a drift")
}

fn height_of(cascade: Cascade) -> Text {
  "{drum.height_of(cascade.waterfall().spout()).to_fixed(0)} m"
}
