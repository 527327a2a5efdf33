// Steps for the tests that play a visit without a page.
import ./houses { inn }
import ./oddity { Oddity }
import ./place { Destination }
import ./ring { Spot }
import ./streets
import ./view { View }
import ./visit { Visit }
import ./visitor { Visitor }

// The length of a frame, in milliseconds.
pub type Frame = Int where 4 <= it <= 250

pub fn pass(edit visit: Visit, seconds: F64) {
  for _ in 0..(seconds * 50.0).round().to_int_clamped() { visit.advance(0.02) }
}

// Plays until she rests, and returns each oddity that she witnessed.
pub fn play_out(edit visit: Visit) -> Set<Oddity> {
  var witnessed = Set<Oddity>()
  while visit.visitor.errand != :resting {
    for sight in visit.advance(0.25) { witnessed.add(sight) }
  }

  witnessed
}

// Plays until she lands, and returns what that frame witnessed. None before it may witness
// anything.
pub fn fly(edit visit: Visit, frame: F64 = 0.02) -> List<Oddity> {
  loop {
    witnessed = visit.advance(frame)
    if not visit.visitor.is_in_air() { return witnessed }
    expect witnessed.is_empty()
  }
}

pub fn up_the_spoke(height: place.Height, zoom: F64) -> Visit {
  var visit = Visit { visitor: Visitor(75_000), view: View { zoom } }
  visit.head_for(Destination { street: 0, spot: 75_000, height })
  pass(edit visit, 12.0)
  visit
}

// Anywhere that she can be sent, which random numbers alone would seldom find.
pub type Goal =
  | spot(streets.Street, Spot)
  | house(streets.Street, Spot)
  | sight(Oddity)
  | spoke(streets.Street, Spot, place.Height)
  | hub(streets.Street)

pub fn set_off(edit visit: Visit, goal: Goal) {
  match goal {
    :spot(street, spot) => visit.head_for(Destination { street, spot })
    :house(street, spot) => visit.seek(houses.nearest(street, spot))
    :sight(sight) => visit.head_for(sight.site() else inn.doorstep())
    :spoke(street, near, height) =>
      visit.head_for(Destination { street, spot: streets.nearest_spoke(street, near), height })
    :hub(street) => visit.head_for(visit.visitor.place.hub_of(street))
  }
}
