// The card that tells of the oddity or the house where she's standing.
import ./rules/doorsteps
import ./rules/entries
import ./rules/houses
import ./rules/oddity
import ./state

pub view Plaque() {
  live visitor = state.visit.visitor
  live sight = oddity.at(@visitor.place)
  live house = if @visitor.errand == :resting { houses.at(@visitor.place) } else { none }

  if @sight is some(sight) {
    <section class="plaque note panel">
      <h2>{sight.title}</h2>
      <p>{entries.story_of(sight)}</p>
    </section>
  } else if @house is some(house) {
    <section class="doorstep note panel">
      <h2>"{doorsteps.name_of(house)} " <small>{house.address()}</small></h2>
      <p>{doorsteps.saying_at(house)}</p>
    </section>
  }
}
