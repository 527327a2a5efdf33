// The card that tells of the oddity or the house where she's standing, or of the view.
import ./prose { Prose }
import ./rules/doorsteps
import ./rules/entries
import ./state

pub view Plaque() {
  live visitor = state.visit.visitor

  // She's through the hub in one frame, for which its card would only flash.
  live is_crossing = @visitor.place.is_at_hub() and @visitor.errand != :resting
  live sight = if @is_crossing { none } else { @visitor.sight() }
  live house = if @visitor.errand == :resting { @visitor.door() } else { none }

  if state.is_outside {
    <section class="outside note panel">
      <h2>"From outside"</h2>
      <p>
        "Now you’re at rest, and the drum turns. Each solid line is a fall, straight all along. "
        "The dotted curve is your latest apple or jump, as the town saw it."
      </p>
    </section>
  } else if @sight is some(sight) {
    <section class="plaque note panel">
      <h2>{sight.title}</h2>
      <p><Prose text={entries.story_of(sight)}/></p>
    </section>
  } else if @house is some(house) {
    <section class="doorstep note panel">
      <h2>"{doorsteps.name_of(house)} " <small>{house.address()}</small></h2>
      <p>{doorsteps.saying_at(house)}</p>
    </section>
  }
}
