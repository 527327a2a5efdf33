// The panels that say where the visitor is, and where she's going.
import icons { Icon }
import ./rules/drum
import ./rules/place { Destination, hub_height }
import ./rules/ring
import ./rules/streets
import ./state
import ./toolbar { Button }

pub view Whereabouts() {
  live place = state.visit.visitor.place
  live weight = state.visit.visitor.weight()

  <header class="whereabouts panel">
    <h1>"The Town Overhead"</h1>
    <p>
      <strong class="street">{streets.street_name(@place.nearest_street())}</strong>
      " · "
      <span class="block">
        if @place.is_at_hub() {
          "At the hub"
        } else if @place.is_in_lift() {
          "{whole_meters(@place.height)} up the spoke"
        } else {
          {streets.block_name(ring.block_at(@place.spot))}
        }
      </span>
    </p>
    <p class="weight">
      <meter aria-hidden="true" min="0" max="180" value={@weight}></meter>
      <span>
        if @weight == 0 { "Weightless" } else { "{@weight}% of your weight" }
      </span>
    </p>
  </header>
}

pub view Journey() {
  live visitor = state.visit.visitor

  if @visitor.errand is :heading_for(goal) {
    <div class="journey panel">
      <p>"To {name_of(goal)} · {whole_meters(@visitor.place.distance_to(goal))}"</p>
      <Button command={:stop}><Icon name={icons.hand}/></Button>
    </div>
  } else if @visitor.place.is_at_hub() {
    <div class="offer panel">
      <Button command={:cross_over}><Icon name={icons.flip_vertical_2}/></Button>
    </div>
  }
}

fn name_of(goal: Destination) -> Text {
  if goal.height == hub_height { "the hub" } else { streets.street_name(goal.street) }
}

fn whole_meters(millimeters: Int) -> Text { "{drum.meters(millimeters).to_fixed(0)} m" }

pub view AppleReport() {
  live report = state.visit.apples.last()?.report(state.visit.seconds)

  <div class="apple-report" role="status">
    if @report is some(report) { <p class="note panel">{report}</p> }
  </div>
}
