// The panels that say where the visitor is, and where she's going.
import icons { Icon }
import ./buttons { Button, PanelButton }
import ./prose { Prose }
import ./rules/drum
import ./rules/houses
import ./rules/oddity
import ./rules/place { Destination, hub_height }
import ./rules/ring { block_count, lap_length }
import ./rules/streets
import ./rules/visitor { Visitor }
import ./state

pub view Whereabouts() {
  live place = state.visit.visitor.place
  live weight = state.visit.visitor.weight()

  <header class="whereabouts panel">
    <h1>"The Town Overhead"</h1>
    <p>
      <strong class="street">{streets.street_name(@place.nearest_street())}</strong>
      " · "
      <span class="block">
        if state.visit.visitor.is_in_air() {
          "In the air"
        } else if @place.is_at_hub() {
          "At the hub"
        } else if @place.is_in_lift() {
          "{whole_meters(@place.height)} up the spoke"
        } else {
          {streets.block_name(ring.block_at(@place.spot))}
        }
      </span>
    </p>
    <p class="weight">
      <meter aria-hidden="true" min="0" max="180" value={@weight}></meter>
      <span>
        if @weight == 0 { "Weightless" } else { "{@weight}% of your weight" }
      </span>
    </p>
    <Blocks/>
  </header>
}

// One mark for each block of the street, which is filled in once this lap has entered the block.
view Blocks() {
  live here = ring.block_at(state.visit.spot_below())
  live entered = state.visit.visitor.lap.blocks_entered()

  <div class="blocks" role="img" aria-label="{@entered.size} of {block_count} blocks on this lap">
    for block in 0..block_count {
      <span class.entered={@entered.has(ring.Block(block))} class.here={block == @here}></span>
    }
  </div>
}

pub view Journey() {
  live visitor = state.visit.visitor
  live sought = state.visit.progress.pin?.house

  if progress_of(@visitor) is some(progress) {
    <div class="journey panel">
      <p><Prose text={progress}/></p>
      if @visitor.can_skip() {
        <Button command={:skip}><Icon name={icons.skip_forward}/></Button>
      }
      <Button command={:stop}><Icon name={icons.hand}/></Button>
    </div>
  } else if @visitor.place.is_at_hub() {
    <div class="offer panel">
      <Button command={:cross_over}><Icon name={icons.flip_vertical_2}/></Button>
    </div>
  } else if @visitor.lap.is_complete() and @visitor.errand == :resting {
    <p class="lap-done note panel">
      <Prose text="One lap: all {block_count} blocks, and back where you began."/>
    </p>
  }

  if @sought is some(house) and @visitor.errand != :heading_for(house.doorstep()) {
    <div class="sought panel">
      <PanelButton class="ghost" on.press={state.seek(house)}>
        <Icon name={icons.map_pin}/>
        "On to {house.address()}"
      </PanelButton>
      <PanelButton
        class="ghost icon"
        aria-label="Forget that house"
        on.press={state.forget_house()}
      >
        <Icon name={icons.x}/>
      </PanelButton>
    </div>
  }
}

fn progress_of(visitor: Visitor) -> Text? {
  match visitor.errand {
    :heading_for(goal) => "To {name_of(goal)} · {whole_meters(visitor.place.distance_to(goal))}"
    :lapping => {
      blocks = visitor.lap.blocks_entered().size
      "{blocks} of {block_count} blocks · {whole_meters(lap_length - visitor.lap.walked)}"
    }
    :resting | :strolling(_) => none
  }
}

fn name_of(goal: Destination) -> Text {
  if goal.height == hub_height { return "the hub" }
  if goal.height > 0 { return "{whole_meters(goal.height)} up the spoke" }
  if oddity.at(goal.place()) is some(sight) { return sight.title }
  houses.at(goal.place())?.address() else streets.street_name(goal.street)
}

fn whole_meters(millimeters: Int) -> Text { "{drum.meters(millimeters).to_fixed(0)} m" }

pub view Report() {
  live report = state.visit.report()

  <div class="report" role="status">
    if @report is some(report) { <p class="note panel"><Prose text={report}/></p> }
  </div>
}
