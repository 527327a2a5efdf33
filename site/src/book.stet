// The guidebook's pages.
import icons { Icon }
import widgets/dialog
import ./collection
import ./commands
import ./rules/drum
import ./rules/entries
import ./rules/oddity { Oddity }
import ./rules/sketches { Sketch }
import ./state

pub view Book() {
  live book = collection.book

  <dialog.Dialog class="book" aria-label="Guidebook" on.close={state.close_sheet()}>
    <header>
      <hgroup>
        <h2>"A Visitor’s Guide to the Drum"</h2>
        <p>"You have seen {@book.entries.size} of its {Oddity.all.size} oddities."</p>
      </hgroup>
      <button class="ghost icon" aria-label="Close" on.click={state.close_sheet()}>
        <Icon name={icons.x}/>
      </button>
    </header>
    <ul class="entries">
      for oddity in Oddity.all { <Entry oddity={oddity} is_seen={@book.has(oddity)}/> }
    </ul>
    if not @book.entries.is_empty() {
      <button class="link" on.click={collection.ask_to_erase()}>"Start a fresh guidebook"</button>
    }
  </dialog.Dialog>
}

view Entry(oddity: Oddity, is_seen: Bool) {
  live can_go = commands.can_go_to(oddity)
  invitation = if is_seen { "Go again" } else { "Take me there" }

  <li class.seen={is_seen}>
    <h3>{oddity.title}</h3>
    if is_seen {
      <div class="sketches">
        for i, sketch in sketches.sketches_of(oddity) key i { <Drawing sketch={sketch}/> }
      </div>
      <p>{entries.story_of(oddity)}</p>
    } else {
      <div class="blank" aria-hidden="true">"?"</div>
      <p>{entries.hint_for(oddity)}</p>
    }
    <button
      class="small"
      aria-label="{invitation}: {oddity.title}"
      disabled={not @can_go}
      on.click={commands.go_to(oddity)}
    >
      {invitation}
    </button>
  </li>
}

view Drawing(sketch: Sketch) {
  (corner, size) = sketch.frame()

  <figure>
    <svg
      viewBox="{corner.x} {corner.y} {size.x} {size.y}"
      aria-hidden="true"
      class.sand={not sketch.shows_ground}
    >
      if sketch.shows_ground { <circle class="ground" r={drum.radius}/> }
      for i, path in sketch.paths key i {
        <polyline points={path.map(p => "{p.x.to_fixed(2)},{(-p.y).to_fixed(2)}").join(" ")}/>
        <circle class="start" cx={path[0].x} cy={-path[0].y} r={size.y * 0.04}/>
      }
    </svg>
    <figcaption>{sketch.caption}</figcaption>
  </figure>
}
