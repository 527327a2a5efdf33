// The buttons in the top corner: the guidebook with its tally, the pause and the help.
import icons { Icon }
import ./buttons { IconButton, PanelButton }
import ./collection
import ./commands
import ./rules/oddity { Oddity }
import ./state

pub view Corner() {
  live is_paused = state.visit.is_paused

  <div class="corner panel">
    <PanelButton class="ghost" aria-label="Guidebook" on.press={commands.run(:guidebook)}>
      <Icon name={icons.book_open}/>
      <span class="wide-only">"Guidebook"</span>
      <span class="badge tally">"{collection.book.entries.size}/{Oddity.all.size}"</span>
    </PanelButton>
    <IconButton command={:pause} aria-pressed={@is_paused}><Icon name={icons.pause}/></IconButton>
    <IconButton command={:help}><Icon name={icons.circle_question_mark}/></IconButton>
  </div>
}
