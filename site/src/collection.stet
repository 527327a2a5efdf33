// The guidebook that's kept in this browser.
import storage
import widgets/dialog
import widgets/toasts
import ./rules/guidebook { Guidebook }
import ./rules/oddity { Oddity }
import ./state

live saved = storage.slot("guidebook", Guidebook(), on.outside_change: follow_other_tab())

pub live book = @saved.value

// If another tab starts fresh, so does this one, which would otherwise fill the new book at once.
fn follow_other_tab() {
  if @book.entries.is_empty() { state.start_fresh() }
}

pub fn collect(oddity: Oddity) {
  if @book.has(oddity) { return }
  @saved.change(book => book.collect(oddity))
  toasts.show("New in your guidebook: {oddity.title}", kind: :success)
  if @book.is_full() {
    toasts.show("That’s every oddity in town. You’re practically a local.")
  }
}

pub action ask_to_erase() {
  skip if running

  detail = "The oddities that you’ve collected will be forgotten."
  if await dialog.confirm(
    "Start a fresh guidebook?",
    detail: detail,
    accept: "Start fresh",
    is_destructive: true,
  ) {
    erase()
  }
}

pub fn erase() {
  @saved.set(Guidebook())
  state.start_fresh()
}
