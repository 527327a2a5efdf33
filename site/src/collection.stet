// The guidebook that's kept in this browser.
import storage
import widgets/dialog
import widgets/toasts
import ./rules/guidebook { Guidebook }
import ./rules/oddity { Oddity }
import ./state

live saved = storage.slot("guidebook", Guidebook(), on.outside_change: follow_book())

pub live book = @saved.value

// The guidebook that the visit has been filling.
var known = @book

// If any tab starts fresh, so does this one, which would otherwise fill the new book at once.
fn follow_book() {
  if not @book.continues(@known) { state.start_fresh() }
  @known = @book
}

// A tab that has been away may not have heard yet, so this comes before she can earn anything.
pub fn catch_up() {
  @saved.read_again()
  follow_book()
}

pub fn collect(oddity: Oddity) {
  if @book.has(oddity) { return }
  @saved.change(book => book.collect(oddity))
  follow_book()
  toasts.show("New in your guidebook: {oddity.title}", kind: :success)
  if @book.is_full() {
    toasts.show("That’s every oddity in town. You’re practically a local.")
  }
}

pub action ask_to_erase() {
  skip if running

  detail = "The oddities that you’ve collected will be forgotten."
  if await dialog.confirm(
    "Start a fresh guidebook?",
    detail: detail,
    accept: "Start fresh",
    is_destructive: true,
  ) {
    erase()
  }
}

pub fn erase() {
  @saved.change(book => book = book.fresh())
  follow_book()
}
