// The guidebook that's kept in this browser.
import storage
import widgets/toasts
import ./rules/guidebook { Guidebook }
import ./rules/oddity { Oddity }

live saved = storage.slot("guidebook", Guidebook())

pub live book = @saved.value

pub fn collect(oddity: Oddity) {
  if @book.has(oddity) { return }
  @saved.change(book => book.collect(oddity))
  toasts.show("New in your guidebook: {oddity.title}", kind: :success)
  if @book.is_full() {
    toasts.show("That’s every oddity in town. You’re practically a local.")
  }
}
