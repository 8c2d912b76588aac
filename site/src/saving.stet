// Keeps the journal in the browser's storage, and sees that no damage there stops a save.
import storage
import widgets/toasts
import ./dig { Dig }
import ./journal { Journal }
import ./salvage { read_journal, write_journal }

const journal_key = "journal"

// A damaged text is kept here, once it's been saved over.
const unread_key = "{journal_key}.unread"

// The slot copies the old text to here, before it saves over fields that it doesn't know.
const replaced_key = "{journal_key}.replaced"

// `on.outside_change` runs once `journal` has taken in what another tab saved.
pub helper saved_journal(on.outside_change) {
  live slot = storage.slot(
    journal_key,
    Journal {},
    from_text: read_journal,
    to_text: write_journal,
    on.outside_change: on.outside_change(),
  )

  pub live journal = @slot.value

  // A tab can miss another's save, as it does while it's frozen.
  pub fn read_again() { @slot.read_again() }

  pub fn record(dig: Dig) { save(recording: dig) }

  // Any save takes the notice down, since that ends this task.
  task report_damage {
    run while @journal.damaged_text is not none

    notice = "Some of your saved progress couldn't be read."
    _ = await toasts.show_with_button(notice, "OK", kind: :warning, duration: 0s)

    // The player has dismissed it, so what was rescued is saved, and it won't come back.
    read_again()
    save()
  }

  // A damaged text is replaced by what was rescued, and then kept aside if that has left room.
  fn save(recording: read Dig? = none) {
    mend_half_characters()
    damaged = @slot.change(journal => {
      if recording is some(dig) { journal.record(dig) }
      journal.damaged_text.take()
    })

    if @slot.has_failed { retry_without_replaced_copy() }
    if damaged is some(text) { _ = Storage.set(:local, unread_key, text) }
  }

  // The slot's copy of the old text may have taken the room that the save needs.
  fn retry_without_replaced_copy() {
    if Storage.get(:local, replaced_key) != Storage.get(:local, journal_key) { return }
    _ = Storage.set(:local, replaced_key, none)

    // The slot saves again so that it takes down its own notice of the failure.
    if Storage.set(:local, journal_key, write_journal(@journal)) { @slot.set(@journal) }
  }
}

// Half of a surrogate pair is read as U+FFFD. The slot saves only over the very text that it read,
// which it would never find, so that text is put there.
fn mend_half_characters() {
  text = Storage.get(:local, journal_key) else return
  if text.contains("\u{fffd}") { _ = Storage.set(:local, journal_key, text) }
}
