// The logbook in the browser's storage, which tabs share, and what becomes of one that's damaged.
import storage
import widgets/toasts
import ./rules/logbook { Logbook, Voyage }
import ./session

const save_key = "sliding-clouds"

live slot = storage.slot(save_key, Logbook {}, on.outside_change: take_up_outside_change())

// Play that isn't saved, since it would erase a damaged save that there's no room to keep.
var held_back: Logbook? = none

// The logbook on show. Only play is ever held back, so the choice of voyage is always the slot's.
pub live book: Logbook = if @held_back is some(play) {
  Logbook { ..play, voyage: @slot.value.voyage }
} else {
  @slot.value
}

// A save is damaged in one of two ways: it can't be read, or its game has a move that's refused.
pub live is_unreadable: Bool = @slot.is_unreadable
pub live is_cut_short: Bool = @book.is_cut_short(session.game)

// Whether the page has ever had a save that it could read, or none at all. If so, it goes on with
// its game when the save is damaged. Otherwise it has made a fresh start.
pub var was_readable = false

task note_readable {
  run while not @is_unreadable

  @was_readable = true
}

fn take_up_outside_change() {
  @held_back = none
  session.leave_game()
}

// This doesn't go through `change`, since it erases no moves and suits whichever save is newest. So
// it's never held back or dropped.
pub fn set_voyage(voyage: Voyage) { @slot.change(it => it.voyage = voyage) }

// Changes the play in the logbook on show. Returns false if the change was dropped.
pub fn change(make_change: pure fn(edit Logbook)) -> Bool {
  last_heard = copy @slot.value
  var next = copy @book
  make_change(edit next)

  // Saving would erase the moves that couldn't be replayed, so they have to be kept first.
  if (@is_cut_short or @held_back is not none) and not keep_old_text() {
    hold_back(next)
    return true
  }

  @held_back = none
  replace_if_current(last_heard, next)
}

// A tab hears of another's save a moment late. A change that was meant for an older save is
// dropped, and the newer one is shown in its place.
fn replace_if_current(last_heard: Logbook, next: Logbook) -> Bool {
  @slot.change(it => {
    is_current = it == last_heard
    if is_current { it = copy next }
    is_current
  })
}

fn hold_back(take play: Logbook) {
  if @held_back is none {
    toasts.show("Your changes couldn't be saved on this device.", kind: :warning)
  }

  @held_back = play
}

// Keeps the save's text as the slot keeps one that it can't read, beside any that were kept before.
// Returns false if there's no room.
fn keep_old_text() -> Bool {
  text = Storage.get(:local, save_key) else return true
  var key = "{save_key}.unread", count = 1
  while Storage.get(:local, key) is some(kept) {
    if kept == text { return true }
    count += 1
    key = "{save_key}.unread.{count}"
  }

  Storage.set(:local, key, text)
}
