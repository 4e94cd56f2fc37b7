// The game that's saved in the browser, which all tabs share. Nothing else touches the storage.
//
// A damaged save sets off one of two things. A tab that holds no game tells the player that theirs
// is lost. A tab that holds one puts it back, before another tab can start a new game in its place.
import json
import storage
import ../rules/drawing { Drawing }
import ../rules/jobs { Job }
import ../rules/record { Record }

const storage_key = "stripe-the-deck"

// Another tab's save may bring back the game that this one couldn't read.
live slot = storage.slot(storage_key, Record(), on.outside_change: dismiss_loss())
pub live record = @slot.value

// Takes in any save that this tab hasn't heard of.
pub fn catch_up() { @slot.read_again() }

// Returns false, and saves nothing, if `seen` is no longer the job's drawing.
pub fn keep(job: Job, seen: Drawing, drawn: Drawing) -> Bool {
  @slot.change(it => it.keep(job, seen, drawn))
}

pub fn note_win(job: Job, winner: Drawing) { @slot.change(it => it.note_win(job, winner)) }

// Telling of a lost game.

pub var shows_loss = false

// A slot keeps the game that it has found, whatever becomes of the save.
task report_loss {
  run while @slot.is_unreadable and @slot.found is none

  @shows_loss = true
}

pub fn dismiss_loss() { @shows_loss = false }

// Mending the save.

// The latest save that this tab has read or made, unless it has been cleared since.
var sound_text: Text? = none

// What's stored now, if that can't be read.
var damaged_text: Text? = none

// This only serves as a key for the view Repair, which starts afresh each time that it changes.
var repair_key = 0

// The slot can't be relied on to hear of damage, since it stops listening once a save has failed.
live other_tabs = storage.watch(storage_key, on.outside_change: inspect_storage())

// The watch doesn't hear this tab's own saves, or damage that the slot finds later.
task follow_slot {
  restart on @record, @slot.is_unreadable

  inspect_storage()
}

// Nothing tells a page when full storage has room again.
task keep_repairing {
  run while @damaged_text is not none and @sound_text is not none

  loop {
    await sleep(1s)
    inspect_storage()
    @repair_key += 1
  }
}

fn inspect_storage() {
  stored = Storage.get(:local, storage_key)
  if stored is some(text) and if_readable(text) is none {
    @damaged_text = stored
  } else {
    @damaged_text = none
    @sound_text = stored
  }
}

fn if_readable(text: Str) -> Text? { json.try_decode<Record>(text).map(_ => Text(text)) }
fn unchanged(text: Text) -> Text { text }

// This draws nothing. Each try needs a new slot, and only a view can make one and throw it away.
pub view Mender() {
  if @damaged_text is some(damaged) and @sound_text is some(sound) {
    <Repair key={(damaged, @repair_key)} sound={sound}/>
  }
}

// A slot sets the damaged text aside as it saves. But it only saves a value that differs from its
// own, so the game's slot won't do. Nor would that one fail in silence.
view Repair(sound: Text) {
  live raw_slot =
    storage.slot(storage_key, "", from_text: if_readable, to_text: unchanged, shows_notice: false)

  // Unsaved changes can only replace the text that they first failed to. That may be the damaged
  // text or the sound one, so they get a turn at each.
  task put_back {
    retry_unsaved_changes()
    @raw_slot.read_again()
    if @raw_slot.is_unreadable { @raw_slot.set(sound) }
    retry_unsaved_changes()
    inspect_storage()
  }
}

// A slot holds on to the changes that it couldn't save, and tries them again with its next change.
// It has no other way to be asked, so this makes a change that does nothing.
fn retry_unsaved_changes() {
  if @slot.has_failed {
    @slot.change(_ => {})
  }
}
