// Puts the save back as soon as it's damaged, before another tab can take it for a new game.
import json
import storage
import ../rules/record { Record }
import ./desk

// The latest save that this tab has read or made, unless it has been cleared since.
var sound_save: Text? = none

// What's stored now, if that can't be read.
var damage: Text? = none
var retries = 0

// The desk's slot can't be relied on for this, since it stops listening once a save has failed.
live other_tabs = storage.watch(desk.save_key, on.outside_change: inspect_save())

task follow_desk {
  restart on desk.progress, desk.is_save_unreadable

  inspect_save()
}

// Nothing tells a page when full storage has room again.
task keep_trying {
  run while @damage is not none and @sound_save is not none

  loop {
    await sleep(1s)
    inspect_save()
    @retries += 1
  }
}

fn inspect_save() {
  stored = Storage.get(:local, desk.save_key)
  if stored is some(text) and if_readable(text) is none {
    @damage = stored
  } else {
    @damage = none
    @sound_save = stored
  }
}

fn if_readable(text: Str) -> Text? { json.try_decode<Record>(text).map(_ => Text(text)) }
fn unchanged(text: Text) -> Text { text }

// This draws nothing. It's a view so that each try gets a new slot.
pub view Mender() {
  if @damage is some(damaged) and @sound_save is some(save) {
    <Repair key={(damaged, @retries)} save={save}/>
  }
}

// A slot sets the damaged text aside as it saves. But it only saves a value that differs from its
// own, so the desk's won't do. Nor would that one fail in silence.
view Repair(save: Text) {
  live slot =
    storage.slot(desk.save_key, "", from_text: if_readable, to_text: unchanged, shows_notice: false)

  // The desk's unsaved changes can only replace the text that they first failed to. That may be
  // the damage or the sound save, so they get a turn at each.
  task put_back {
    desk.retry_failed_save()
    @slot.read_again()
    if @slot.is_unreadable { @slot.set(save) }
    desk.retry_failed_save()
    inspect_save()
  }
}
