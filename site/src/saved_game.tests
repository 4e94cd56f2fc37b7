// What the page tests share about the save: ways to read it, and to write it as another tab would.
import json
import test_tabs { BrowserTab }
import ./player { open_game }
import ./rules/drawing { drawing_of }
import ./rules/jobs { Job }
import ./rules/record { Record }
import ./rules/strokes { Stroke }

// This is spelled out apart from the page's own, so that a change of key would show.
pub const save_key = "stripe-the-deck"

pub const lost_save_message = "Your saved game couldn't be read, so this is a new one."

pub fn stored_text(tab: BrowserTab) -> Text? { tab.stored(:local, save_key) }

pub fn stored_record(tab: BrowserTab) -> Record {
  json.decode<Record>(stored_text(tab) else return Record())
}

pub fn stored_lines(tab: BrowserTab, job: Job) -> List<Stroke> {
  stored_record(tab).drawing(job).strokes
}

// Each damaged text that the page has set aside.
pub fn set_aside(tab: BrowserTab) -> List<Text> {
  keys = tab.stored_keys(:local).filter(other => other.starts_with("{save_key}.unread"))
  keys.filter_map(other => tab.stored(:local, other))
}

// A tab that's asleep doesn't hear of what's stored.
pub fn store_text(tab: BrowserTab, text: Str?, is_heard: Bool = true) {
  tab.store(:local, save_key, text, is_heard: is_heard)
}

pub fn store_record(tab: BrowserTab, saved: Record, is_heard: Bool = true) {
  store_text(tab, json.encode(saved), is_heard: is_heard)
}

pub fn open_with(save: Str) -> BrowserTab {
  tab = open_game()
  store_text(tab, save)
  tab.reload()
  tab
}

// Another tab adds a line.
pub fn draw_elsewhere(tab: BrowserTab, job: Job, line: Stroke, is_heard: Bool = true) {
  var newest = stored_record(tab)
  seen = newest.drawing(job)
  _ = newest.keep(job, seen, drawing_of(job.supplies(), seen.strokes + [line]))
  store_record(tab, newest, is_heard: is_heard)
}

// Another tab records a win with these lines.
pub fn win_elsewhere(tab: BrowserTab, job: Job, lines: [Stroke], is_heard: Bool = true) {
  var newest = stored_record(tab)
  newest.note_win(job, drawing_of(job.supplies(), lines))
  store_record(tab, newest, is_heard: is_heard)
}

// A line as it has always been saved, written out so that a change of format would show.
pub fn as_saved(line: Stroke) -> Text {
  cells = line.path.map(cell => "\{\"column\":{cell.column},\"card\":{cell.card}}")
  "\{\"marker\":\"{line.marker.name}\",\"path\":[{cells.join(",")}]}"
}
