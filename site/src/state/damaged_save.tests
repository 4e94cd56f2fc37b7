// A save that's damaged: who is told of it, and when an open tab mends it.
import json
import random
import test_tabs { BrowserTab, css, wait }
import ../player { alerts, drag, drop, headline, open_game, open_job, rule, solve_first_job }
import ../player { stars_in_all, supplies }
import ../rules/record { Record }
import ../rules/strokes { red, spot }
import ../saved_game { lost_save_message, open_with, save_key, set_aside, store_record, store_text }
import ../saved_game { stored_text }

with test_tabs

test "an edited save gets no more ink, and a damaged one gives a blank deck" {
  tab = open_game()
  greedy = record.forged(:rocket, List.filled(20, red((3, 1), (3, 72))))
  store_record(tab, greedy)
  expect supplies(tab) == "Ink 130/130, Lines 2/8"
  store_text(tab, "coffee", is_heard: false)
  tab.reload()
  expect supplies(tab) == "Ink 0/130, Lines 0/8"
}

test "a damaged save is explained and set aside, and the new game is kept" {
  set_time_limit(120s)
  tab = open_game()
  solve_first_job(tab)
  drop(tab)
  store_text(tab, "coffee", is_heard: false)
  tab.reload()
  expect tab.is_visible(lost_save_message) and tab.is_visible("Moon Shot")
  expect supplies(tab) == "Ink 0/130, Lines 0/8" and tab.count(css(".earned")) == 0
  drag(tab, [spot(3, 1), spot(12, 10)])
  tab.reload()
  expect supplies(tab) == "Ink 10/130, Lines 1/8" and not tab.is_visible(lost_save_message)
  expect tab.stored(:local, "{save_key}.unread") == "coffee"
}

// Three stars and a line of two drops in job 1, written out so that a change of format would show.
const good_save = `{"lines":{"rocket":[{"marker":"red","path":[{"column":2,"card":0},{"column":3,"card":1}]}]},"least_ink":{"rocket":48}}`

test "a player is told just if their save can't be read, however it was damaged" {
  set_time_limit(300s)
  var saves: List<Text> = [good_save, "", "null", "[]", "\{}"], rng = random.new(1)
  for (right, wrong) in [("red", "green"), (":3,", ":40,"), ("48", "-1"), ("48", "1")] {
    saves.push(good_save.replace(right, wrong))
  }

  for _ in 0..8 {
    cut = rng.below(good_save.size)
    saves.push(good_save[..cut])
    saves.push("{good_save[..cut]}7{good_save[cut + 1..]}")
  }

  tab = open_game()
  for save in saves {
    store_text(tab, save, is_heard: false)
    tab.reload()
    expected: List<Text> = if json.try_decode<Record>(save) is none {
      [lost_save_message]
    } else {
      []
    }

    expect alerts(tab) == expected
  }
}

test "a newcomer isn't told of a lost save, even if nothing can be saved" {
  tab = open_game()
  expect alerts(tab) == []
  tab.reload()
  expect alerts(tab) == []
  tab.set_storage_full(true)
  drag(tab, [spot(3, 1), spot(12, 10)])
  expect alerts(tab) == ["Your changes couldn't be saved on this device. Dismiss"]
}

test "a tab that slept through the damage says nothing, and its next save brings the game back" {
  set_time_limit(120s)
  first = open_with(good_save)
  store_text(first, "coffee", is_heard: false)
  second = open_game()
  expect alerts(first) == [] and stars_in_all(first) == 3
  expect alerts(second) == [lost_save_message]
  drag(first, [spot(3, 1), spot(12, 10)], cards: 52)
  expect alerts(second) == [] and stars_in_all(second) == 3
  expect supplies(second) == "Ink 2/130, Lines 1/8"
}

test "the lost-save message stays through a wait, a win and the next job" {
  set_time_limit(120s)
  tab = open_with("coffee")
  wait(24h)
  solve_first_job(tab)
  drop(tab)
  tab.click("Next job")
  expect alerts(tab) == [lost_save_message]
}

test "a dismissed lost-save message comes back only on a visit that still finds the damaged save" {
  set_time_limit(120s)
  tab = open_with("coffee")
  tab.press_in("Dismiss", "enter")
  expect alerts(tab) == []
  tab.set_storage_full(true)
  drag(tab, [spot(3, 1), spot(12, 10)])
  expect not tab.is_visible(lost_save_message)
  tab.reload()
  expect alerts(tab) == [lost_save_message]
}

test "the lost-save message covers none of the game" {
  set_time_limit(120s)
  tab = open_with("coffee")
  for (width, height) in [(1280, 800), (360, 800), (320, 568), (667, 375)] {
    tab.resize(width, height)
    notice = tab.bounding_box(css("p", text: lost_save_message))
    expect tab.bounding_boxes(css(".masthead, .room")).all(part => not part.overlaps(notice))
    expect notice.y + notice.height <= F64(height) and not tab.overflows_horizontally(css("html"))
  }
}

test "an open tab mends a damaged save at once, so a second tab can't wipe its game" {
  set_time_limit(120s)
  first = open_game()
  solve_first_job(first)
  drop(first)
  store_text(first, "coffee")
  second = open_game()
  for tab in [first, second] { expect alerts(tab) == [] and stars_in_all(tab) == 3 }
  expect second.stored(:local, "{save_key}.unread") == "coffee"
  open_job(second, 2)
  rule(second, [red((5, 5), (14, 14))], 52)
  for tab in [first, second] { tab.reload() }
  for tab in [first, second] {
    open_job(tab, 2)
    expect supplies(tab) == "Ink 10/140, Lines 1/8"
    open_job(tab, 1)
    expect supplies(tab) == "Ink 48/130, Lines 2/8" and tab.is_visible("Best 48")
    tab.click("Clear")
    expect supplies(tab) == "Ink 0/130, Lines 0/8"
    tab.click("Back to best")
    expect supplies(tab) == "Ink 48/130, Lines 2/8"
  }
}

test "tabs that hold no game mend nothing" {
  set_time_limit(120s)
  blank = test_tabs.open_blank_tab()
  store_text(blank, "coffee")
  (first, second) = (open_game(), open_game())
  expect alerts(first) == [lost_save_message] and alerts(second) == [lost_save_message]
  expect stored_text(first) == "coffee" and first.stored(:local, "{save_key}.unread") is none
  rule(first, [red((5, 5), (14, 14))], 48)
  first.reload()
  expect supplies(first) == "Ink 10/130, Lines 1/8" and alerts(first) == []
  expect first.stored(:local, "{save_key}.unread") == "coffee"
}

fn any_damage(save: Str, edit rng: random.Rng) -> Text {
  match rng.below(4) {
    0 => save[..1 + rng.below(save.size - 1)]
    1 => save.replace(`"card":`, `"card":99`)
    2 => "[{save}]"
    else => "coffee {rng.below(3)}"
  }
}

type Step = draw | reload | damage | damage_when_full | edit_by_hand | clear

test "whatever two tabs do, damage is undone just when one of them holds a game and has room" {
  set_time_limit(300s)
  var rng = random.new(each(1, 2, 3))
  tabs = [open_game(), open_game()]
  solve_first_job(tabs[0])
  drop(tabs[0])
  tabs[0].click("Keep drawing")
  won = stored_text(tabs[0]) else panic("the win wasn't saved")

  // The latest save that could be read, what's stored now, and which tabs have seen the former.
  var sound = copy won, stored: Text? = won, holds = [true, true]
  for _ in 0..30 {
    which = rng.below(2)
    tab = tabs[which]
    step = if rng.below(4) == 0 { Step.damage } else { Step.all[rng.below(Step.all.size)] }
    match step {
      :draw => {
        tab.press_in(css("#deck"), "c")
        for press in ["enter", "down", "enter"] { tab.press(press) }
        sound = stored_text(tab) else panic("the line wasn't saved")
        (stored, holds) = (sound, [true, true])
      }
      :reload => {
        tab.reload()
        holds[which] = stored == sound
      }
      :damage | :damage_when_full => {
        damaged = any_damage(sound, edit rng)
        if stored == damaged { continue }
        said = tabs.map(it => alerts(it))
        for it in tabs { it.set_storage_full(step == :damage_when_full) }
        store_text(tab, damaged)
        for it in tabs { it.set_storage_full(false) }
        is_mended = step == :damage and holds.has(true)
        if is_mended {
          expect set_aside(tab).has(damaged)
          (stored, holds) = (sound, [true, true])
        } else {
          stored = damaged
        }

        for i, it in tabs {
          if holds[i] { expect alerts(it).all(alert => said[i].has(alert)) }
        }
      }
      :edit_by_hand => {
        sound = won.replace(`"rocket":48`, "\"rocket\": {40 + rng.below(60)}")
        store_text(tab, sound)
        (stored, holds) = (sound, [true, true])
      }
      :clear => {
        store_text(tab, none)
        (stored, holds) = (none, [false, false])
      }
    }

    expect stored_text(tab) == stored
    if holds == [true, true] { expect stars_in_all(tabs[0]) == stars_in_all(tabs[1]) }
  }
}

fn open_won() -> BrowserTab {
  tab = open_game()
  solve_first_job(tab)
  drop(tab)
  tab
}

test "a tab mends the save from the background, each time, and keeps its verdict and its Undo" {
  set_time_limit(120s)
  tab = open_won()
  won = stored_text(tab)
  tab.hide()
  for damaged in ["coffee", "coffee", "", "null"] {
    store_text(tab, damaged)
    expect stored_text(tab) == won
  }

  tab.show()
  expect headline(tab)[0] == "Restored!" and alerts(tab) == []
  for button in ["Keep drawing", "Undo"] { tab.click(button) }
  expect supplies(tab) == "Ink 36/130, Lines 1/8"
}

test "a tab that missed the damage mends it on finding out, even by a move that changes nothing" {
  set_time_limit(120s)
  tab = open_won()
  won = stored_text(tab)
  tab.click("Keep drawing")
  store_text(tab, "coffee", is_heard: false)
  drop(tab)
  expect stored_text(tab) == won and set_aside(tab) == ["coffee"]
}

test "a tab with changes that it couldn't save mends the save too, and loses none of them" {
  set_time_limit(120s)
  tab = open_won()
  tab.click("Keep drawing")
  tab.set_storage_full(true)
  rule(tab, [red((5, 5), (14, 14))], 48)
  tab.click("Dismiss")
  tab.set_storage_full(false)
  store_text(tab, "coffee")
  expect alerts(tab) == [] and set_aside(tab) == ["coffee"]
  tab.reload()
  open_job(tab, 1)
  expect stars_in_all(tab) == 3 and supplies(tab) == "Ink 58/130, Lines 3/8"
}

test "a tab with no room to mend the save says nothing, and mends it once there's room" {
  set_time_limit(120s)
  tab = open_won()
  tab.click("Keep drawing")
  tab.set_storage_full(true)
  store_text(tab, "coffee")
  wait(3s)
  expect alerts(tab) == [] and stored_text(tab) == "coffee"
  lines_before = each(2, 3)
  if lines_before == 3 { rule(tab, [red((5, 5), (14, 14))], 48) }
  tab.set_storage_full(false)
  if each(false, true) {
    wait(2s)
    expect stars_in_all(open_game()) == 3
  }

  rule(tab, [red((5, 5), (14, 14))], 48)
  tab.reload()
  open_job(tab, 1)
  expect stars_in_all(tab) == 3 and supplies(tab).ends_with("Lines {lines_before + 1}/8")
  expect set_aside(tab) == ["coffee"]
}

test "a tab's own mending leaves its message about an earlier loss" {
  set_time_limit(120s)
  tab = open_with("coffee")
  rule(tab, [red((5, 5), (14, 14))], 48)
  drawn = stored_text(tab)
  store_text(tab, "tea")
  expect stored_text(tab) == drawn and alerts(tab) == [lost_save_message]
}

test "a tab that couldn't save a change doesn't mend another tab's newer game with its own" {
  set_time_limit(120s)
  (stuck, other) = (open_game(), open_game())
  stuck.set_storage_full(true)
  rule(stuck, [red((5, 5), (14, 14))], 48)
  stuck.click("Dismiss")
  stuck.set_storage_full(false)
  solve_first_job(other)
  drop(other)
  won = stored_text(other)
  other.close()
  store_text(stuck, "coffee")
  expect stored_text(stuck) == won and alerts(stuck) == []
}
