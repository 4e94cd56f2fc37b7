import json
import random
import test_tabs { css, wait }
import ../player { alerts, drag, drop, open_game, solve_first_job, stars_in_all, supplies }
import ../rules/record { Record }
import ../rules/strokes { spot }
import ../saved_game { lost_save_message, open_with, save_key, store_text }

with test_tabs

test "a damaged save is explained and set aside, and the new game is kept" {
  set_time_limit(120s)
  tab = open_game()
  solve_first_job(tab)
  drop(tab)
  store_text(tab, "coffee", is_heard: false)
  tab.reload()
  expect tab.is_visible(lost_save_message) and tab.is_visible("Moon Shot")
  expect supplies(tab) == "Ink 0/130, Lines 0/8" and tab.count(css(".earned")) == 0
  drag(tab, [spot(3, 1), spot(12, 10)])
  tab.reload()
  expect supplies(tab) == "Ink 10/130, Lines 1/8" and not tab.is_visible(lost_save_message)
  expect tab.stored(:local, "{save_key}.unread") == "coffee"
}

// Three stars and a line of two drops in job 1, written out so that a change of format would show.
const good_save = `{"lines":{"rocket":[{"marker":"red","path":[{"column":2,"card":0},{"column":3,"card":1}]}]},"least_ink":{"rocket":48}}`

test "a player is told just if their save can't be read, however it was damaged" {
  set_time_limit(300s)
  var saves: List<Text> = [good_save, "", "null", "[]", "\{}"], rng = random.new(1)
  for (right, wrong) in [("red", "green"), (":3,", ":40,"), ("48", "-1"), ("48", "1")] {
    saves.push(good_save.replace(right, wrong))
  }

  for _ in 0..8 {
    cut = rng.below(good_save.size)
    saves.push(good_save[..cut])
    saves.push("{good_save[..cut]}7{good_save[cut + 1..]}")
  }

  tab = open_game()
  for save in saves {
    store_text(tab, save, is_heard: false)
    tab.reload()
    expected: List<Text> = if json.try_decode<Record>(save) is none {
      [lost_save_message]
    } else {
      []
    }

    expect alerts(tab) == expected
  }
}

test "a newcomer isn't told of a lost save, even if nothing can be saved" {
  tab = open_game()
  expect alerts(tab) == []
  tab.reload()
  expect alerts(tab) == []
  tab.set_storage_full(true)
  drag(tab, [spot(3, 1), spot(12, 10)])
  expect alerts(tab) == ["Your changes couldn't be saved on this device. Dismiss"]
}

test "a tab that slept through the damage says nothing, and its next save brings the game back" {
  set_time_limit(120s)
  first = open_with(good_save)
  store_text(first, "coffee", is_heard: false)
  second = open_game()
  expect alerts(first) == [] and stars_in_all(first) == 3
  expect alerts(second) == [lost_save_message]
  drag(first, [spot(3, 1), spot(12, 10)], cards: 52)
  expect alerts(second) == [] and stars_in_all(second) == 3
  expect supplies(second) == "Ink 2/130, Lines 1/8"
}

test "the message stays through a wait, a win and the next job" {
  set_time_limit(120s)
  tab = open_with("coffee")
  wait(24h)
  solve_first_job(tab)
  drop(tab)
  tab.click("Next job")
  expect alerts(tab) == [lost_save_message]
}

test "a dismissed message comes back only on a visit that still finds the damaged save" {
  set_time_limit(120s)
  tab = open_with("coffee")
  tab.press_in("Dismiss", "enter")
  expect alerts(tab) == []
  tab.set_storage_full(true)
  drag(tab, [spot(3, 1), spot(12, 10)])
  expect not tab.is_visible(lost_save_message)
  tab.reload()
  expect alerts(tab) == [lost_save_message]
}

test "the message covers none of the game" {
  set_time_limit(120s)
  tab = open_with("coffee")
  for (width, height) in [(1280, 800), (360, 800), (320, 568), (667, 375)] {
    tab.resize(width, height)
    notice = tab.bounding_box(css("p", text: lost_save_message))
    expect tab.bounding_boxes(css(".masthead, .room")).all(part => not part.overlaps(notice))
    expect notice.y + notice.height <= F64(height) and not tab.overflows_horizontally(css("html"))
  }
}
