import test_tabs { BrowserTab, css, role, wait }
import ../player { drag, drop, open_game, open_job, supplies }
import ../rules/jobs { Job }
import ../rules/record { Record }
import ../rules/strokes { spot }
import ../saved_game { store_record }

with test_tabs

// How the stars in one part of the page are drawn: ★ is filled, and ☆ is an outline.
fn stars_in(tab: BrowserTab, part: Str) -> Text {
  var shapes = ""
  for place in 1..=tab.count(css("{part} svg")) {
    shapes.add(match tab.attribute(css("{part} svg:nth-child({place})"), "fill") {
      some("currentColor") => "★"
      some("none") => "☆"
      else => "?"
    })
  }

  shapes
}

fn tip_of(tab: BrowserTab, target: Str) -> List<Text> {
  tab.hover(target)
  wait(1s)
  tab.texts(role(:tooltip))
}

test "job 1's ink bar names both limits, and its tab's outlines fill as stars are earned" {
  set_time_limit(120s)
  tab = open_game()
  expect stars_in(tab, "[role=tab]:first-child") == "☆☆☆"
  for label in ["3 stars within 52 drops", "2 stars within 75 drops"] {
    expect tip_of(tab, role(:img, label)) == [label]
  }

  drag(tab, [spot(1, 1), spot(40, 30)])
  tab.click("Blue")
  drag(tab, [spot(40, 28), spot(11, 48)])
  drop(tab)
  expect supplies(tab) == "Ink 70/130, Lines 2/8"
  expect stars_in(tab, "[role=tab]:first-child") == "★★☆" and stars_in(tab, ".award") == "★★☆"

  // The tools are off now, but a mark still answers the pointer.
  expect tip_of(tab, css(".target.lost")) == ["3 stars within 52 drops"]
}

test "in every job, a star is filled just if it's earned, and each limit is marked where it lies" {
  set_time_limit(300s)
  earned = each(0..=3)
  var scores = Record()
  for job in Job.all {
    if earned > 0 {
      ink = [job.ink, job.tidy_ink, job.thrifty_ink][earned - 1]
      scores.note_win(job, record.scribble(job, ink))
    }
  }

  tab = open_game()
  store_record(tab, scores)
  for job in Job.all {
    open_job(tab, job.number())
    expect stars_in(tab, "[aria-selected=true]") == "★".repeat(earned) + "☆".repeat(3 - earned)
    bar = tab.bounding_box(css(".gauge"))
    for (place, count, ink) in [(1, 3, job.thrifty_ink), (2, 2, job.tidy_ink)] {
      mark = ".target:nth-of-type({place})"
      shapes = (if earned >= count { "★" } else { "☆" }).repeat(count)
      expect stars_in(tab, mark) == shapes
      expect stars_in(tab, ".targets > :nth-child({count - 1})") == shapes
      expect tab.name_of(css(mark)) == "{count} stars within {ink} drops"
      box = tab.bounding_box(css(mark))
      share = (box.x + box.width / 2.0 - bar.x) / bar.width
      expect (share - F64(ink) / F64(job.ink)).abs() < 0.01
    }
  }

  // No star is a letter that these checks would miss, and no mark is kept from a screen reader.
  expect not tab.screen().contains("★") and tab.count(css("[aria-hidden=true] .target")) == 0
}

test "the ink bar's marks keep apart, and the tabs' stars fit, on narrow screens too" {
  set_time_limit(120s)
  tab = open_game()
  for (width, height) in [(320, 568), (1024, 600), (1280, 800)] {
    tab.resize(width, height)
    marks = tab.bounding_boxes(css(".target"))
    expect marks[0].x + marks[0].width + 8.0 <= marks[1].x
    expect not tab.overflows_horizontally(css("[role=tablist]"))
  }
}
