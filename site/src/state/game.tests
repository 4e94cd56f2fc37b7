import test_tabs { css }
import ../player { drop, headline, open_game, open_job, point, rule, stars_in_all, supplies }
import ../rules/printer
import ../rules/strokes { blue, ink_of, red, spot }
import ../rules/verdict

with test_tabs

test "all seven jobs can be played through, for three stars each" {
  set_time_limit(300s)
  tab = open_game()
  for job in Job.all {
    tab.click("Hint")
    expect tab.texts(css(".ticket details p")) == [jobs.hint(job).replace("\n", " ")]
    lines = jobs.solution(job)
    rule(tab, lines, job.cards)

    // The clerk has no opinion of a deck that he hasn't sorted yet.
    expect headline(tab)[0] == "The clerk"
    drop(tab)
    ink = ink_of(lines)
    expect headline(tab) == ["Restored!", "0 ties, 0 cards out of place"]
    expect supplies(tab) == "Ink {ink}/{job.ink}, Lines {lines.size}/8"
    expect tab.texts(css(".targets > *"))
      == ["{job.tidy_ink} drops", "{job.thrifty_ink} drops", "Best {ink}"]
    expect tab.texts(css(".printout .line")) == printer.lines(job).map(line => "{line.trim()}")
    expect tab.count(css("[role=tab][aria-selected=true] .earned")) == 3
    expect stars_in_all(tab) == 3 * job.number()
    if job != :trophy { tab.click("Next job") }
  }

  expect not tab.is_visible("Next job")
  expect tab.is_visible("Every deck in the building is safe! You have 21 of 21 stars.")
}

test "the last job can be won with its hint open, and without scrolling" {
  set_time_limit(120s)
  tab = open_game()
  open_job(tab, 7)
  tab.click("Hint")
  button = tab.bounding_box("Drop the deck")
  expect tab.bounding_box(css("main")).y == 0.0 and button.y + button.height <= 800.0
  rule(tab, jobs.hinted(:trophy), 72)
  drop(tab)
  expect headline(tab)[0] == "Restored!" and supplies(tab) == "Ink 216/240, Lines 5/8"
}

test "five lines and 230 drops win the last job one star" {
  set_time_limit(120s)
  tab = open_game()
  open_job(tab, 7)
  lines = [
    red((10, 1), (14, 57)),
    red((1, 3), (40, 66)),
    blue((1, 1), (40, 38)),
    blue((1, 36), (40, 71)),
    blue((1, 50), (29, 72)),
  ]
  rule(tab, lines, 72)
  drop(tab)
  expect headline(tab)[0] == "Restored!" and supplies(tab) == "Ink 230/240, Lines 5/8"
  expect tab.count(css(".award .earned")) == 1
}

test "a drawing that would do on a clean deck fails under coffee" {
  tab = open_game()
  open_job(tab, 3)
  lines = [red((3, 1), (38, 36)), blue((38, 37), (19, 56))]
  expect verdict.doubts(deck.marked(deck.stained(56, []), lines)) == []
  rule(tab, lines, 56)
  drop(tab)
  expect tab.texts(css(".stamp")) == ["REJECTED"] and tab.count(css(".earned")) == 0
}

test "a line that isn't finished doesn't follow the player to another job" {
  tab = open_game()
  point(tab, spot(3, 1))
  tab.pointer_down()
  point(tab, spot(12, 10))
  tab.press_in(css("[role=tab]:first-child"), "right")
  tab.press("enter")
  tab.pointer_up()
  expect supplies(tab) == "Ink 0/140, Lines 0/8"
}
