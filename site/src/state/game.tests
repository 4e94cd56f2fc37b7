import test_tabs { css }
import ../player { drag, drop, headline, open_game, open_job, point, supplies }
import ../rules/printer
import ../rules/strokes { Stroke, at }
import ../rules/verdict

with test_tabs

test "all seven jobs can be played through, for three stars each" {
  set_time_limit(300s)
  tab = open_game()
  for job in Job.all {
    tab.click("Hint")
    expect tab.texts(css(".ticket details p")) == [jobs.hint(job).replace("\n", " ")]
    lines = jobs.solution(job)
    player.rule(tab, lines, job.cards)

    // The clerk has no opinion of a deck that he hasn't sorted yet.
    expect headline(tab)[0] == "The clerk"
    drop(tab)
    ink = lines.sum(line => line.path.size)
    expect headline(tab) == ["Restored!", "0 ties, 0 cards out of place"]
    expect supplies(tab) == "Ink {ink}/{job.ink}, Lines {lines.size}/8"
    expect tab.texts(css(".targets > *"))
      == ["{job.tidy_ink} drops", "{job.thrifty_ink} drops", "Best {ink}"]
    expect tab.texts(css(".printout .line")) == printer.lines(job).map(line => "{line.trim()}")
    expect tab.count(css("[role=tab][aria-selected=true] .earned")) == 3
    expect tab.count(css("[role=tab] .earned")) == 3 * job.number()
    if job != :trophy { tab.click("Next job") }
  }

  expect not tab.is_visible("Next job")
  expect tab.is_visible("Every deck in the building is safe! You have 21 of 21 stars.")
}

test "the last job can be won with its hint open, and without scrolling" {
  set_time_limit(120s)
  tab = open_game()
  open_job(tab, 7)
  tab.click("Hint")
  button = tab.bounding_box("Drop the deck")
  expect tab.bounding_box(css("main")).y == 0.0 and button.y + button.height <= 800.0
  player.rule(tab, jobs.hinted(:trophy), 72)
  drop(tab)
  expect headline(tab)[0] == "Restored!" and supplies(tab) == "Ink 216/240, Lines 5/8"
}

test "five lines and 230 drops win the last job one star" {
  set_time_limit(120s)
  tab = open_game()
  open_job(tab, 7)
  lines = [
    Stroke.ruled(:red, at(9, 0), at(13, 56)),
    Stroke.ruled(:red, at(0, 2), at(39, 65)),
    Stroke.ruled(:blue, at(0, 0), at(39, 37)),
    Stroke.ruled(:blue, at(0, 35), at(39, 70)),
    Stroke.ruled(:blue, at(0, 49), at(28, 71)),
  ]
  player.rule(tab, lines, 72)
  drop(tab)
  expect headline(tab)[0] == "Restored!" and supplies(tab) == "Ink 230/240, Lines 5/8"
  expect tab.count(css(".award .earned")) == 1
}

test "a drawing that would do on a clean deck fails under coffee" {
  tab = open_game()
  open_job(tab, 3)
  lines = [Stroke.ruled(:red, at(2, 0), at(37, 35)), Stroke.ruled(:blue, at(37, 36), at(18, 55))]
  expect verdict.doubts(deck.marked(deck.stained(56, []), lines)) == []
  player.rule(tab, lines, 56)
  drop(tab)
  expect tab.texts(css(".stamp")) == ["REJECTED"] and tab.count(css(".earned")) == 0
}

test "a line that isn't finished doesn't follow the player to another job" {
  tab = open_game()
  point(tab, at(2, 0))
  tab.pointer_down()
  point(tab, at(11, 9))
  tab.press_in(css("[role=tab]:first-child"), "right")
  tab.press("enter")
  tab.pointer_up()
  expect supplies(tab) == "Ink 0/140, Lines 0/8"
}
