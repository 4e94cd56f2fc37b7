import random
import test_tabs { BrowserTab, css }
import ../player { drag, drop, headline, nothing_picked, open_game, open_job, open_to_adjust }
import ../player { picked, point, read_row, rule, stars_in_all, supplies }
import ../rules/printer
import ../rules/strokes { Stroke, blue, ink_of, red, spot }
import ../rules/verdict
import ../saved_game { stored_lines, stored_record }

with test_tabs

test "all seven jobs can be played through, for three stars each" {
  set_time_limit(300s)
  tab = open_game()
  for job in Job.all {
    tab.click("Hint")
    expect tab.texts(css(".ticket details p")) == [jobs.hint(job).replace("\n", " ")]
    lines = jobs.solution(job)
    rule(tab, lines, job.cards)

    // The clerk has no opinion of a deck that he hasn't sorted yet.
    expect headline(tab)[0] == "The clerk"
    drop(tab)
    ink = ink_of(lines)
    expect headline(tab) == ["Restored!", "0 ties, 0 cards out of place"]
    expect supplies(tab) == "Ink {ink}/{job.ink}, Lines {lines.size}/8"
    expect tab.texts(css(".targets > *"))
      == ["{job.tidy_ink} drops", "{job.thrifty_ink} drops", "Best {ink}"]
    expect tab.texts(css(".printout .line")) == printer.lines(job).map(line => "{line.trim()}")
    expect tab.count(css("[role=tab][aria-selected=true] .earned")) == 3
    expect stars_in_all(tab) == 3 * job.number()
    if job != :trophy { tab.click("Next job") }
  }

  expect not tab.is_visible("Next job")
  expect tab.is_visible("Every deck in the building is safe! You have 21 of 21 stars.")
}

test "the last job can be won with its hint open, and without scrolling" {
  set_time_limit(120s)
  tab = open_game()
  open_job(tab, 7)
  tab.click("Hint")
  button = tab.bounding_box("Drop the deck")
  expect tab.bounding_box(css("main")).y == 0.0 and button.y + button.height <= 800.0
  rule(tab, jobs.hinted(:trophy), 72)
  drop(tab)
  expect headline(tab)[0] == "Restored!" and supplies(tab) == "Ink 216/240, Lines 5/8"
}

test "five lines and 230 drops win the last job one star" {
  set_time_limit(120s)
  tab = open_game()
  open_job(tab, 7)
  lines = [
    red((10, 1), (14, 57)),
    red((1, 3), (40, 66)),
    blue((1, 1), (40, 38)),
    blue((1, 36), (40, 71)),
    blue((1, 50), (29, 72)),
  ]
  rule(tab, lines, 72)
  drop(tab)
  expect headline(tab)[0] == "Restored!" and supplies(tab) == "Ink 230/240, Lines 5/8"
  expect tab.count(css(".award .earned")) == 1
}

test "a drawing that would do on a clean deck fails under coffee" {
  tab = open_game()
  open_job(tab, 3)
  lines = [red((3, 1), (38, 36)), blue((38, 37), (19, 56))]
  expect verdict.doubts(deck.marked(deck.stained(56, []), lines)) == []
  rule(tab, lines, 56)
  drop(tab)
  expect tab.texts(css(".stamp")) == ["REJECTED"] and tab.count(css(".earned")) == 0
}

fn open_second_job(lines: [Stroke]) -> BrowserTab {
  tab = open_game()
  open_job(tab, 2)
  rule(tab, lines, 52)
  tab.hover("Hint")
  tab
}

// Columns 23 to 30 of a card. The rim of a bubble can touch a spot's very middle.
fn near_splash(tab: BrowserTab, card: Int, cards: Int = 52) -> Text {
  read_row(tab, card, 30, cards: cards, rise: 2.0)[22..]
}

test "job 2 has a splash, which its hint tells of, and job 1 has none" {
  set_time_limit(120s)
  tab = open_second_job([])
  expect [7, 8, 9, 11, 13, 14, 15].map(card => near_splash(tab, card))
    == ["........", "...~....", "..~~~...", "..~~~...", "..~~~...", "...~....", "........"]
  tab.click("Hint")
  expect tab.texts(css(".ticket details p")) == [
    "Start from the top right. The clerk can follow a line past a small splash. "
      + "Overlap the two colors at the turn.",
  ]
  open_job(tab, 1)
  expect near_splash(tab, 11, cards: 48) == "........"
  rule(tab, [red((3, 1), (38, 36)), blue((38, 37), (27, 48))], 48)
  drop(tab)
  expect headline(tab)[0] == "Restored!" and supplies(tab) == "Ink 48/130, Lines 2/8"
}

test "the clerk follows the hinted line past the splash" {
  set_time_limit(120s)
  tab = open_second_job([red((40, 1), (1, 38)), blue((4, 35), (23, 52))])
  expect near_splash(tab, 13) == "..~~~rr."
  drop(tab)
  expect headline(tab)[0] == "Restored!" and supplies(tab) == "Ink 60/140, Lines 2/8"
  expect tab.count(css(".award .earned")) == 2
  tab.type("Place in the stack", "13")
  expect tab.texts(css(".loupe b")) == ["Card 12", "Card 13", "Card 14"]
  expect tab.texts(css(".loupe .score")) == ["1 difference", "3 differences"]

  // The splash hides three spots on each of cards 12 and 13, and one on card 14.
  expect tab.count(css(".loupe rect[fill='#6b4020']")) == 7 and tab.count(css(".loupe .froth")) == 7
}

test "a line that starts a card lower ties at the splash, until it's nudged up" {
  set_time_limit(120s)
  tab = open_second_job([red((40, 2), (1, 38)), blue((4, 35), (23, 52))])
  drop(tab)
  expect headline(tab)[0] == "Failed on a tie"
  expect tab.texts(css(".loupe b")).sorted() == ["Card 1", "Card 13", "Card 2"]
  expect tab.texts(css(".loupe .score")) == ["3 differences", "3 differences"]
  tab.click("Keep drawing")
  expect headline(tab)[0] == "1 doubt"
  for button in ["Adjust", "Next line", "Start", "Nudge up"] { tab.click(button) }
  expect headline(tab)[0] == "No doubts"
  drop(tab)
  expect headline(tab)[0] == "Restored!"
}

test "job 2 can be won for three stars in spite of the splash" {
  set_time_limit(120s)
  tab = open_second_job([blue((3, 40), (40, 3)), red((14, 52), (3, 41))])
  drop(tab)
  expect headline(tab)[0] == "Restored!" and supplies(tab) == "Ink 50/140, Lines 2/8"
  expect tab.count(css(".award .earned")) == 3
}

test "ink under the splash costs its drops, and the eraser takes it but leaves the splash" {
  set_time_limit(120s)
  tab = open_second_job([red((26, 9), (26, 13))])
  expect supplies(tab) == "Ink 5/140, Lines 1/8"
  for card in 9..=13 { expect near_splash(tab, card) == ".r~~~r.." }
  for card in [8, 14] { expect near_splash(tab, card) == "...~...." }
  tab.click("Eraser")
  drag(tab, [spot(26, 11)], cards: 52)
  tab.hover("Hint")
  expect supplies(tab) == "Ink 0/140, Lines 0/8"
  for card in 9..=13 { expect near_splash(tab, card) == "..~~~..." }
}

test "a line that isn't finished doesn't follow the player to another job" {
  tab = open_game()
  point(tab, spot(3, 1))
  tab.pointer_down()
  point(tab, spot(12, 10))
  tab.press_in(css("[role=tab]:first-child"), "right")
  tab.press("enter")
  tab.pointer_up()
  expect supplies(tab) == "Ink 0/140, Lines 0/8"
}

type Play = next_line | nudge | recolor | drag_end | undo | back_to_best | drop | other_tab

test "as two tabs adjust and drop at random, only picked lines change, and the best always wins" {
  set_time_limit(600s)
  lines = [red((1, 1), (40, 30)), blue((40, 28), (11, 48))]
  tabs = [open_to_adjust(lines), open_game()]
  tabs[1].click("Adjust")
  var rng = random.new(1), here = 0, best: List<Stroke>? = none, wins = 0
  for _ in 0..90 {
    tab = tabs[here]
    if picked(tab) == nothing_picked { tab.click("Next line") }
    index = if picked(tab).starts_with("Line 1") { 0 } else { 1 }
    before = stored_lines(tab, :rocket)
    play = if best is none { Play.drop } else { Play.all[rng.below(Play.all.size)] }
    match play {
      :next_line => tab.click("Next line")
      :nudge => {
        tab.click(["Start", "End", "Whole line"][rng.below(3)])
        tab.press_in(css("#deck"), ["left", "right", "up", "down"][rng.below(4)])
      }
      :recolor => tab.press(["r", "b"][rng.below(2)])
      :drag_end => {
        end = before[index].end()
        drag(tab, [end, Cell { ..end, column: min(39, end.column + 1) }])
      }
      :undo => tab.press("ctrl+z")
      :back_to_best => if tab.is_enabled("Back to best") { tab.click("Back to best") }
      :drop => {
        drop(tab)
        if headline(tab)[0] == "Restored!" and ink_of(before) <= ink_of(best else before) {
          best = before
          wins += 1
        }

        tab.click("Keep drawing")
      }
      :other_tab => here = 1 - here
    }

    saved = stored_record(tab)
    after = saved.drawing(:rocket).strokes
    if play is :nudge | :recolor | :drag_end { expect after[1 - index] == before[1 - index] }
    if play == :back_to_best { expect after == best }
    if after != before { expect picked(tabs[1 - here]) == nothing_picked }

    if after.size < 2 { tab.press("ctrl+shift+z") }
    kept = saved.best_drawing(:rocket) else panic("the first drop wins")
    expect kept.strokes == best and saved.best(:rocket) == kept.ink_used()
    expect verdict.doubts(deck.marked(Job.rocket.blank_deck(), kept.strokes)) == []
  }

  expect wins > 2 and best != lines
}
