import ./deck
import ./drawing { drawing_of }
import ./rebuild { rebuild }
import ./strokes { Cell, blue, red, spot }
import ./verdict

// A record that has been edited by hand.
pub fn forged(job: Job, lines: List<Stroke>) -> Record {
  var record = Record()
  record.lines[job.name] = lines
  record
}

// A drawing that takes this much ink, whether or not it could win.
pub fn scribble(job: Job, ink: Size, column: Int = 0) -> Drawing {
  line = Stroke { marker: :red, path: List.filled(ink, Cell { column, card: 0 }) }
  drawing_of(job.supplies(), [line])
}

// Job 2's best drawing has to win, so it's the solution with the rest of the ink spent on one spot.
fn taken_for_win(job: Job, ink: Size) -> Drawing {
  if job != :bulb { return scribble(job, ink) }
  var drawn = drawing_of(job.supplies(), jobs.solution(job))
  top = drawn.strokes[drawn.strokes.size - 1]
  drawn.add(Stroke { ..top, path: List.filled(ink - drawn.ink_used(), top.end()) })
  drawn
}

test "a new record has no stars" { expect Job.all.all(job => Record {}.stars(job) == 0) }

test "eight lines and a best score for each job come back from what's saved" {
  var record = Record {}, drawings = List<Drawing>()
  for job in Job.all {
    lines = List.filled_by(8, i => red((5 * i + 1, 1), (5 * i + 1, job.number() + 1)))
    drawn = drawing_of(job.supplies(), lines)
    expect record.keep(job, Drawing(job.supplies()), drawn)
    for ink in [100, 90 + job.number(), 99] { record.note_win(job, taken_for_win(job, ink)) }
    drawings.push(drawn)
  }

  loaded = json.decode<Record>(json.encode(record))
  expect Job.all.map(job => loaded.drawing(job)) == drawings
  expect Job.all.filter_map(job => loaded.best_ink(job)) == [91, 92, 93, 94, 95, 96, 97]
  expect Job.all.all(job => loaded.best_drawing(job) == taken_for_win(job, 90 + job.number()))
}

test "the best drawing is the latest of the wins that took the least ink" (
  wins: List<(Bool, u8, strokes.Column)>,
) {
  var record = Record(), played = List<(Job, Drawing)>()
  for (is_first, extra, column) in wins {
    job = if is_first { Job.rocket } else { Job.fir }
    winner = scribble(job, 60 + extra % 4, column: column)
    record.note_win(job, winner)
    played.push((job, winner))
  }

  for job in Job.all {
    expected = played.filter(win => win.0 == job).reversed().sorted_by(win => win.1.ink_used())
    expect record.best_drawing(job) == expected.first().map(win => win.1)
  }
}

test "job 2's best drawing is given back just if a drop would restore the deck" {
  var outcomes = Set<Bool>()
  for column in 37..=40 {
    for card in 1..=4 {
      var record = Record()
      lines = [red((column, card), (1, 38)), blue((4, 35), (23, 52))]
      winner = drawing_of(Job.bulb.supplies(), lines)
      record.note_win(:bulb, winner)
      marked = deck.marked(Job.bulb.blank_deck(), winner.strokes)
      is_restored = verdict.first_fault(rebuild(marked, 1)) is none
      expect record.best_drawing(:bulb) == if is_restored { some(winner) } else { none }
      expect record.best_ink(:bulb) == winner.ink_used() and record.stars(:bulb) >= 2
      outcomes.add(is_restored)
    }
  }

  expect outcomes.size == 2
}

test "an edited best drawing gets no more ink or markers" {
  var record = Record()
  line = red((3, 1), (3, 48))
  record.best_lines["fir"] = [Stroke { ..line, marker: :blue }] + List.filled(9, line)
  expect record.best_drawing(:fir)?.strokes.map(stroke => (stroke.marker, stroke.path.size))
    == [(:red, 48), (:red, 48), (:red, 48), (:red, 6)]
}
