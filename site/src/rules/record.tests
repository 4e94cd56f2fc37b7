import ./strokes { at }

// A record that has been edited by hand.
pub fn forged(job: Job, lines: List<Stroke>) -> Record {
  var record = Record()
  record.lines[job.name] = lines
  record
}

test "a new record has no stars" { expect Job.all.all(job => Record {}.stars(job) == 0) }

test "eight lines and a best score for each job come back from what's saved" {
  var record = Record {}, drawings = List<Drawing>()
  for job in Job.all {
    var drawn = Drawing(job.supplies())
    for i in 0..8 {
      drawn.add(Stroke.ruled(:red, at(5 * i, 0), at(5 * i, job.number())))
    }

    expect record.keep(job, Drawing(job.supplies()), drawn)
    for ink in [100, 90 + job.number(), 99] { record.note_win(job, ink) }
    drawings.push(drawn)
  }

  loaded = json.decode<Record>(json.encode(record))
  expect Job.all.map(job => loaded.drawing(job)) == drawings
  expect Job.all.filter_map(job => loaded.best(job)) == [91, 92, 93, 94, 95, 96, 97]
}
