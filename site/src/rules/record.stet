// What's kept between visits: each job's drawing, and the least ink that has restored its deck.
import json { Json }
import ./drawing { Drawing }
import ./jobs { Job }
import ./strokes { Stroke }

// Both maps go by the job's name.
pub data Record { lines: Map<Text, List<Stroke>> = Map(), least_ink: Map<Text, Size> = Map() }
Record is Json

// The lines are drawn again one by one, so that an edited record can't get around the limits.
pub fn Record.drawing(self, job: Job) -> Drawing {
  claim result.supplies == job.supplies()

  var drawn = Drawing(job.supplies())
  saved = @lines.get(job.name) else return drawn
  for stroke in saved { drawn.add(stroke) }
  drawn
}

pub fn Record.keep(edit self, job: Job, drawn: Drawing) { @lines[job.name] = drawn.strokes }

pub fn Record.best(self, job: Job) -> Size? { @least_ink.get(job.name) }

pub fn Record.stars(self, job: Job) -> Int { @best(job).map(ink => job.stars(ink)) else 0 }

pub fn Record.note_win(edit self, job: Job, ink: Size) {
  // A win earns its stars, and never takes away any that were earned before.
  claim @stars(job) == max(old @stars(job), job.stars(ink))
  claim every other: Job { other == job or @stars(other) == old @stars(other) }

  @least_ink[job.name] = min(ink, @best(job) else ink)
}
