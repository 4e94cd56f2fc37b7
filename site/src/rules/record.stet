// What's kept between visits: each job's drawing, the least ink that has restored its deck, and the
// drawing that last did so.
import json { Json }
import ./drawing { Drawing }
import ./jobs { Job }
import ./strokes { Stroke }

// The maps go by the job's name. Only the functions here can change them.
pub type Record {
  pub readonly lines: Map<Text, List<Stroke>> = Map(),
  pub readonly least_ink: Map<Text, Size> = Map(),
  pub readonly best_lines: Map<Text, List<Stroke>> = Map(),
}

pub Record is Json

pub fn Record.new() -> Record { Record {} }

pub fn Record.drawing(self, job: Job) -> Drawing {
  claim never panics
  claim result.supplies == job.supplies()
  claim if not @lines.has(job.name) { result.strokes.is_empty() }

  // A drawing that was kept for this job comes back just as it was.
  claim every kept: Drawing {
    if kept.supplies == job.supplies() and @lines.get(job.name) == kept.strokes { result == kept }
  }

  redrawn(job, @lines.get(job.name) else return Drawing(job.supplies()))
}

// New coffee can spoil a drawing that once won. A tab that's running an older page can save such a
// win at any time, so it's judged as it's read.
//
// The claims name each such job themselves, so that a slip in `was_restained` can't change them
// too. A job that's added there has to be added here, wherever they name `:bulb`.
pub fn Record.best_drawing(self, job: Job) -> Drawing? {
  claim never panics
  claim if job != :bulb or not @best_lines.has(job.name) {
    (result is none) == not @best_lines.has(job.name)
  }

  claim if result is some(best) { best.supplies == job.supplies() }
  claim every kept: Drawing {
    if kept.supplies == job.supplies() and @best_lines.get(job.name) == kept.strokes {
      if job != :bulb or job.is_restored_by(kept.strokes) { result == kept } else { result is none }
    }
  }

  // Whatever was saved, job 2's best drawing never fails.
  claim if job == :bulb and result is some(best) { job.is_restored_by(best.strokes) }

  saved = redrawn(job, try @best_lines.get(job.name))
  if job.was_restained() and not job.is_restored_by(saved.strokes) { return none }
  saved
}

// The lines are drawn again one by one, so that an edited record gets no more ink or markers.
fn redrawn(job: Job, saved: [Stroke]) -> Drawing {
  claim result.supplies == job.supplies()
  claim every kept: Drawing {
    if kept.supplies == job.supplies() and saved == kept.strokes { result == kept }
  }

  var drawn = Drawing(job.supplies())
  for done, stroke in saved {
    invariant every kept: Drawing {
      if kept.supplies == job.supplies() and saved == kept.strokes {
        drawn.strokes == saved[..done]
      }
    }

    prove every kept: Drawing {
      if kept.supplies == job.supplies() and saved == kept.strokes {
        stroke.path.size <= drawn.ink_left()
      }
    } by {
      drawing.next_line_fits(drawn, kept)
    }

    drawn.add(stroke)
  }

  drawn
}

// Keeps what the player has made of the drawing that they saw. It returns false if that's no longer
// the job's drawing, so that nobody loses lines to a tab that never showed them.
pub fn Record.keep(edit self, job: Job, seen: Drawing, drawn: Drawing) -> Bool {
  claim result == ((old self).drawing(job) == seen)
  claim if result { @lines.get(job.name) == drawn.strokes } else { identical(self, old self) }
  claim every other: Job {
    other == job or @lines.get(other.name) == (old @lines).get(other.name)
  }

  claim @least_ink == old @least_ink and @best_lines == old @best_lines

  if @drawing(job) != seen { return false }
  @lines[job.name] = drawn.strokes
  true
}

// What the page calls the job's Best.
pub fn Record.best_ink(self, job: Job) -> Size? { @least_ink.get(job.name) }

pub fn Record.stars(self, job: Job) -> Int { @best_ink(job).map(ink => job.stars(ink)) else 0 }

// Whether the job's best drawing, if it has one, takes exactly its Best ink. It isn't a claim on
// the type, since that would make a record whose scores were edited unreadable.
spec fn Record.adds_up(self, job: Job) -> Bool {
  lines = @best_lines.get(job.name) else return true
  @best_ink(job) is some(ink) and ink == lines.sum(stroke => stroke.path.size)
}

pub fn Record.note_win(edit self, job: Job, winner: Drawing) {
  spec ink = winner.ink_used()
  spec is_beaten = (old self).best_ink(job) is some(least) and least < ink

  // A win earns its stars, and never takes away any that were earned before.
  claim @stars(job) == max(old @stars(job), job.stars(ink))
  claim every other: Job { other == job or @stars(other) == old @stars(other) }
  claim @best_ink(job)
    == if (old self).best_ink(job) is some(least) and least < ink { least } else { ink }
  claim @lines == old @lines

  // Its drawing is kept unless an earlier win took less ink.
  claim if is_beaten {
    identical(self, old self)
  } else {
    @best_lines.get(job.name) == winner.strokes
  }

  claim every other: Job {
    other == job or @best_lines.get(other.name) == (old @best_lines).get(other.name)
  }

  // A Best is never parted from the drawing that's kept with it.
  claim every other: Job {
    if (old self).adds_up(other) { @adds_up(other) }
  }

  if @best_ink(job) is some(least) and least < winner.ink_used() { return }
  @least_ink[job.name] = winner.ink_used()
  @best_lines[job.name] = winner.strokes
}
