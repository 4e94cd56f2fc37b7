// What a restored deck has earned.
import ../rules/jobs { Job }
import ../state/desk
import ../state/save
import ./stars { Stars }

pub view Award() {
  ink = desk.drawn.ink_used()
  stars = desk.job.stars(ink)
  target = if stars == 1 { desk.job.tidy_ink } else { desk.job.thrifty_ink }

  <div class="award">
    <Stars count={stars}/>
    <p>
      "{ink} drops of ink. "
      if stars == 3 { "Fine work." } else { "Save {ink - target} for another star." }
    </p>
  </div>
  if Job.all.all(job => save.record.stars(job) > 0) {
    total = Job.all.sum(job => save.record.stars(job))
    <p class="finale">
      "Every deck in the building is safe! You have {total} of {3 * Job.all.size} stars."
    </p>
  }
}
