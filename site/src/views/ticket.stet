// The job's ticket, which says what's wanted.
import ../rules/jobs
import ../state/desk
import ../state/game
import ../state/save
import ./stars { Prize }

pub view Ticket() {
  earned = save.record.stars(desk.job)

  <section class="ticket light" aria-label="The job">
    <p class="eyebrow">
      "Job {desk.job.number()} · {desk.job.cards} cards · "
      {desk.job.supplies().markers.size.with_noun("marker", "markers")}
    </p>
    <h2>{desk.job.title}</h2>
    <p>{jobs.brief(desk.job)}</p>
    <p class="targets">
      <span><Prize count={2} earned={earned}/>"{desk.job.tidy_ink} drops"</span>
      <span><Prize count={3} earned={earned}/>"{desk.job.thrifty_ink} drops"</span>
      if save.record.best_ink(desk.job) is some(ink) { <span>"Best {ink}"</span> }
    </p>
    <details key={desk.job.number()}>
      <summary>"Hint"</summary>
      <p>{jobs.hint(desk.job)}</p>
    </details>
    <button
      class="small"
      disabled={not game.is_drawing or not desk.can_restore_best}
      on.click={game.back_to_best()}
    >
      "Back to best"
    </button>
  </section>
}
