// The clerk's doubts about the drawing. Once he has sorted a job's deck, he stays to watch, and
// keeps them up to date as the player draws.
import ../rules/jobs { Job }
import ../rules/report
import ../rules/verdict { Doubt }
import ./desk
import ./hand

var watched_jobs = Set<Job>()

// Doubts come and go with each move, so this keeps a place in the deck, and the nearest is shown.
var place_of_interest = 0

pub live is_watching = @watched_jobs.has(desk.job)
pub live is_in_use = @is_watching and not hand.preview.strokes.is_empty()
pub live doubts: List<Doubt> = if @is_in_use { verdict.doubts(hand.marked_deck) } else { [] }
live current = @doubts.min_by(doubt => (doubt.place() - @place_of_interest).abs())
pub live position = @doubts.find_where(doubt => @current == doubt)
pub live comparison = @current.map(doubt => report.explain_doubt(doubt))

pub fn start_watching() {
  @watched_jobs.add(desk.job)
  look_at(0)
}

pub fn look_at(place: Int) { @place_of_interest = place }

// Moves up or down the doubts, and wraps around at the ends.
pub fn step(distance: Int) {
  from = @position else return
  look_at(@doubts[(from + distance).floor_mod(@doubts.size)].place())
}
