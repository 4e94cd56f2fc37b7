// What a deck prints when it's run. Each card holds one line of a picture, so a card that's out of
// place shows on the paper.
import ./jobs { Job }

const half_width = 20
pub const line_length = 2 * half_width + 1

// From the lightest to the darkest.
const shades = ":+*IXO8#M@"

// Every picture is of something that could be turned on a lathe. Each pair is how far down a point
// of its outline is, in percent, and the radius there, in characters.
fn outline(job: Job) -> List<(Int, Int)> {
  match job {
    :rocket => [(0, 0), (9, 5), (20, 8), (58, 8), (72, 17), (79, 17), (80, 3), (88, 6), (100, 0)]
    :bulb => [
      (0, 4), (5, 12), (13, 17), (25, 20), (38, 19), (50, 15), (62, 10), (72, 9), (75, 7), (79, 9),
      (83, 7), (87, 9), (92, 7), (100, 2),
    ]
    :pawn => [
      (0, 3), (4, 9), (13, 12), (22, 9), (27, 5), (31, 14), (35, 5), (55, 6), (72, 10), (84, 18),
      (90, 15), (94, 20), (100, 20),
    ]
    :fir => [
      (0, 0), (4, 3), (8, 0), (28, 10), (29, 4), (52, 15), (53, 8), (79, 20), (80, 3), (89, 3),
      (90, 9), (100, 6),
    ]
    :balloon => [
      (0, 4), (5, 12), (13, 18), (25, 20), (38, 18), (52, 12), (66, 4), (70, 5), (71, 0), (82, 0),
      (86, 7), (100, 5),
    ]
    :hourglass => [
      (0, 19), (6, 19), (7, 14), (20, 16), (32, 13), (47, 2), (53, 2), (68, 13), (80, 16), (93, 14),
      (94, 19), (100, 19),
    ]
    :trophy => [
      (0, 20), (4, 18), (22, 18), (36, 14), (46, 7), (52, 2), (58, 6), (63, 2), (74, 3), (83, 11),
      (88, 11), (89, 16), (100, 16),
    ]
  }
}

pub fn lines(job: Job) -> List<Text> {
  points = outline(job)
  List.filled_by(job.cards, card => line_at(points, 100.0 * (F64(card) + 0.5) / F64(job.cards)))
}

fn line_at(points: [(Int, Int)], percent: F64) -> Text {
  below = points.partition_point(point => F64(point.0) <= percent)
  (from, to) = (points[below - 1], points[below])
  flare = F64(to.1 - from.1) / F64(to.0 - from.0)
  radius = 0.5 + F64(from.1) + flare * (percent - F64(from.0))
  var line = ""
  for column in -half_width..=half_width {
    across = F64(column) / radius
    line.push_char(if across.abs() < 1.0 { shade(across, flare) } else { ' ' })
  }

  line
}

// The light comes from the upper left, so a surface that flares out as it goes down is brighter.
fn shade(across: F64, flare: F64) -> Char {
  facing = (1.0 - across * across).sqrt()
  light = 0.65 * facing - 0.45 * across + 0.2 * flare.clamp(-1.0, 1.0)
  Char(shades[((1.0 - light) * F64(shades.size)).to_int_clamped(0, shades.size - 1)])
}
