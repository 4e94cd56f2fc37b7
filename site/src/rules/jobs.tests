import random
import ./drawing { drawing_of }
import ./rebuild { rebuild }
import ./strokes { Cell, blue, red, spot }
import ./verdict

pub fn solution(job: Job) -> List<Stroke> {
  match job {
    :rocket => [red((3, 1), (38, 36)), blue((38, 37), (27, 48))]
    :bulb => [blue((3, 40), (40, 3)), red((14, 52), (3, 41))]
    :pawn => [red((12, 56), (1, 45)), blue((38, 7), (1, 44)), red((34, 1), (39, 6))]
    :fir => [red((6, 43), (7, 48)), red((25, 48), (31, 42)), red((1, 3), (40, 42))]
    :balloon => [red((40, 40), (31, 49)), red((24, 50), (9, 64)), blue((1, 39), (39, 1))]
    :hourglass => [red((1, 40), (4, 53)), red((18, 53), (29, 41)), red((2, 39), (40, 1))]
    :trophy => [
      blue((1, 36), (36, 1)), red((9, 63), (40, 29)), red((14, 71), (20, 65)),
      blue((34, 46), (39, 69)),
    ]
  }
}

fn is_restored(job: Job, lines: [Stroke], seed: Int) -> Bool {
  marked = deck.marked(job.blank_deck(), drawing_of(job.supplies(), lines).strokes)
  verdict.first_fault(rebuild(marked, seed)) is none
}

test "every job can be done for three stars, with its own supplies" {
  for job in Job.all {
    expect is_restored(job, solution(job), 1)
    expect job.stars(drawing_of(job.supplies(), solution(job)).ink_used()) == 3
  }
}

// The deck numbers its cards but not its columns, so a hint gives those in words.
table column_at(place: Str) -> Int? {
  "left edge"         => 1
  "a quarter across"  => 10
  "halfway across"    => 20
  "two thirds across" => 27
  "right edge"        => 40
  else                => none
}

// Reads words such as "3 (left edge)".
fn read_end(words: Str) -> Cell? {
  (card, place) = words.cut_text(" (")
  spot(try column_at(try (try place).strip_suffix(")")), try card.to_int())
}

// Reads a row such as "Red: 3 (left edge) to 66 (right edge)".
fn read_line(row: Str) -> Stroke? {
  (color, ends) = row.cut_text(": ")
  (from, to) = (try ends).cut_text(" to ")
  marker = try slices.Marker.from_name(color.lower_ascii())
  Stroke.ruled(marker, try read_end(from), try read_end(try to))
}

fn spelled_out(job: Job) -> List<Stroke> { hint(job).lines().filter_map(read_line) }

test "the last job's hint spells out a drawing that passes, in 60 words at most" {
  lines = spelled_out(:trophy)
  expect lines.map(line => line.marker) == [:red, :red, :blue, :blue, :blue]
  expect is_restored(:trophy, lines, 1)
  expect hint(:trophy).words().list().size <= 60
}

// The drawing that each hint leads to.
pub fn hinted(job: Job) -> List<Stroke> {
  match job {
    :rocket => [red((1, 1), (40, 30)), blue((40, 28), (11, 48))]
    :bulb => [red((40, 1), (1, 38)), blue((4, 35), (23, 52))]
    :pawn => [red((40, 1), (1, 39)), blue((1, 35), (27, 56)), red((40, 1), (30, 37))]
    :fir => [red((1, 2), (40, 38)), red((1, 32), (22, 47)), red((32, 30), (37, 48))]
    :balloon => [red((39, 1), (1, 37)), blue((12, 38), (40, 64)), blue((9, 35), (21, 64))]
    :hourglass => [red((11, 1), (40, 28)), red((1, 25), (32, 54)), red((4, 1), (1, 26))]
    :trophy => spelled_out(job)
  }
}

test "each job's hinted drawing restores its deck" {
  for job in Job.all { expect is_restored(job, hinted(job), 1) }
}

// What becomes of an end that slips off the deck. The page takes the nearest cell.
type Overshoot = nearest_cell | aim_again

// Moves an end by up to one column and one card.
fn shaken(cell: Cell, job: Job, overshoot: Overshoot, edit rng: random.Rng) -> Cell {
  loop {
    column = cell.column + rng.below(3) - 1
    card = cell.card + rng.below(3) - 1
    nearest = Cell {
      column: column.clamp(0, slices.columns - 1),
      card: card.clamp(0, job.cards - 1),
    }

    if overshoot == :nearest_cell or (nearest.column, nearest.card) == (column, card) {
      return nearest
    }
  }
}

// How many of 1,000 tries at a job's hint pass, when each end may be a cell out.
fn shaky_passes(job: Job, overshoot: Overshoot) -> Int {
  (blank, lines) = (job.blank_deck(), hinted(job))
  var passes = 0, rng = random.new(1)
  for _ in 0..1000 {
    var tried = List<Stroke>()
    for line in lines {
      from = shaken(line.path[0], job, overshoot, edit rng)
      to = shaken(line.path[line.path.size - 1], job, overshoot, edit rng)
      tried.push(Stroke.ruled(line.marker, from, to))
    }

    if would_pass(deck.marked(blank, drawing_of(job.supplies(), tried).strokes)) { passes += 1 }
  }

  passes
}

// Job 3's is the least forgiving, at just about one time in four.
test "every hint works at least one time in five for a shaky hand" {
  set_time_limit(120s)
  job = Job.all[each(0..Job.all.size)]
  expect shaky_passes(job, :nearest_cell) >= 200
}

test "the last job's hint works one time in four, however the ends are kept on the deck" {
  set_time_limit(120s)
  expect shaky_passes(:trophy, each(Overshoot.nearest_cell, Overshoot.aim_again)) >= 250
}

test "the last job can also be done by backing up each line where the rings hide it" {
  blank = Job.trophy.blank_deck()
  stripes = [red((1, 1), (40, 38)), blue((1, 35), (40, 72))]
  backups = [red((1, 3), (2, 27)), red((40, 36), (40, 59)), red((2, 47), (24, 72))]

  // A backup crosses each card where the middle of a stripe is hidden, and its own never is.
  backed_up = backups.flat_map(stroke => stroke.path)
  expect backed_up.all(cell => blank[cell.card][cell.column] == :bare)
  for cell in stripes.flat_map(stroke => stroke.path) {
    expect blank[cell.card][cell.column] == :bare or backed_up.any(other => other.card == cell.card)
  }

  expect not is_restored(:trophy, stripes, 1) and not is_restored(:trophy, backups, 1)
  expect is_restored(:trophy, stripes[..] + backups, 1)
}

test "the diagonal from corner to corner fails on every deck" {
  for job in Job.all {
    expect not is_restored(job, [red((1, 1), (40, job.cards))], 1)
    expect not is_restored(job, [red((40, 1), (1, job.cards))], 1)
  }
}

test "no single straight line restores any deck" (job: Job, from: Cell, to: Cell, seed: Int) {
  expect not is_restored(job, [Stroke.ruled(:red, from, to)], seed)
}

// A line that goes only from `top` to `bottom` leaves two cards looking the same. Such a line is
// proved to fail, by deck.ruled_line_spares and verdict.twins_fail.
fn leaves_twins(blank: [Slice], top: Int, bottom: Int) -> Bool {
  spared = blank[1..max(1, top)] + blank[bottom + 1..]
  spared.any(slice => spared.count(other => other == slice) > 1)
}

// This is proved to be the verdict after any fall, and is far quicker than a rebuild.
fn would_pass(marked: [Slice]) -> Bool {
  every card in 0..marked.size - 1 { verdict.doubt_after(marked, card) is none }
}

test "every straight line that's long enough to have a chance fails" {
  set_time_limit(120s)
  job = Job.all[each(0..Job.all.size)]
  blank = job.blank_deck()
  expect not leaves_twins(blank, 0, job.cards - 1) and would_pass(deck.marked(blank, solution(job)))
  for top in 0..job.cards {
    for bottom in top..job.cards {
      if not leaves_twins(blank, top, bottom) { expect passing_lines(blank, top, bottom) == [] }
    }
  }
}

fn passing_lines(blank: [Slice], top: Int, bottom: Int) -> List<Stroke> {
  var lines = List<Stroke>()
  for start in 0..slices.columns {
    for end in 0..slices.columns {
      (from, to) = (Cell { column: start, card: top }, Cell { column: end, card: bottom })
      lines.extend([Stroke.ruled(:red, from, to), Stroke.ruled(:blue, from, to)])
    }
  }

  lines.filter(line => would_pass(deck.marked(blank, [line])))
}

test "a drop of ink too many costs a star" {
  expect [52, 53, 75, 76].map(ink => Job.rocket.stars(ink)) == [3, 2, 2, 1]
}

// The cards, markers and ink that a job hands out, and the most ink that earns two and three stars.
fn terms(job: Job) -> (Int, Text, Int, Int, Int) {
  given = job.supplies()
  stars = List.filled_by(given.ink, drops => job.stars(drops + 1))
  markers = given.markers.map(marker => marker.name).join(" ")
  (job.blank_deck().size, markers, given.ink, stars.count(n => n >= 2), stars.count(n => n == 3))
}

// This is the table in README.md.
test terms {
  :rocket    => (48, "red blue", 130, 75, 52)
  :bulb      => (52, "red blue", 140, 85, 56)
  :pawn      => (56, "red blue", 160, 100, 64)
  :fir       => (48, "red", 150, 90, 62)
  :balloon   => (64, "red blue", 180, 115, 74)
  :hourglass => (54, "red", 180, 115, 78)
  :trophy    => (72, "red blue", 240, 165, 120)
}

// How many spots have coffee, and the sums of their columns and cards, which move if a stain does.
fn coffee_totals(job: Job) -> (Int, Int, Int) {
  var totals = (0, 0, 0)
  for card, slice in job.blank_deck() {
    for column, spot in slice {
      if spot == :coffee { totals = (totals.0 + 1, totals.1 + column, totals.2 + card) }
    }
  }

  totals
}

test "job 2's splash hides just its 17 spots" {
  blank = Job.bulb.blank_deck()

  // These count from 1, and the job's other stains are all further down.
  for card in 1..=20 {
    for column in 1..=slices.columns {
      is_splashed = (column, card) is (26, 8..=14) | (25 | 27, 9..=13)
      expect (blank[card - 1][column - 1] == :coffee) == is_splashed
    }
  }
}

// A changed stain could spoil a drawing that a player has saved, so add its job to `was_restained`,
// and name it beside `:bulb` in the claims of `Record.best_drawing`, or they won't be proved.
// These totals were worked out apart from the code, from each oval's equation in exact fractions.
test coffee_totals {
  :rocket    => (0, 0, 0)
  :bulb      => (184, 5087, 5703)
  :pawn      => (229, 4389, 6605)
  :fir       => (0, 0, 0)
  :balloon   => (330, 6295, 6730)
  :hourglass => (214, 4371, 5887)
  :trophy    => (542, 10569, 18849)
}

test "each job leads to the next, and the last to none" {
  expect Job.all.map(job => job.next()?.number() else 0) == [2, 3, 4, 5, 6, 7, 0]
}
