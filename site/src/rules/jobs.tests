import random
import ./drawing { Drawing }
import ./rebuild { rebuild }
import ./strokes { Cell, Stroke, at }
import ./verdict

fn red(from: Cell, to: Cell) -> Stroke { Stroke.ruled(:red, from, to) }
fn blue(from: Cell, to: Cell) -> Stroke { Stroke.ruled(:blue, from, to) }

pub fn solution(job: Job) -> List<Stroke> {
  match job {
    :rocket => [red(at(2, 0), at(37, 35)), blue(at(37, 36), at(26, 47))]
    :bulb => [blue(at(2, 39), at(39, 2)), red(at(13, 51), at(2, 40))]
    :pawn => [red(at(11, 55), at(0, 44)), blue(at(37, 6), at(0, 43)), red(at(33, 0), at(38, 5))]
    :fir => [red(at(5, 42), at(6, 47)), red(at(24, 47), at(30, 41)), red(at(0, 2), at(39, 41))]
    :balloon => [
      red(at(39, 39), at(30, 48)), red(at(23, 49), at(8, 63)), blue(at(0, 38), at(38, 0)),
    ]
    :hourglass => [
      red(at(0, 39), at(3, 52)), red(at(17, 52), at(28, 40)), red(at(1, 38), at(39, 0)),
    ]
    :trophy => [
      blue(at(0, 35), at(35, 0)), red(at(8, 62), at(39, 28)), red(at(13, 70), at(19, 64)),
      blue(at(33, 45), at(38, 68)),
    ]
  }
}

fn drawn(job: Job, lines: [Stroke]) -> Drawing {
  var drawing = Drawing(job.supplies())
  for stroke in lines { drawing.add(stroke) }
  if drawing.strokes != lines { panic("these lines need more than the job's supplies") }
  drawing
}

fn is_restored(job: Job, lines: [Stroke], seed: Int) -> Bool {
  marked = deck.marked(job.blank_deck(), drawn(job, lines).strokes)
  verdict.first_fault(rebuild(marked, seed)) is none
}

test "every job can be done for three stars, with its own supplies" {
  for job in Job.all {
    expect is_restored(job, solution(job), 1)
    expect job.stars(drawn(job, solution(job)).ink_used()) == 3
  }
}

// The deck numbers its cards but not its columns, so a hint gives those in words.
table column_at(place: Str) -> Int? {
  "left edge"         => 0
  "a quarter across"  => 9
  "halfway across"    => 19
  "two thirds across" => 26
  "right edge"        => 39
  else                => none
}

// Reads words such as "3 (left edge)".
fn read_end(words: Str) -> Cell? {
  (card, place) = words.cut_text(" (")
  at(try column_at(try (try place).strip_suffix(")")), (try card.to_int()) - 1)
}

// Reads a row such as "Red: 3 (left edge) to 66 (right edge)".
fn read_line(row: Str) -> Stroke? {
  (color, ends) = row.cut_text(": ")
  (from, to) = (try ends).cut_text(" to ")
  marker = try slices.Marker.from_name(color.lower_ascii())
  Stroke.ruled(marker, try read_end(from), try read_end(try to))
}

fn spelled_out(job: Job) -> List<Stroke> { hint(job).lines().filter_map(read_line) }

test "the last job's hint spells out a drawing that passes, in 60 words at most" {
  lines = spelled_out(:trophy)
  expect lines.map(line => line.marker) == [:red, :red, :blue, :blue, :blue]
  expect is_restored(:trophy, lines, 1)
  expect hint(:trophy).words().list().size <= 60
}

// The drawing that each hint leads to.
pub fn hinted(job: Job) -> List<Stroke> {
  match job {
    :rocket => [red(at(0, 0), at(39, 29)), blue(at(39, 27), at(10, 47))]
    :bulb => [red(at(39, 0), at(0, 37)), blue(at(3, 34), at(22, 51))]
    :pawn => [red(at(39, 0), at(0, 38)), blue(at(0, 34), at(26, 55)), red(at(39, 0), at(29, 36))]
    :fir => [red(at(0, 1), at(39, 37)), red(at(0, 31), at(21, 46)), red(at(31, 29), at(36, 47))]
    :balloon => [
      red(at(38, 0), at(0, 36)), blue(at(11, 37), at(39, 63)), blue(at(8, 34), at(20, 63)),
    ]
    :hourglass => [red(at(10, 0), at(39, 27)), red(at(0, 24), at(31, 53)), red(at(3, 0), at(0, 25))]
    :trophy => spelled_out(job)
  }
}

test "following a hint works" {
  for job in Job.all { expect is_restored(job, hinted(job), 1) }
}

// What becomes of an end that slips off the deck. The page takes the nearest cell.
type Overshoot = nearest_cell | aim_again

// Moves an end by up to one column and one card.
fn shaken(cell: Cell, job: Job, overshoot: Overshoot, edit rng: random.Rng) -> Cell {
  loop {
    column = cell.column + rng.below(3) - 1
    card = cell.card + rng.below(3) - 1
    nearest = at(column.clamp(0, slices.columns - 1), card.clamp(0, job.cards - 1))
    if overshoot == :nearest_cell or (nearest.column, nearest.card) == (column, card) {
      return nearest
    }
  }
}

// How many of 1,000 tries at a job's hint pass, when each end may be a cell out.
fn shaky_passes(job: Job, overshoot: Overshoot) -> Int {
  (blank, lines) = (job.blank_deck(), hinted(job))
  var passes = 0, rng = random.new(1)
  for _ in 0..1000 {
    var tried = List<Stroke>()
    for line in lines {
      from = shaken(line.path[0], job, overshoot, edit rng)
      to = shaken(line.path[line.path.size - 1], job, overshoot, edit rng)
      tried.push(Stroke.ruled(line.marker, from, to))
    }

    if would_pass(deck.marked(blank, drawn(job, tried).strokes)) { passes += 1 }
  }

  passes
}

// Job 3's is the least forgiving, at just about one time in four.
test "every hint works at least one time in five for a shaky hand" {
  set_time_limit(120s)
  job = Job.all[each(0..Job.all.size)]
  expect shaky_passes(job, :nearest_cell) >= 200
}

test "the last job's hint works one time in four, however the ends are kept on the deck" {
  set_time_limit(120s)
  expect shaky_passes(:trophy, each(Overshoot.nearest_cell, Overshoot.aim_again)) >= 250
}

test "the last job can also be done by backing up each line where the rings hide it" {
  blank = Job.trophy.blank_deck()
  stripes = [red(at(0, 0), at(39, 37)), blue(at(0, 34), at(39, 71))]
  backups = [red(at(0, 2), at(1, 26)), red(at(39, 35), at(39, 58)), red(at(1, 46), at(23, 71))]

  // A backup crosses each card where the middle of a stripe is hidden, and its own never is.
  backed_up = backups.flat_map(stroke => stroke.path)
  expect backed_up.all(cell => blank[cell.card][cell.column] == :bare)
  for cell in stripes.flat_map(stroke => stroke.path) {
    expect blank[cell.card][cell.column] == :bare or backed_up.any(other => other.card == cell.card)
  }

  expect not is_restored(:trophy, stripes, 1) and not is_restored(:trophy, backups, 1)
  expect is_restored(:trophy, stripes[..] + backups, 1)
}

test "the diagonal from corner to corner fails on every deck" {
  for job in Job.all {
    expect not is_restored(job, [red(at(0, 0), at(39, job.cards - 1))], 1)
    expect not is_restored(job, [red(at(39, 0), at(0, job.cards - 1))], 1)
  }
}

test "so does any other straight line" (job: Job, from: Cell, to: Cell, seed: Int) {
  expect not is_restored(job, [red(from, to)], seed)
}

// A line that goes only from `top` to `bottom` leaves two cards looking the same. Such a line is
// proved to fail, by deck.ruled_line_spares and verdict.twins_fail.
fn leaves_twins(blank: [Slice], top: Int, bottom: Int) -> Bool {
  spared = blank[1..max(1, top)] + blank[bottom + 1..]
  spared.any(slice => spared.count(other => other == slice) > 1)
}

// This is proved to be the verdict after any fall, and is far quicker than a rebuild.
fn would_pass(marked: [Slice]) -> Bool {
  every card in 0..marked.size - 1 { verdict.doubt_after(marked, card) is none }
}

test "every straight line that's long enough to have a chance fails" {
  set_time_limit(120s)
  job = Job.all[each(0..Job.all.size)]
  blank = job.blank_deck()
  expect not leaves_twins(blank, 0, job.cards - 1) and would_pass(deck.marked(blank, solution(job)))
  for top in 0..job.cards {
    for bottom in top..job.cards {
      if not leaves_twins(blank, top, bottom) { expect passing_lines(blank, top, bottom) == [] }
    }
  }
}

fn passing_lines(blank: [Slice], top: Int, bottom: Int) -> List<Stroke> {
  var lines = List<Stroke>()
  for start in 0..slices.columns {
    for end in 0..slices.columns {
      (from, to) = (at(start, top), at(end, bottom))
      lines.extend([red(from, to), blue(from, to)])
    }
  }

  lines.filter(line => would_pass(deck.marked(blank, [line])))
}

test "a drop too many costs a star" {
  expect [52, 53, 75, 76].map(ink => Job.rocket.stars(ink)) == [3, 2, 2, 1]
}

// The cards, markers and ink that a job hands out, and the most ink that earns two and three stars.
fn terms(job: Job) -> (Int, Text, Int, Int, Int) {
  given = job.supplies()
  stars = List.filled_by(given.ink, drops => job.stars(drops + 1))
  markers = given.markers.map(marker => marker.name).join(" ")
  (job.blank_deck().size, markers, given.ink, stars.count(n => n >= 2), stars.count(n => n == 3))
}

// This is the table in README.md.
test terms {
  :rocket    => (48, "red blue", 130, 75, 52)
  :bulb      => (52, "red blue", 140, 85, 56)
  :pawn      => (56, "red blue", 160, 100, 64)
  :fir       => (48, "red", 150, 90, 62)
  :balloon   => (64, "red blue", 180, 115, 74)
  :hourglass => (54, "red", 180, 115, 78)
  :trophy    => (72, "red blue", 240, 165, 120)
}

// How many spots have coffee, and the sums of their columns and cards, which move if a stain does.
fn coffee_totals(job: Job) -> (Int, Int, Int) {
  var totals = (0, 0, 0)
  for card, slice in job.blank_deck() {
    for column, spot in slice {
      if spot == :coffee { totals = (totals.0 + 1, totals.1 + column, totals.2 + card) }
    }
  }

  totals
}

test "job 2's splash hides just its 17 spots" {
  blank = Job.bulb.blank_deck()

  // These count from 1, and the job's other stains are all further down.
  for card in 1..=20 {
    for column in 1..=slices.columns {
      is_splashed = (column, card) is (26, 8..=14) | (25 | 27, 9..=13)
      expect (blank[card - 1][column - 1] == :coffee) == is_splashed
    }
  }
}

// A changed stain could spoil a drawing that a player has saved, so add its job to `was_restained`.
// These totals were worked out apart from the code, from each oval's equation in exact fractions.
test coffee_totals {
  :rocket    => (0, 0, 0)
  :bulb      => (184, 5087, 5703)
  :pawn      => (229, 4389, 6605)
  :fir       => (0, 0, 0)
  :balloon   => (330, 6295, 6730)
  :hourglass => (214, 4371, 5887)
  :trophy    => (542, 10569, 18849)
}

test "each job leads to the next, and the last to none" {
  expect Job.all.map(job => job.next()?.number() else 0) == [2, 3, 4, 5, 6, 7, 0]
}
