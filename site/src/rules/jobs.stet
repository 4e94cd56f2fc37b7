// The seven decks to stripe, from the easiest to the hardest.
import ./coffee { Stain, blot, ring }
import ./deck
import ./drawing { Supplies }
import ./slices { Slice }
import ./strokes { Stroke }
import ./verdict

// A restored deck earns one star, two within `tidy_ink` drops, and three within `thrifty_ink`.
pub table Job | title: Str | cards: Size | has_blue: Bool | ink: Size | tidy_ink: Int
    | thrifty_ink: Int {
  rocket    | "Moon Shot"         | 48 | true  | 130 | 75  | 52
  bulb      | "Bright Idea"       | 52 | true  | 140 | 85  | 56
  pawn      | "Pawn to King Four" | 56 | true  | 160 | 100 | 64
  fir       | "Seeing Red"        | 48 | false | 150 | 90  | 62
  balloon   | "Weather Balloon"   | 64 | true  | 180 | 115 | 74
  hourglass | "Night Shift"       | 54 | false | 180 | 115 | 78
  trophy    | "The Whole Pot"     | 72 | true  | 240 | 165 | 120
}

// Each deck has more cards than a diagonal has columns, and the marker can reach them all.
claim every job: Job { slices.columns < job.cards <= strokes.max_cards }

// Each number of stars has its own range of ink.
claim every job: Job { 0 < job.thrifty_ink < job.tidy_ink < job.ink }

// Ink is scarce: it lasts for two lines down the whole deck, and never for four.
claim every job: Job { 2 * job.cards <= job.ink < 4 * job.cards }

pub table brief(job: Job) -> Str {
  :rocket    => "These cards are about to be dropped. Stripe their edge so that the clerk can put them back in order. One diagonal won't be enough."
  :bulb      => "Someone had an idea, and waved their mug about. The clerk can't see ink under coffee."
  :pawn      => "The chess club used this deck as a coaster."
  :fir       => "The office holiday card. The deck is clean, but the blue marker has dried out."
  :balloon   => "Tomorrow's forecast. A full cup went over the top, and ran down the side."
  :hourglass => "It's three in the morning. There's one marker left, and plenty of coffee."
  :trophy    => "The thickest deck in the building, after a long meeting."
}

pub table hint(job: Job) -> Str {
  :rocket    => "Get a red line right across by card 30. Start a blue one back just before it ends."
  :bulb      => "Start from the top right. The clerk can follow a line past a small splash. Overlap the two colors at the turn."
  :pawn      => "One line gets lost in the ring. Back it up with another, down the clean strip."
  :fir       => "Two lines never look like one. Before your stripe ends, start a pair that close in."
  :balloon   => "Start from the top right. Give the lower half two lines of the other color."
  :hourglass => "Cross twice, left to right. An upright line beside the first tells the two apart."
  :trophy    => trophy_hint
}

// Few drawings survive this much coffee, so the hint gives one in full.
const trophy_hint = """
  Rule five lines in this order, so blue lies on top. Numbers are cards.
  Red: 3 (left edge) to 68 (right edge)
  Red: 30 (halfway across) to 72 (a quarter across)
  Blue: 1 (left edge) to 38 (right edge)
  Blue: 36 (left edge) to 71 (right edge)
  Blue: 50 (left edge) to 72 (two thirds across)
  """

fn Job.stains(self) -> List<Stain> {
  match self {
    :rocket | :fir => []
    :bulb => [blot(28, 33, 5, 8), blot(35, 22, 1, 1), blot(21, 44, 1, 2), blot(25, 10, 1, 3)]
    :pawn => [ring(17, 26, 10, 17), blot(33, 47, 2, 3)]
    :balloon => [
      blot(20, 1, 9, 4), blot(15, 12, 1, 16), blot(24, 18, 1, 26), blot(24, 45, 2, 3),
      blot(6, 52, 2, 4),
    ]
    :hourglass => [blot(8, 15, 4, 6), blot(31, 38, 4, 7), blot(14, 6, 1, 1), blot(24, 48, 1, 1)]
    :trophy => [ring(13, 22, 9, 19), ring(26, 47, 9, 19), blot(34, 9, 3, 6), blot(5, 62, 3, 6)]
  }
}

pub fn Job.blank_deck(self) -> List<Slice> { deck.stained(@cards, @stains()) }

// Whether the job has gained coffee since players first saved wins of it. The claims of
// `Record.best_drawing` name the same jobs, and have to change with this.
pub fn Job.was_restained(self) -> Bool { self == :bulb }

// What the clerk would find, however the cards fell.
pub fn Job.is_restored_by(self, lines: [Stroke]) -> Bool {
  claim if @blank_deck() returns blank and deck.marked(blank, lines) returns marked {
    result == every card in 0..@cards - 1 { verdict.is_clear(marked, card) }
  }

  verdict.doubts(deck.marked(@blank_deck(), lines)).is_empty()
}

pub fn Job.supplies(self) -> Supplies {
  Supplies { ink: @ink, markers: if @has_blue { [:red, :blue] } else { [:red] } }
}

// What a drawing earns, if it restored the deck with this much ink.
pub fn Job.stars(self, ink_used: Int) -> Int {
  if ink_used <= @thrifty_ink { 3 } else if ink_used <= @tidy_ink { 2 } else { 1 }
}

pub proof fn saving_ink_never_costs_a_star(job: Job, less: Int, more: Int) {
  require less <= more
  claim 1 <= job.stars(more) <= job.stars(less) <= 3
}

pub fn Job.number(self) -> Int { Int(self) + 1 }

pub fn Job.next(self) -> Job? { Job.all.get(Int(self) + 1) }
