// What the clerk has to say about his work. He counts cards from 1, as people do.
import ./rebuild { Rebuilt, gap }
import ./verdict { Doubt, Fault }

pub type Report {
  pub readonly rebuilt: Rebuilt,
  pub readonly first_fault: Int?,
  pub readonly faults: List<Fault?>,
}
  claim @first_fault == verdict.first_fault(@rebuilt)
  // Each place in the stack has its own flag, and the top card has none.
  claim @faults.size == @rebuilt.order.size and @faults[0] is none
  claim every place in 1..@faults.size { @faults[place] == verdict.fault_at(@rebuilt, place) }

// Some candidates to follow `card`, and what the clerk makes of them.
pub data Comparison { card: Int, candidates: List<Int>, fault: Fault?, remark: Text }

pub fn Report.new(take rebuilt: Rebuilt) -> Report {
  claim never panics
  claim result.rebuilt == old rebuilt

  var faults: List<Fault?> = [none]
  for place in 1..rebuilt.order.size { faults.push(verdict.fault_at(rebuilt, place)) }
  Report { first_fault: verdict.first_fault(rebuilt), faults, rebuilt }
}

pub fn Report.is_restored(self) -> Bool {
  claim result == every place in 1..@rebuilt.order.size {
    @rebuilt.order[place] == place and not verdict.was_guessed(@rebuilt, place)
  }

  @first_fault is none
}

pub fn Report.ties(self) -> Int {
  claim result
    == range_list(1, @rebuilt.order.size).count(place => verdict.was_guessed(@rebuilt, place))

  proof ties_are_flagged(self, @faults.size)
  @faults.count(fault => fault == :tie)
}

proof fn ties_are_flagged(report: Report, places: Int) {
  require 1 <= places <= report.faults.size
  claim report.faults[..places].count(fault => fault == :tie)
    == range_list(1, places).count(place => verdict.was_guessed(report.rebuilt, place))

  if places > 1 {
    ties_are_flagged(report, places - 1)
    prove (report.faults[places - 1] == :tie) == verdict.was_guessed(report.rebuilt, places - 1)
  }
}

pub fn Report.misplaced(self) -> Int {
  claim result == range_list(0, @rebuilt.order.size).count(place => @rebuilt.order[place] != place)

  var count = 0
  for place, card in @rebuilt.order {
    if card != place { count += 1 }
  }

  count
}

// The card that he took for this place, and then the one that's most worth seeing beside it.
pub fn Report.explain(self, place: Int) -> Comparison {
  require 1 <= place < @rebuilt.order.size
  spec left = @rebuilt.order[place + 1..]
  claim never panics
  claim result.card == @rebuilt.order[place - 1] and result.fault == @faults[place]
  claim result.candidates.first() == @rebuilt.order[place]
  claim result.candidates.size == if left.is_empty() { 1 } else { 2 }

  // A wrong card is shown beside the right one, if that's left. Any other is beside the runner-up.
  claim if result.candidates.get(1) is some(second) {
    left.has(second)
      and if result.fault == :wrong_card and left.has(result.card + 1) {
        second == result.card + 1
      } else {
        every other in left {
          gap(@rebuilt.deck, result.card, second) <= gap(@rebuilt.deck, result.card, other)
        }
      }
  }

  (card, taken) = (@rebuilt.order[place - 1], @rebuilt.order[place])
  floor = @rebuilt.order[place + 1..]
  runner_up = floor.min_by(other => (gap(@rebuilt.deck, card, other), other))
  (rival, finding): (Int?, Text) = if @rebuilt.tied_with(place) is some(tied) {
    (tied, "{equally_good(taken, tied)}. I had to guess")
  } else if taken == card + 1 {
    (runner_up, "card {taken + 1} was the closest match")
  } else if floor.has(card + 1) {
    (card + 1, closer_than(taken, card + 1))
  } else {
    (runner_up, "card {taken + 1} was the closest, but I'd already lost my way")
  }

  var candidates: List<Int> = [taken]
  if rival is some(second) { candidates.push(second) }
  Comparison {
    card,
    candidates,
    fault: @faults[place],
    remark: "After card {card + 1}, {finding}.",
  }
}

pub fn explain_doubt(doubt: Doubt) -> Comparison {
  claim result.card == doubt.card and result.fault == doubt.fault
  claim result.candidates == [doubt.card + 1, doubt.rival]

  finding = match doubt.fault {
    :tie => equally_good(doubt.rival, doubt.card + 1)
    :wrong_card => closer_than(doubt.rival, doubt.card + 1)
  }

  Comparison {
    card: doubt.card,
    candidates: [doubt.card + 1, doubt.rival],
    fault: doubt.fault,
    remark: "After card {doubt.card + 1}, {finding}.",
  }
}

fn equally_good(a: Int, b: Int) -> Text {
  "cards {min(a, b) + 1} and {max(a, b) + 1} match equally well"
}

fn closer_than(rival: Int, next: Int) -> Text {
  "card {rival + 1} looks closer than card {next + 1}"
}
