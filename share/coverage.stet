// Which combinations a plan's cases and impossibilities cover, and which they miss.
import ./board { Board, Case }
import ./entries { Verdict }
import ./patterns {
  Combination, Pattern, Slot, all_combinations, all_slots, everything, is_true, mark_for,
  max_properties,
}
import ./plan { Property, marks_only }

// How far a combination has got. A doubted one has been called impossible, but the lead hasn't
// decided, so it's still a gap.
pub type Standing = unclaimed | doubted | claimed | proved | impossible

// One for each cell of the grid. A slot that has no property is left false.
pub fn combinations(properties: [Property]) -> List<Combination> {
  claim every combination: Combination {
    result.has(combination) == every slot in all_slots {
      if is_true(combination, slot) {
        any property in properties { property.slot == slot }
      }
    }
  }

  prove every combination: Combination { all_combinations.has(combination) }
  all_combinations.filter(combination => {
    all_slots.all(slot => not is_true(combination, slot) or properties.any(it => it.slot == slot))
  })
}

pub fn combinations_in(properties: [Property], pattern: Pattern) -> List<Combination> {
  combinations(properties).filter(it => pattern.covers(it))
}

pub fn takes(case: Case, combination: Combination) -> Bool {
  claim result
    == (case.progress is :working | :conditional | :proved
      and case.scope.pattern.covers(combination))

  case.progress.counts() and case.scope.pattern.covers(combination)
}

pub fn has_verdict(board: Board, combination: Combination, verdict: Verdict) -> Bool {
  board.impossibilities.any(it => it.verdict == verdict and it.argument.pattern.covers(combination))
}

// The brief's words: a combination "falls under a claimed case or an impossibility that the lead
// has accepted".
pub spec fn is_accounted_for(board: Board, combination: Combination) -> Bool {
  is_ruled_out(board, combination) or any case in board.cases {
    case.progress is :working | :conditional | :proved and case.scope.pattern.covers(combination)
  }
}

pub spec fn is_settled(board: Board, combination: Combination) -> Bool {
  is_ruled_out(board, combination) or any case in board.cases {
    case.progress is :proved and case.scope.pattern.covers(combination)
  }
}

pub spec fn is_ruled_out(board: Board, combination: Combination) -> Bool {
  any entry in board.impossibilities {
    entry.verdict is :accepted and entry.argument.pattern.covers(combination)
  }
}

pub fn standing(board: Board, combination: Combination) -> Standing {
  claim (result is :unclaimed | :doubted) != is_accounted_for(board, combination)
  claim (result is :proved | :impossible) == is_settled(board, combination)
  claim (result is :impossible) == is_ruled_out(board, combination)

  if has_verdict(board, combination, :accepted) { return :impossible }
  if board.cases.any(it => it.progress == :proved and takes(it, combination)) { return :proved }
  if board.cases.any(it => takes(it, combination)) { return :claimed }
  if has_verdict(board, combination, :pending) { :doubted } else { :unclaimed }
}

pub fn is_gap(board: Board, combination: Combination) -> Bool {
  standing(board, combination) is :unclaimed | :doubted
}

pub fn gaps(board: Board) -> List<Combination> {
  claim every combination: Combination {
    result.has(combination)
      == (combinations(board.properties).has(combination)
        and not is_accounted_for(board, combination))
  }

  combinations(board.properties).filter(it => is_gap(board, it))
}

// This tries every answer to all six slots, so it doesn't depend on which cells the grid draws.
pub fn is_complete(board: Board) -> Bool {
  claim result == every combination: Combination { is_accounted_for(board, combination) }

  all_combinations.all(it => not is_gap(board, it))
}

pub fn is_all_proved(board: Board) -> Bool {
  // Nobody is told that the theorem is proved while some group has escaped every finished argument.
  claim result == every combination: Combination { is_settled(board, combination) }

  all_combinations.all(it => standing(board, it) is :proved | :impossible)
}

// The banner never says "Complete" above a grid that has a gap in it.
pub proof fn complete_has_no_gaps(board: Board) {
  claim if is_complete(board) { gaps(board).is_empty() }
}

// Nor does it say "Not complete" above a grid that leaves nobody anything to take. The rules on
// saved data see to what this requires.
pub proof fn incomplete_has_a_gap(board: Board, missed: Combination) {
  require every case in board.cases { marks_only(case.scope.pattern, board.properties) }
  require every entry in board.impossibilities {
    marks_only(entry.argument.pattern, board.properties)
  }

  require not is_accounted_for(board, missed)
  claim not gaps(board).is_empty()

  cell = cell_of(board.properties, missed)
  prove every case in board.cases {
    case.scope.pattern.covers(cell) == case.scope.pattern.covers(missed)
  }

  prove every entry in board.impossibilities {
    entry.argument.pattern.covers(cell) == entry.argument.pattern.covers(missed)
  }

  prove gaps(board).has(cell)
}

// The cell of the grid in which a combination falls. Only the proof above uses this.
fn cell_of(properties: [Property], combination: Combination) -> Combination {
  claim every slot: Slot {
    is_true(result, slot) == (is_true(combination, slot) and properties.any(it => it.slot == slot))
  }

  var cell = everything
  for slot in 0..max_properties {
    if properties.any(it => it.slot == slot) {
      cell.marks[slot] = mark_for(is_true(combination, slot))
    }
  }

  cell.first_combination()
}

// However many impossibilities people record, they finish nothing without the lead.
pub proof fn arguments_alone_complete_nothing(board: Board) {
  require board.cases.is_empty()
  require every entry in board.impossibilities { entry.verdict is not :accepted }
  claim not is_complete(board)
}
