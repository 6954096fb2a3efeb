// What would be uncovered if someone narrowed their case, or gave it up.
import ./board { Board, Case }
import ./coverage { combinations, has_verdict, is_accounted_for, is_gap, is_ruled_out, takes }
import ./patterns { Combination, Mark, Pattern, Slot, everything }

// The new gaps if the case with this number kept only `kept`, which is none if it's withdrawn.
pub fn uncovered_by(board: Board, number: Int, kept: Pattern?) -> List<Combination> {
  claim every combination: Combination {
    result.has(combination)
      == (combinations(board.properties).has(combination)
        and is_accounted_for(board, combination)
        and not would_be_accounted_for(board, number, kept, combination))
  }

  combinations(board.properties).filter(combination => {
    not is_gap(board, combination)
      and not has_verdict(board, combination, :accepted)
      and not (kept is some(pattern) and pattern.covers(combination))
      and not board.cases.any(other => other.number != number and takes(other, combination))
  })
}

spec fn would_be_accounted_for(
  board: Board,
  number: Int,
  kept: Pattern?,
  combination: Combination,
) -> Bool {
  is_ruled_out(board, combination)
    or kept?.covers(combination) == true
    or any other in board.cases {
      other.number != number
        and other.progress is :working | :conditional | :proved
        and other.scope.pattern.covers(combination)
    }
}

// No gap takes anyone by surprise: once a case has really been changed, each gap was either there
// already or in the report.
pub proof fn warns_of_every_new_gap(
  before: Board,
  after: Board,
  at: Size,
  combination: Combination,
) {
  require at < before.cases.size and after.cases.size == before.cases.size
  require identical(after.properties, before.properties)
    and identical(after.impossibilities, before.impossibilities)
  require every i in 0..before.cases.size {
    i == at
      or (identical(after.cases[i], before.cases[i])
        and before.cases[i].number != before.cases[at].number)
  }

  require after.cases[at].progress.counts()
  claim if coverage.gaps(after).has(combination) {
    coverage.gaps(before).has(combination)
      or uncovered_by(before, before.cases[at].number, after.cases[at].scope.pattern)
        .has(combination)
  }
}

// One more assumption that a case could make, and what that would cost the plan.
pub data Narrowing { assumption: Pattern, narrowed: Pattern, uncovered: List<Combination> }

// Both ways of deciding each property that the case leaves as "either".
pub fn narrowings(board: Board, case: Case) -> List<Narrowing> {
  spec open = board.properties.filter(it => case.scope.pattern.marks[it.slot] == :either)
  claim result.size == 2 * open.size
  claim every property in open {
    every mark in [Mark.yes, Mark.no] {
      any way in result { is_way_to_narrow(board, case, property.slot, mark, way) }
    }
  }

  var found = List<Narrowing>()
  for property in board.properties {
    if case.scope.pattern.mentions(property.slot) { continue }
    for mark in [Mark.yes, Mark.no] {
      narrowed = case.scope.pattern.marking(property.slot, mark)
      found.push(Narrowing {
        assumption: everything.marking(property.slot, mark),
        narrowed,
        uncovered: uncovered_by(board, case.number, narrowed),
      })
    }
  }

  found
}

// Whether `way` assumes just this mark, keeps the case's others, and has the right cost.
spec fn is_way_to_narrow(board: Board, case: Case, slot: Slot, mark: Mark, way: Narrowing) -> Bool {
  way.uncovered == uncovered_by(board, case.number, way.narrowed) and every at: Slot {
    if at == slot {
      way.assumption.marks[at] == mark and way.narrowed.marks[at] == mark
    } else {
      way.assumption.marks[at] == :either and way.narrowed.marks[at] == case.scope.pattern.marks[at]
    }
  }
}
