// Which citations are in order, and so which cases count as proved.
import ./board { Board, Case }
import ./entries { Citation, Entry, Scope }
import ./patterns { Slot }

// A citation is broken while its entry is withdrawn, or lacks any combination that it remembers.
pub fn is_broken(board: Board, citation: Citation) -> Bool {
  not match citation.entry {
    :case(number) =>
      board.cases.any(it => it.number == number and citation.holds_for(it.scope.pattern))
    :impossibility(number) => board.impossibilities.any(
      it => it.number == number and citation.holds_for(it.argument.pattern)
    )
  }
}

// Whether this is a case that counts as proved, or an accepted impossibility.
pub fn is_established(board: Board, entry: Entry) -> Bool {
  match entry {
    :case(number) => board.cases.any(it => it.number == number and it.progress is :proved)
    :impossibility(number) =>
      board.impossibilities.any(it => it.number == number and it.verdict is :accepted)
  }
}

// Works out afresh which of the marked cases count as proved, and which are conditional.
pub fn as_counted(board: Board) -> Board {
  proved = proved_numbers(board)
  Board { ..board, cases: board.cases.map(it => case_as_counted(it, proved)) }
}

fn case_as_counted(case: Case, proved: Set<Int>) -> Case {
  if not case.progress.is_marked() { return case }
  Case { ..case, progress: if proved.has(case.number) { :proved } else { :conditional } }
}

// The plan as it would be if this edit were saved.
pub fn as_revised(take board: Board, number: Int, scope: Scope) -> Board {
  for edit case in board.cases {
    if case.number != number { continue }
    if case.progress.is_marked() and scope.needs_new_proof(case.scope) { case.progress = :working }
    case.scope = scope
  }

  as_counted(board)
}

// The other cases that would stop counting as proved if this edit were saved.
pub fn stopped_by_revising(board: Board, number: Int, scope: Scope) -> List<Int> {
  no_longer_proved(board, as_revised(board, number, scope), :case(number))
}

// The other cases that would stop counting as proved if this one were split. Nothing will cite the
// new half, so to them it's a narrowing.
pub fn stopped_by_splitting(board: Board, case: Case, slot: Slot) -> List<Int> {
  (kept, _) = case.scope.pattern.halves(slot)
  stopped_by_revising(board, case.number, Scope { ..case.scope, pattern: kept })
}

// The other cases that would stop counting as proved if this entry were withdrawn. To them that's
// the same as its being unmarked, set aside, rejected or sent back to the lead.
pub fn stopped_by_losing(board: Board, entry: Entry) -> List<Int> {
  var rest = board
  match entry {
    :case(number) => rest.cases.retain(it => it.number != number)
    :impossibility(number) => rest.impossibilities.retain(it => it.number != number)
  }

  no_longer_proved(board, rest, entry)
}

fn no_longer_proved(before: Board, after: Board, changed: Entry) -> List<Int> {
  still_proved = proved_numbers(after)
  proved = before.cases.filter(it => it.progress is :proved).map(it => it.number)
  proved.filter(number => changed != :case(number) and not still_proved.has(number))
}

// This builds up from the cases that cite no others, so even a circle couldn't prove itself.
pub fn proved_numbers(board: Board) -> Set<Int> {
  claim is_closed(board, result) and is_supported(board, result) and is_forced(board, result)

  candidates = board.cases.map(it => is_candidate(board, it))
  var proved = Set<Int>()
  loop {
    invariant is_supported(board, proved) and is_forced(board, proved)

    var has_grown = false
    for at, case in board.cases {
      invariant is_supported(board, proved) and is_forced(board, proved)
      invariant has_grown or every i in 0..at {
        if candidates[i] and cites_only(board.cases[i], proved) {
          proved.has(board.cases[i].number)
        }
      }

      if not candidates[at] or proved.has(case.number) or not cites_only(case, proved) { continue }
      proved.add(case.number)
      has_grown = true
    }

    if not has_grown { return proved }
  }
}

// Whether the case counts as proved once the cases that it cites do.
pub fn is_candidate(board: Board, case: Case) -> Bool {
  case.progress.is_marked() and case.scope.citations.all(it => is_usable(board, it))
}

pub fn is_usable(board: Board, citation: Citation) -> Bool {
  not is_broken(board, citation)
    and (citation.entry is :case(_) or is_established(board, citation.entry))
}

// Whether each case that this one cites is among `numbers`.
pub fn cites_only(case: Case, numbers: Set<Int>) -> Bool {
  case.scope.citations.all(it => if it.entry is :case(number) { numbers.has(number) } else { true })
}

// No other case follows from these.
pub spec fn is_closed(board: Board, numbers: Set<Int>) -> Bool {
  every case in board.cases {
    if is_candidate(board, case) and cites_only(case, numbers) { numbers.has(case.number) }
  }
}

// Each of these follows from the rest.
pub spec fn is_supported(board: Board, numbers: Set<Int>) -> Bool {
  every number in numbers {
    any case in board.cases {
      case.number == number and is_candidate(board, case) and cites_only(case, numbers)
    }
  }
}

// Every closed set has these, so none of them is only there by way of a circle.
pub spec fn is_forced(board: Board, numbers: Set<Int>) -> Bool {
  every closed: Set<Int> {
    if is_closed(board, closed) {
      every number in numbers { closed.has(number) }
    }
  }
}
