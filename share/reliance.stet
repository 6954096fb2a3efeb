// Which citations are in order, and so which cases count as proved.
import ./board { Board }
import ./entries { Citation, Entry, Scope }

// A citation is broken while its entry is withdrawn, or lacks any combination that it remembers.
pub fn is_broken(board: Board, citation: Citation) -> Bool {
  not match citation.entry {
    :case(number) =>
      board.cases.any(it => it.number == number and not citation.pattern.widens(it.scope.pattern))
    :impossibility(number) => board.impossibilities.any(it => {
      it.number == number and not citation.pattern.widens(it.argument.pattern)
    })
  }
}

// Whether this is a case that counts as proved, or an accepted impossibility.
pub fn is_established(board: Board, entry: Entry) -> Bool {
  match entry {
    :case(number) => board.cases.any(it => it.number == number and it.progress is :proved)
    :impossibility(number) =>
      board.impossibilities.any(it => it.number == number and it.verdict is :accepted)
  }
}

// Works out afresh which of the marked cases are proved, and which are conditional.
pub fn with_conditions(take board: Board) -> Board {
  proved = proved_numbers(board)
  for edit case in board.cases {
    if not case.progress.is_marked() { continue }
    case.progress = if proved.has(case.number) { :proved } else { :conditional }
  }

  board
}

// The plan as it would be if this edit were saved.
pub fn as_revised(take board: Board, number: Int, scope: Scope) -> Board {
  for edit case in board.cases {
    if case.number != number { continue }
    if case.progress.is_marked() and scope.needs_new_proof(case.scope) { case.progress = :working }
    case.scope = scope
  }

  with_conditions(board)
}

// The other cases that would stop counting as proved if this edit were saved.
pub fn stopped_by_revising(board: Board, number: Int, scope: Scope) -> List<Int> {
  no_longer_proved(board, as_revised(board, number, scope), :case(number))
}

// The other cases that would stop counting as proved if this entry were withdrawn. To them that's
// the same as its being unmarked, set aside, rejected or sent back to the lead.
pub fn stopped_by_losing(board: Board, entry: Entry) -> List<Int> {
  var rest = board
  match entry {
    :case(number) => rest.cases.retain(it => it.number != number)
    :impossibility(number) => rest.impossibilities.retain(it => it.number != number)
  }

  no_longer_proved(board, rest, entry)
}

fn no_longer_proved(before: Board, after: Board, changed: Entry) -> List<Int> {
  still_proved = proved_numbers(after)
  proved = before.cases.filter(it => it.progress is :proved).map(it => it.number)
  proved.filter(number => changed != :case(number) and not still_proved.has(number))
}

// This builds up from the cases that cite no others, so even a circle couldn't prove itself.
fn proved_numbers(board: Board) -> Set<Int> {
  candidates = board.cases.filter_map(case => {
    if not case.progress.is_marked() { return none }
    for citation in case.scope.citations {
      if is_broken(board, citation) { return none }
      if citation.entry is :impossibility(_) and not is_established(board, citation.entry) {
        return none
      }
    }

    some((case.number, case.scope.cited_cases()))
  })

  var proved = Set<Int>()
  loop {
    known = proved.size
    for (number, cited) in candidates {
      if cited.all(it => proved.has(it)) { proved.add(number) }
    }

    if proved.size == known { return proved }
  }
}
