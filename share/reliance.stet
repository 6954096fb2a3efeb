// Which citations are in order, and so which cases count as proved.
import ./board { Board }
import ./entries { Citation, Entry, Scope }

// A citation is broken while its entry is withdrawn, or lacks any combination that it remembers.
pub fn is_broken(board: Board, citation: Citation) -> Bool {
  not match citation.entry {
    :case(number) =>
      board.cases.any(it => it.number == number and not citation.pattern.widens(it.scope.pattern))
    :impossibility(number) => board.impossibilities.any(it => {
      it.number == number and not citation.pattern.widens(it.argument.pattern)
    })
  }
}

// Whether this is a case that counts as proved, or an accepted impossibility.
pub fn is_established(board: Board, entry: Entry) -> Bool {
  match entry {
    :case(number) => board.cases.any(it => it.number == number and it.progress is :proved)
    :impossibility(number) =>
      board.impossibilities.any(it => it.number == number and it.verdict is :accepted)
  }
}

// Works out afresh which of the marked cases are proved, and which are conditional.
pub fn with_conditions(take board: Board) -> Board {
  proved = proved_numbers(board)
  for edit case in board.cases {
    if not case.progress.is_marked() { continue }
    case.progress = if proved.has(case.number) { :proved } else { :conditional }
  }

  board
}

// The plan as it would be if this edit were saved.
pub fn as_revised(take board: Board, number: Int, scope: Scope) -> Board {
  for edit case in board.cases {
    if case.number != number { continue }
    if case.progress.is_marked() and scope.needs_new_proof(case.scope) { case.progress = :working }
    case.scope = scope
  }

  with_conditions(board)
}

// This builds up from the cases that cite no others, so even a circle couldn't prove itself.
fn proved_numbers(board: Board) -> Set<Int> {
  candidates = board.cases.filter_map(case => {
    if not case.progress.is_marked() { return none }
    for citation in case.scope.citations {
      if is_broken(board, citation) { return none }
      if citation.entry is :impossibility(_) and not is_established(board, citation.entry) {
        return none
      }
    }

    some((case.number, case.scope.cited_cases()))
  })

  var proved = Set<Int>()
  loop {
    known = proved.size
    for (number, cited) in candidates {
      if cited.all(it => proved.has(it)) { proved.add(number) }
    }

    if proved.size == known { return proved }
  }
}
