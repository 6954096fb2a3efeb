// Which saved cases count as proved. Only claims use this.
import ../../share/board { Board, Case }
import ../../share/entries { Citation }
import ../../share/patterns { is_part_of }
import ../../share/reliance
import ./as_saved
import ../state { State }

// Whether a case counts as proved (NOTES.md, rule 18), given those that are already known to.
spec fn follows(db: State, plan_id: Text, number: Int, known: Set<Int>) -> Bool {
  db.saved_case(plan_id, number) is some(case)
    and case.is_proved
    and case.objection is none
    and every citation in case.scope.citations {
      is_upheld(db, plan_id, citation) and if citation.entry is :case(cited) { known.has(cited) }
    }
}

// The entry still has all that it was cited for, and is accepted if it's an impossibility.
spec fn is_upheld(db: State, plan_id: Text, citation: Citation) -> Bool {
  match citation.entry {
    :case(number) => db.saved_case(plan_id, number) is some(cited)
      and is_part_of(citation.pattern, cited.scope.pattern)
    :impossibility(number) => db.saved_impossibility(plan_id, number) is some(cited)
      and is_part_of(citation.pattern, cited.argument.pattern)
      and cited.verdict is :accepted
  }
}

spec fn is_closed(db: State, plan_id: Text, known: Set<Int>) -> Bool {
  every number: Int {
    if follows(db, plan_id, number, known) { known.has(number) }
  }
}

// A case counts if applying the rule, starting from nothing, gets to it. That's so exactly if it's
// in every set to which the rule adds nothing.
pub spec fn counts_as_proved(db: State, plan_id: Text, number: Int) -> Bool {
  opaque

  every known: Set<Int> {
    if is_closed(db, plan_id, known) { known.has(number) }
  }
}

// Each case that counts is marked and isn't set aside, and all that it cites is in order.
pub spec fn is_well_founded(db: State, plan_id: Text) -> Bool {
  opaque

  every number: Int {
    if counts_as_proved(db, plan_id, number) {
      db.saved_case(plan_id, number) is some(case)
        and case.is_proved
        and case.objection is none
        and every citation in case.scope.citations {
          is_upheld(db, plan_id, citation)
            and if citation.entry is :case(cited) { counts_as_proved(db, plan_id, cited) }
        }
    }
  }
}

// What's worked out from a Board is what the saved rows say.
pub proof fn finds_what_counts(db: State, board: Board, proved: Set<Int>) {
  require as_saved.shows_cases(db, board) and as_saved.shows_impossibilities(db, board)
  require reliance.is_closed(board, proved)
    and reliance.is_supported(board, proved)
    and reliance.is_forced(board, proved)
  claim every number: Int { proved.has(number) == counts_as_proved(db, board.id, number) }
  claim is_well_founded(db, board.id)

  prove every case in board.cases {
    every known: Set<Int> {
      follows(db, board.id, case.number, known)
        == (reliance.is_candidate(board, case) and reliance.cites_only(case, known))
    }
  } by {
    follows_alike(db, board, case)
  }

  prove every known: Set<Int> {
    is_closed(db, board.id, known) == reliance.is_closed(board, known)
  }

  prove is_closed(db, board.id, proved)
  prove every number: Int { proved.has(number) == counts_as_proved(db, board.id, number) }
  prove every number in proved { follows(db, board.id, number, proved) }
}

proof fn follows_alike(db: State, board: Board, case: Case) {
  require as_saved.shows_cases(db, board) and as_saved.shows_impossibilities(db, board)
  require board.cases.has(case)
  claim every known: Set<Int> {
    follows(db, board.id, case.number, known)
      == (reliance.is_candidate(board, case) and reliance.cites_only(case, known))
  }

  prove every citation in case.scope.citations {
    is_upheld(db, board.id, citation) == reliance.is_usable(board, citation)
  } by {
    upheld_alike(db, board, citation)
  }
}

proof fn upheld_alike(db: State, board: Board, citation: Citation) {
  require as_saved.shows_cases(db, board) and as_saved.shows_impossibilities(db, board)
  claim is_upheld(db, board.id, citation) == reliance.is_usable(board, citation)
}

// The harm: a case shows as proved, though something at the far end of a chain of citations isn't.
// `chain` starts with a case that's shown as proved, and each case in it cites the next.
pub proof fn nothing_rests_on_less(db: State, board: Board, chain: List<Int>) {
  require as_saved.is_as_saved(db, board)
  require chain.size > 0
    and any case in board.cases { case.number == chain[0] and case.progress is :proved }
  require every i in 1..chain.size { db.cites(board.id, chain[i - 1], chain[i]) }
  claim every number in chain {
    db.saved_case(board.id, number) is some(case)
      and case.is_proved
      and case.objection is none
      and every citation in case.scope.citations { is_upheld(db, board.id, citation) }
  }

  prove every i in 0..chain.size { counts_as_proved(db, board.id, chain[i]) }
}
