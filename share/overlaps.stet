// Where two colleagues are working on the same thing.
import ./board { Board, Case, Person }
import ./coverage { combinations, has_verdict, is_ruled_out, takes }
import ./patterns { Combination, is_part_of }

pub fn is_overlap(board: Board, combination: Combination) -> Bool {
  claim result
    == (not is_ruled_out(board, combination) and any one in board.cases {
      any other in board.cases {
        one.owner.id != other.owner.id
          and takes(one, combination)
          and takes(other, combination)
          and not has_unbroken_citation(one, other)
          and not has_unbroken_citation(other, one)
      }
    })

  not has_verdict(board, combination, :accepted) and has_rivals(board.cases, combination)
}

spec fn has_unbroken_citation(one: Case, other: Case) -> Bool {
  any citation in one.scope.citations {
    citation.entry == :case(other.number) and is_part_of(citation.pattern, other.scope.pattern)
  }
}

fn has_rivals(cases: [Case], combination: Combination) -> Bool {
  // Of any two rivals, at least one isn't the first taker's. So a lone taker needs no pairs tried.
  first = cases.first_where(it => takes(it, combination)) else return false
  cases.any(it => it.owner.id != first.owner.id and has_rival(cases, it, combination))
}

// Whether this case shares the combination with a colleague's, with no unbroken citation between
// the two.
fn has_rival(cases: [Case], case: Case, combination: Combination) -> Bool {
  takes(case, combination) and cases.any(other => {
    other.owner.id != case.owner.id
      and takes(other, combination)
      and not cites_unbroken(case, other)
      and not cites_unbroken(other, case)
  })
}

// Only a direct citation counts.
fn cites_unbroken(case: Case, other: Case) -> Bool {
  case.scope.citations.any(
    it => it.entry == :case(other.number) and it.holds_for(other.scope.pattern)
  )
}

// All that two people overlap on, and the cases of theirs that do so.
pub data Overlap {
  first: Person,
  second: Person,
  combinations: List<Combination>,
  cases: List<Case>,
}

pub fn between_colleagues(board: Board) -> List<Overlap> {
  contested = combinations(board.properties).filter(it => is_overlap(board, it))
  owners = Map.of(board.cases, it => (it.owner.id, it.owner)).values()
  var found = List<Overlap>()
  for at, first in owners {
    for second in owners[at + 1..] {
      theirs = board.cases.filter(it => it.owner == first or it.owner == second)
      shared = contested.filter(it => has_rivals(theirs, it))
      if shared.is_empty() { continue }
      cases = theirs.filter(case => shared.any(it => has_rival(theirs, case, it)))
      found.push(Overlap { first, second, combinations: shared, cases })
    }
  }

  found
}
