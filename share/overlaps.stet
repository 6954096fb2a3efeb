// Where two colleagues are working on the same thing.
import ./board { Board, Case, Person }
import ./coverage { combinations, has_verdict, is_ruled_out, takes }
import ./patterns { Combination }

pub fn is_overlap(board: Board, combination: Combination) -> Bool {
  claim result
    == (not is_ruled_out(board, combination) and any one in board.cases {
      any other in board.cases {
        one.owner.id != other.owner.id and takes(one, combination) and takes(other, combination)
      }
    })

  if has_verdict(board, combination, :accepted) { return false }
  first = board.cases.first_where(it => takes(it, combination)) else return false
  board.cases.any(it => takes(it, combination) and it.owner.id != first.owner.id)
}

// All that two people have both taken, and the cases of theirs that do so.
pub data Overlap {
  first: Person,
  second: Person,
  combinations: List<Combination>,
  cases: List<Case>,
}

pub fn between_colleagues(board: Board) -> List<Overlap> {
  contested = combinations(board.properties).filter(it => is_overlap(board, it))
  owners = Map.of(board.cases, it => (it.owner.id, it.owner)).values()
  var found = List<Overlap>()
  for at, first in owners {
    for second in owners[at + 1..] {
      shared = contested.filter(it => has_taken(board, first, it) and has_taken(board, second, it))
      if shared.is_empty() { continue }
      cases = board.cases.filter(case => {
        (case.owner == first or case.owner == second) and shared.any(it => takes(case, it))
      })

      found.push(Overlap { first, second, combinations: shared, cases })
    }
  }

  found
}

fn has_taken(board: Board, owner: Person, combination: Combination) -> Bool {
  board.cases.any(it => it.owner.id == owner.id and takes(it, combination))
}
