// The order in which the outline lists a plan's cases.
import ./board { Board, Case }

// The next case is always the lowest-numbered one whose cited cases are all either listed already
// or left out. A case is left out if it covers nothing.
pub fn cases_in_order(board: Board) -> List<Case> {
  var waiting = board.cases.filter(it => it.progress.counts()).sorted_by(it => it.number)
  var unlisted = Set.of(waiting.map(it => it.number)), listed = List<Case>()
  while not waiting.is_empty() {
    at = waiting.find_where(case => not case.scope.cited_cases().any(it => unlisted.has(it)))
      else panic("no case relies on itself")
    next = waiting.remove(at)
    _ = unlisted.swap_remove(next.number)
    listed.push(next)
  }

  listed
}
