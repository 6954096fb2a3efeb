// Which citations a case may be given.
import calls
import graph
import ../share/entries { Citation, Scope }
import ../share/wording { case_list }
import ./access { Member }
import ./state { State }

// Refuses a new or renewed citation unless it has its entry's present marks. Those that the case
// already has may stay, even if they're broken.
pub fn check_marks(db: State, member: Member, saved: [Citation], wanted: [Citation]) {
  claim succeeds == every citation in wanted {
    saved.has(citation) or db.is_current(member.plan_id, citation)
  }

  for citation in wanted {
    if saved.has(citation) { continue }
    title = citation.entry.title()
    marks = member.marks_of(db, citation.entry)
      else fail calls.invalid("There's no {title} to cite. It may have been withdrawn.")
    if marks != citation.pattern {
      fail calls.invalid(
        "{title} has changed since you chose it. Look again, and renew the citation or drop it."
      )
    }
  }
}

// Refuses citations by which the case with this number would rely on itself. A new case needs no
// such check, since nothing can have cited it yet.
pub fn check_no_circle(db: State, member: Member, number: Int, wanted: Scope) {
  cited = wanted.cited_cases()
  if cited.has(number) { fail calls.invalid("Case {number} can't cite itself.") }
  relied_on = graph.reachable(cited, other => member.cases_cited_by(db, other))
  if relied_on.has(number) {
    links = relied_on.keys().map(other => (other, member.cases_cited_by(db, other)))
    fail calls.invalid(
      "That would close a circle of {case_list(shortest_circle(number, cited, links))}, each citing the next."
    )
  }
}

// The circle begins with `number`. `links` has each case that `cited` leads to, nearest first, with
// the cases that it cites.
fn shortest_circle(number: Int, cited: [Int], links: [(Int, List<Int>)]) -> List<Int> {
  var way_back = List<Int>(), reached = number
  while not cited.has(reached) {
    reached = links.first_where(((_, targets)) => targets.has(reached))?.0
      else panic("each case was reached from a nearer one")
    way_back.push(reached)
  }

  [number] + way_back.reversed()
}
