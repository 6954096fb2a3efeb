// Which citations a case may be given.
import calls
import graph
import ../share/entries { Citation, Scope }
import ../share/wording { case_list }
import ./access { Member }
import ./state { State }

// Refuses a new or renewed citation unless it has its entry's present marks. Those that the case
// already has may stay, even if they're broken.
pub fn check_marks(db: State, member: Member, saved: [Citation], wanted: [Citation]) {
  claim succeeds == every citation in wanted {
    saved.has(citation) or db.is_current(member.plan_id, citation)
  }

  for citation in wanted {
    if saved.has(citation) { continue }
    title = citation.entry.title()
    marks = member.marks_of(db, citation.entry)
      else fail calls.invalid("There's no {title} to cite. It may have been withdrawn.")
    if marks != citation.pattern {
      fail calls.invalid(
        "{title} has changed since you chose it. Look again, and renew the citation or drop it."
      )
    }
  }
}

// Refuses citations by which the case with this number would rely on itself. A new case needs no
// such check, since nothing can have cited it yet.
pub fn check_no_circle(db: State, member: Member, number: Int, wanted: Scope) {
  claim if succeeds { db.never_leads_back(member.plan_id, number, wanted) }

  cited = wanted.cited_cases()
  if cited.has(number) { fail calls.invalid("Case {number} can't cite itself.") }
  links = links_between_cases(db, member)
  relied_on = graph.reachable(cited, other => links.get(other) else [])
  if relied_on.has(number) {
    circle = shortest_circle(number, cited, relied_on.keys(), links)
    fail calls.invalid("That would close a circle of {case_list(circle)}, each citing the next.")
  }

  prove db.is_all_relied_on(member.plan_id, wanted, relied_on)
}

// The cases that each of the plan's cases cites, by its number.
fn links_between_cases(db: State, member: Member) -> Map<Int, List<Int>> {
  claim every number: Int {
    every cited: Int {
      if db.cites(member.plan_id, number, cited) {
        result.get(number) is some(targets) and targets.has(cited)
      }
    }
  }

  cases = member.cases(db)
  prove every entry in cases { db.saved_case(member.plan_id, entry.0) == entry.1 }
  Map.of(cases, ((number, case)) => (number, case.scope.cited_cases()))
}

// The circle begins with `number`. `nearest_first` has each case that `cited` leads to.
fn shortest_circle(
  number: Int,
  cited: [Int],
  nearest_first: [Int],
  links: Map<Int, List<Int>>,
) -> List<Int> {
  var way_back = List<Int>(), reached = number
  while not cited.has(reached) {
    reached = nearest_first.first_where(it => links.get(it)?.has(reached) == true)
      else panic("each case was reached from a nearer one")
    way_back.push(reached)
  }

  [number] + way_back.reversed()
}
