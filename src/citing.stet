// Which citations a case may be given.
import calls
import ../share/entries { Citation }
import ./access { Member }
import ./state { State }

// Refuses a new or renewed citation unless it has its entry's present marks. Those that the case
// already has may stay, even if they're broken.
pub fn check_marks(db: State, member: Member, saved: [Citation], wanted: [Citation]) {
  claim succeeds == every citation in wanted {
    saved.has(citation) or db.is_current(member.plan_id, citation)
  }

  for citation in wanted {
    if saved.has(citation) { continue }
    title = citation.entry.title()
    marks = member.marks_of(db, citation.entry)
      else fail calls.invalid("There's no {title} to cite. It may have been withdrawn.")
    if marks != citation.pattern {
      fail calls.invalid(
        "{title} has changed since you chose it. Look again, and renew the citation or drop it."
      )
    }
  }
}
