// Starting a plan, and what its lead does to it as a whole.
import calls { Edit, Seen }
import server/backend { Tx, User }
import server/private_rows { Private }
import ../share/patterns { Pattern }
import ../share/plan { Heading, Terms, marks_only }
import ./access { Member }
import ./boards
import ./history
import ./state { Plan, State, Team }

// Whoever starts a plan leads it. Returns its id.
export mutation start(user: User, edit db: State, edit tx: Tx, heading: Heading) -> Text {
  plan_id = tx.new_id()
  db.teams.insert(plan_id, Team { lead_id: user.id, member_ids: [user.id] })
  db.plans.insert(plan_id, Private(plan_id, Plan { heading }))
  history.record(edit db, edit tx, plan_id, "started the plan")
  plan_id
}

export mutation reword(
  user: User,
  edit db: State,
  edit tx: Tx,
  plan_id: Text,
  change: Edit<Heading>,
) -> Heading {
  lead = access.lead(db, user, plan_id)
  saved = lead.plan(db)
  heading = change.over(saved.heading)
  if heading.theorem != saved.heading.theorem { check_no_results(db, lead) }
  db.put_plan(plan_id, Plan { ..saved, heading })
  if heading.title != saved.heading.title {
    history.record(edit db, edit tx, plan_id, "renamed the plan “{heading.title}”")
  }

  if heading.theorem != saved.heading.theorem {
    history.record(edit db, edit tx, plan_id, "reworded the theorem as “{heading.theorem}”")
  }

  heading
}

export mutation set_archived(
  user: User,
  edit db: State,
  edit tx: Tx,
  plan_id: Text,
  is_archived: Bool,
) {
  saved = access.lead(db, user, plan_id).plan(db)
  if is_archived == saved.is_archived { return }
  db.put_plan(plan_id, Plan { ..saved, is_archived })
  deed = if is_archived { "archived the plan" } else { "restored the plan" }
  history.record(edit db, edit tx, plan_id, deed)
}

// Whether the person saw the theorem and the properties as they're saved now.
pub spec fn saw_current_terms(db: State, plan_id: Text, terms: Seen<Terms>) -> Bool {
  db.saved_plan(plan_id) is some(saved)
    and terms.value.theorem == saved.heading.theorem
    and terms.value.properties == saved.properties
}

// Refuses a pattern that was chosen under another theorem, or for other properties.
pub fn check_terms(saved: Plan, terms: Seen<Terms>, pattern: Pattern) {
  claim succeeds
    == (terms.value.theorem == saved.heading.theorem
      and terms.value.properties == saved.properties
      and marks_only(pattern, saved.properties))

  terms.check_unchanged(
    Terms { theorem: saved.heading.theorem, properties: saved.properties },
    message: "The lead has just changed the theorem or its properties. Look again before you go on.",
  )
  if not marks_only(pattern, saved.properties) {
    fail calls.invalid("That marks a property which this plan doesn't have.")
  }
}

// A proof of the old theorem isn't a proof of the new one.
fn check_no_results(db: State, lead: Member) {
  claim fails == db.has_results(lead.plan_id)

  if boards.board_as_marked(db, lead).has_results() {
    fail calls.invalid(
      "The theorem can't be reworded while a case is marked proved or an impossibility is accepted."
    )
  }
}
