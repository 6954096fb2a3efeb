// The rules of NOTES.md that are about saved data. Each compares the State before a change with the
// State after it, and `user_id` is whoever made the change.
part of state

pub State is saved_state.Stored {
  keeps_members = true
  keeps_jobs = true
  staff_role = Role.staff.rank()  // The lowest rank for an export that takes `Staff`.

  // This runs after every change, and nothing is saved if a rule is broken. Each `proved require`
  // also has `stet prove` show that no mutation can break that rule.
  fn rules(before: State, after: State, edit tx: saved_state.Tx) {
    // A new table won't compile until it's listed here, as a reminder to give it a rule.
    State { names, teams: _, plans, requests } = after
    user_id = copy tx.user_id

    only_own_name = names.all_changes(before.names, (id, _, _) => id == user_id)
    tx.guard_rule(
      "only staff can set someone else's name",
      only_own_name or tx.role >= Role.staff.rank(),
    )

    kept_team = tx.keeps_rule(
      "the lead decides who is on the team",
      lead_decides_team(before, after, user_id),
    )
    proved require kept_team

    asks_for_self = requests.all_changes(before.requests, (key, _, request) => {
      key.1 == user_id or (request is none and before.is_lead(key.0, user_id))
    })

    kept_requests =
      tx.keeps_rule("people ask to join for themselves, and the lead answers", asks_for_self)
    proved require kept_requests

    by_lead = plans.all_changes(before.plans, (id, _, _) => after.is_lead(id, user_id))
    kept_plan = tx.keeps_rule("only the lead can change the plan", by_lead)
    proved require kept_plan
  }
}

fn lead_decides_team(before: State, after: State, user_id: Str) -> Bool {
  after.teams.all_changes(before.teams, (plan_id, old_team, new_team) => {
    team = new_team else return false
    previous = old_team else return team.member_ids.all(id => id == user_id)
    if previous.lead_id == user_id {
      team.member_ids.all(id => previous.member_ids.has(id) or before.requests.has((plan_id, id)))
    } else {
      team.lead_id == previous.lead_id
        and team.member_ids == previous.member_ids.filter(id => id != user_id)
    }
  })
}
