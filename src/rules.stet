// The rules of NOTES.md that are about saved data. Each is checked on every change, and a
// `proved require` also has `stet prove` show that no mutation can break it.
part of state

fn name_rules(before: State, after: State, edit tx: saved_state.Tx) {
  only_own_name = after.names.all_changes(before.names, (id, _, _) => id == tx.user_id)
  tx.guard_rule(
    "only staff can set someone else's name",
    only_own_name or tx.role >= Role.staff.rank(),
  )
}

fn team_rules(before: State, after: State, edit tx: saved_state.Tx) {
  by_lead = after.teams.all_changes(before.teams, (_, old_team, new_team) => {
    team = new_team else return false
    previous = old_team else return team.member_ids.all(id => id == tx.user_id)
    previous.lead_id == tx.user_id
  })

  kept_by_lead = tx.keeps_rule("only the lead can change the team", by_lead)
  proved require kept_by_lead
}

fn plan_rules(before: State, after: State, edit tx: saved_state.Tx) {
  by_lead = after.plans.all_changes(before.plans, (id, _, _) => after.is_lead(id, tx.user_id))
  kept_by_lead = tx.keeps_rule("only the lead can change the plan", by_lead)
  proved require kept_by_lead
}
