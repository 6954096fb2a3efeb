// Who is on a plan's team. Someone who has its link asks to join, and the lead answers.
import calls
import server/backend { Request, Tx, User }
import server/private_rows { Private }
import ./access
import ./account
import ./history
import ./state { State, Team, database }

pub type Admission = not_asked | waiting | admitted

// All that a plan's link tells someone who isn't on its team.
pub data Door { lead_name: Text, admission: Admission }

pub data Applicant { key id: Text, name: Text, email: Text }

export query door(user: User, db: State, plan_id: Text) -> Door {
  team = find_team(db, plan_id)
  Door { lead_name: account.name_of(db, team.lead_id), admission: admission(db, plan_id, user.id) }
}

export mutation ask_to_join(user: User, edit db: State, edit tx: Tx, plan_id: Text) {
  _ = find_team(db, plan_id)
  if admission(db, plan_id, user.id) is not :not_asked { return }
  email = tx.members.get(user.id)?.name else panic("whoever is signed in has an account")
  db.requests.put((plan_id, user.id), Private(plan_id, email))
}

export query applicants(user: User, db: State, plan_id: Text) -> List<Applicant> {
  claim if succeeds { result.is_empty() or db.is_lead(plan_id, user.id) }

  access.member(db, user, plan_id)
    .requests(db)
    .map(((id, email)) => { Applicant { id, name: account.name_of(db, id), email } })
}

// The ids of those on the team whose accounts are disabled. Accounts aren't part of the State, and
// a query that reads them can't take `db`.
export query disabled_members(request: Request, user: User, plan_id: Text) -> List<Text> {
  ids = database.read(request, db => member_ids(user, db, plan_id))
  accounts = database.members()
  ids.filter(id => accounts.get(id)?.disabled == true)
}

pub fn member_ids(user: User, db: State, plan_id: Str) -> List<Text> {
  access.member(db, user, plan_id).team(db).member_ids
}

export mutation let_in(user: User, edit db: State, edit tx: Tx, plan_id: Text, person_id: Text) {
  team = access.lead(db, user, plan_id).team(db)
  if team.member_ids.has(person_id) { return }
  close_request(edit db, plan_id, person_id)
  db.teams.put(plan_id, Team { ..team, member_ids: team.member_ids + [person_id] })
  history.record(edit db, edit tx, plan_id, "let {account.name_of(db, person_id)} in")
}

export mutation turn_away(user: User, edit db: State, plan_id: Text, person_id: Text) {
  _ = access.lead(db, user, plan_id)
  close_request(edit db, plan_id, person_id)
}

// The lead may remove anyone else, and anyone else may leave.
export mutation remove(user: User, edit db: State, edit tx: Tx, plan_id: Text, person_id: Text) {
  member = access.member(db, user, plan_id)
  team = member.team_to_remove_from(db, person_id)
  if not team.member_ids.has(person_id) { return }
  if person_id == team.lead_id { fail calls.invalid("Hand on the lead before you leave.") }
  db.teams.put(plan_id, Team { ..team, member_ids: team.member_ids.filter(id => id != person_id) })
  deed = if person_id == user.id {
    "left the team"
  } else {
    "removed {account.name_of(db, person_id)}"
  }

  history.record(edit db, edit tx, plan_id, deed)
}

export mutation hand_on_lead(
  user: User,
  edit db: State,
  edit tx: Tx,
  plan_id: Text,
  person_id: Text,
) {
  team = access.lead(db, user, plan_id).team(db)
  if not team.member_ids.has(person_id) { fail calls.invalid("They aren't on the team.") }
  if person_id == team.lead_id { return }
  name = account.name_of(db, person_id)
  if tx.members.get(person_id)?.disabled == true {
    fail calls.invalid("{name}'s account is disabled, so they can't be made the lead.")
  }

  db.teams.put(plan_id, Team { ..team, lead_id: person_id })
  history.record(edit db, edit tx, plan_id, "handed the lead to {name}")
}

fn find_team(db: State, plan_id: Str) -> Team {
  db.teams.get(plan_id) else fail calls.not_found("There's no such plan. Check the link.")
}

fn admission(db: State, plan_id: Str, person_id: Str) -> Admission {
  if db.is_on_team(plan_id, person_id) { return :admitted }
  if db.requests.has((plan_id, person_id)) { :waiting } else { :not_asked }
}

fn close_request(edit db: State, plan_id: Str, person_id: Str) {
  if not db.requests.has((plan_id, person_id)) { fail calls.invalid("They aren't asking to join.") }
  db.requests.remove((plan_id, person_id))
}
