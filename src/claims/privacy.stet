// Proves that asking about a plan tells an outsider nothing but who leads it. Nothing calls this.
import calls { CallError }
import error
import server/backend { User }
import ../../share/board { Board }
import ../boards
import ../history { HistoryPage }
import ../state { State }
import ../teams { Applicant, Door }

// Every query that takes a plan's id. Add a case for each new one. `member_ids` is all that
// teams.disabled_members reads of the plan, and it refuses an outsider before any account is read.
pub type Question = board | history(cursor: Text?) | applicants | member_ids | door

type Answer =
  | board(Board)
  | history(HistoryPage)
  | applicants(List<Applicant>)
  | member_ids(List<Text>)
  | door(Door)
  | refused(CallError)
  | failed(error.Error)

fn reply(user: User, db: State, plan_id: Text, question: Question) -> Answer {
  match question {
    :board => :board(boards.one(user, db, plan_id))
    :history(cursor) => :history(history.page(user, db, plan_id, cursor))
    :applicants => :applicants(teams.applicants(user, db, plan_id))
    :member_ids => :member_ids(teams.member_ids(user, db, plan_id))
    :door => :door(teams.door(user, db, plan_id))
  }
}

fn answer(user: User, db: State, plan_id: Text, question: Question) -> Answer {
  reply(user, db, plan_id, question) catch refusal {
    match refusal {
      CallError(reason) => :refused(reason)
      error.Error(reason) => :failed(reason)
    }
  }
}

// Takes any two states that agree on the lead's name, and on whether the user has asked to join.
// `fails nothing` makes sure that refusals are compared too.
pub fn outsider_learns_nothing(
  user: User,
  one: State,
  other: State,
  plan_id: Text,
  question: Question,
) -> ProofOnly<Bool> fails nothing {
  claim result

  known = known_outside(one, plan_id, user.id) else return proof_only(true)
  if known_outside(other, plan_id, user.id) != known { return proof_only(true) }
  (first, second) = (answer(user, one, plan_id, question), answer(user, other, plan_id, question))
  proof_only(identical(first, second))
}

data Known { lead_name: Text?, has_asked: Bool }

// Returns none if there's no such plan, or the user is on its team. This doesn't call `is_on_team`,
// or a mistake there would change the rule along with the code.
fn known_outside(db: State, plan_id: Str, user_id: Str) -> Known? {
  team = try db.teams.get(plan_id)
  if team.member_ids.has(user_id) { return none }
  Known { lead_name: db.names.get(team.lead_id), has_asked: db.requests.has((plan_id, user_id)) }
}
