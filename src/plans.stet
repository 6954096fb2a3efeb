// Starting a plan, and listing one's own.
import server/backend { Tx, User }
import server/private_rows { Private }
import ../share/plan { Heading }
import ./access
import ./state { Plan, State, Team }

pub data ListedPlan { key id: Text, heading: Heading }

export query mine(user: User, db: State) -> List<ListedPlan> {
  access.plan_ids(db, user).map(id => {
    ListedPlan { id, heading: access.member(db, user, id).plan(db).heading }
  })
}

// Whoever starts a plan leads it. Returns its id.
export mutation start(user: User, edit db: State, edit tx: Tx, heading: Heading) -> Text {
  plan_id = tx.new_id()
  db.teams.insert(plan_id, Team { lead_id: user.id, member_ids: [user.id] })
  db.plans.insert(plan_id, Private(plan_id, Plan { heading }))
  plan_id
}
