// Proves that each edit is saved whole, as it was sent. Nothing calls this. The claims aren't on
// the mutations themselves, since the proofs of the rules don't get through with them there.
import calls { Edit, Seen }
import server/backend { Tx, User }
import ../share/entries { Argument, Scope }
import ../share/patterns { Combination, Slot }
import ../share/plan { Heading, Meaning, Terms }
import ./cases
import ./impossibilities
import ./plans
import ./properties
import ./state { State }

pub fn of_case(
  user: User,
  edit db: State,
  edit tx: Tx,
  plan_id: Text,
  number: Int,
  terms: Seen<Terms>,
  warned_of: List<Combination>,
  change: Edit<Scope>,
) -> Scope {
  claim if succeeds {
    (old db).saved_case(plan_id, number) is some(previous)
      and result == change.over(previous.scope)
      and db.saved_case(plan_id, number)?.scope == result
  }

  claim if succeeds {
    identical(db, old db) or plans.saw_current_terms(old db, plan_id, terms)
  }

  cases.revise(user, edit db, edit tx, plan_id, number, terms, warned_of, change)
}

pub fn of_impossibility(
  user: User,
  edit db: State,
  edit tx: Tx,
  plan_id: Text,
  number: Int,
  terms: Seen<Terms>,
  change: Edit<Argument>,
) -> Argument {
  claim if succeeds {
    (old db).saved_impossibility(plan_id, number) is some(previous)
      and result == change.over(previous.argument)
      and db.saved_impossibility(plan_id, number)?.argument == result
  }

  claim if succeeds {
    identical(db, old db) or plans.saw_current_terms(old db, plan_id, terms)
  }

  impossibilities.revise(user, edit db, edit tx, plan_id, number, terms, change)
}

pub fn of_heading(
  user: User,
  edit db: State,
  edit tx: Tx,
  plan_id: Text,
  change: Edit<Heading>,
) -> Heading {
  claim if succeeds {
    (old db).saved_plan(plan_id) is some(previous)
      and result == change.over(previous.heading)
      and db.saved_plan(plan_id)?.heading == result
  }

  plans.reword(user, edit db, edit tx, plan_id, change)
}

pub fn of_property(
  user: User,
  edit db: State,
  edit tx: Tx,
  plan_id: Text,
  slot: Slot,
  change: Edit<Meaning>,
) -> Meaning {
  claim if succeeds {
    saved_meaning(old db, plan_id, slot) is some(previous)
      and result == change.over(previous)
      and saved_meaning(db, plan_id, slot) == result
  }

  properties.reword(user, edit db, edit tx, plan_id, slot, change)
}

spec fn saved_meaning(db: State, plan_id: Text, slot: Slot) -> Meaning? {
  (try db.saved_plan(plan_id)).properties.first_where(it => it.slot == slot)?.meaning
}
