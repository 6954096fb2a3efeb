// Claims about what a mutation saves. Each function here only calls one, and nothing calls these.
// The claims aren't on the mutations themselves, since the proofs of the rules don't get through
// with them there.
import calls { Edit, Seen }
import server/backend { Tx, User }
import ../../share/board
import ../../share/entries { Argument, Scope }
import ../../share/patterns { Combination, Mark, Slot }
import ../../share/plan { Heading, Meaning, Terms }
import ../cases
import ../impossibilities
import ../plans
import ../properties
import ../state { Case, State }
import ./as_saved { is_saved_as_covered }

// ## An edit is saved whole, as it was sent

pub fn case_edit_is_saved_whole(
  user: User,
  edit db: State,
  edit tx: Tx,
  plan_id: Text,
  number: Int,
  terms: Seen<Terms>,
  warned_of: List<Combination>,
  change: Edit<Scope>,
) -> Scope {
  claim if succeeds {
    (old db).saved_case(plan_id, number) is some(previous)
      and result == change.over(previous.scope)
      and db.saved_case(plan_id, number)?.scope == result
  }

  claim if succeeds {
    identical(db, old db) or plans.saw_current_terms(old db, plan_id, terms)
  }

  cases.revise(user, edit db, edit tx, plan_id, number, terms, warned_of, change)
}

pub fn impossibility_edit_is_saved_whole(
  user: User,
  edit db: State,
  edit tx: Tx,
  plan_id: Text,
  number: Int,
  terms: Seen<Terms>,
  change: Edit<Argument>,
) -> Argument {
  claim if succeeds {
    (old db).saved_impossibility(plan_id, number) is some(previous)
      and result == change.over(previous.argument)
      and db.saved_impossibility(plan_id, number)?.argument == result
  }

  claim if succeeds {
    identical(db, old db) or plans.saw_current_terms(old db, plan_id, terms)
  }

  impossibilities.revise(user, edit db, edit tx, plan_id, number, terms, change)
}

pub fn heading_edit_is_saved_whole(
  user: User,
  edit db: State,
  edit tx: Tx,
  plan_id: Text,
  change: Edit<Heading>,
) -> Heading {
  claim if succeeds {
    (old db).saved_plan(plan_id) is some(previous)
      and result == change.over(previous.heading)
      and db.saved_plan(plan_id)?.heading == result
  }

  plans.reword(user, edit db, edit tx, plan_id, change)
}

pub fn property_edit_is_saved_whole(
  user: User,
  edit db: State,
  edit tx: Tx,
  plan_id: Text,
  slot: Slot,
  change: Edit<Meaning>,
) -> Meaning {
  claim if succeeds {
    saved_meaning(old db, plan_id, slot) is some(previous)
      and result == change.over(previous)
      and saved_meaning(db, plan_id, slot) == result
  }

  properties.reword(user, edit db, edit tx, plan_id, slot, change)
}

spec fn saved_meaning(db: State, plan_id: Text, slot: Slot) -> Meaning? {
  (try db.saved_plan(plan_id)).properties.first_where(it => it.slot == slot)?.meaning
}

// ## A split divides its case exactly, and uncovers nothing

pub fn split_divides_exactly(
  user: User,
  edit db: State,
  edit tx: Tx,
  plan_id: Text,
  terms: Seen<Terms>,
  seen: Seen<board.Case>,
  slot: Slot,
) -> Int {
  spec number = seen.value.number
  spec shown = seen.value.scope
  spec whole = Case { owner_id: user.id, scope: shown, is_proved: seen.value.progress is :proved }

  // It's the very case that the page sent, and it leaves one of the plan's properties open.
  claim if succeeds {
    (old db).saved_case(plan_id, number) == whole
      and shown.pattern.marks[slot] == :either
      and any property in terms.value.properties { property.slot == slot }
  }

  claim if succeeds {
    db.saved_case(plan_id, number) is some(kept) and is_half_of(whole, slot, :yes, kept)
  }

  claim if succeeds {
    db.saved_case(plan_id, result) is some(added) and is_half_of(whole, slot, :no, added)
  }

  claim if succeeds {
    (old db).saved_case(plan_id, result) is none and every other: Int {
      other == number
        or other == result
        or db.saved_case(plan_id, other) == (old db).saved_case(plan_id, other)
    }
  }

  // Each of the case's combinations is in just one half, and no other is in either.
  claim if succeeds {
    every combination: Combination {
      in_kept = db.saved_case(plan_id, number)?.scope.pattern.covers(combination) == true
      in_added = db.saved_case(plan_id, result)?.scope.pattern.covers(combination) == true
      if shown.pattern.covers(combination) {
        in_kept != in_added
      } else {
        not in_kept and not in_added
      }
    }
  }

  // A mutation is saved in one step, so there's no moment between these two.
  claim if succeeds {
    every combination: Combination {
      is_saved_as_covered(db, plan_id, combination)
        == is_saved_as_covered(old db, plan_id, combination)
    }
  }

  cases.split(user, edit db, edit tx, plan_id, terms, seen, slot)
}

// Whether `half` has this mark in this slot, and is otherwise just like `whole`.
spec fn is_half_of(whole: Case, slot: Slot, mark: Mark, half: Case) -> Bool {
  half == Case { ..whole, scope: Scope { ..whole.scope, pattern: half.scope.pattern } }
    and every at: Slot {
      half.scope.pattern.marks[at] == if at == slot { mark } else { whole.scope.pattern.marks[at] }
    }
}
