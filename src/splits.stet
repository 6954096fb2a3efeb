// Proves what a split does. Nothing calls this. As in edits.stet, the claims are kept off the
// mutation, where they'd burden the proofs of the rules.
import calls { Seen }
import server/backend { Tx, User }
import ../share/board
import ../share/entries { Scope }
import ../share/patterns { Combination, Mark, Slot }
import ../share/plan { Terms }
import ./as_saved { is_saved_as_covered }
import ./cases
import ./state { Case, State }

pub fn of_case(
  user: User,
  edit db: State,
  edit tx: Tx,
  plan_id: Text,
  terms: Seen<Terms>,
  seen: Seen<board.Case>,
  slot: Slot,
) -> Int {
  spec number = seen.value.number
  spec shown = seen.value.scope
  spec whole = Case { owner_id: user.id, scope: shown, is_proved: seen.value.progress is :proved }

  // It's the very case that the page sent, and it leaves one of the plan's properties open.
  claim if succeeds {
    (old db).saved_case(plan_id, number) == whole
      and shown.pattern.marks[slot] == :either
      and any property in terms.value.properties { property.slot == slot }
  }

  claim if succeeds {
    db.saved_case(plan_id, number) is some(kept) and is_half_of(whole, slot, :yes, kept)
  }

  claim if succeeds {
    db.saved_case(plan_id, result) is some(added) and is_half_of(whole, slot, :no, added)
  }

  claim if succeeds {
    (old db).saved_case(plan_id, result) is none and every other: Int {
      other == number
        or other == result
        or db.saved_case(plan_id, other) == (old db).saved_case(plan_id, other)
    }
  }

  // Each of the case's combinations is in just one half, and no other is in either.
  claim if succeeds {
    every combination: Combination {
      in_kept = db.saved_case(plan_id, number)?.scope.pattern.covers(combination) == true
      in_added = db.saved_case(plan_id, result)?.scope.pattern.covers(combination) == true
      if shown.pattern.covers(combination) {
        in_kept != in_added
      } else {
        not in_kept and not in_added
      }
    }
  }

  // A mutation is saved in one step, so there's no moment between these two.
  claim if succeeds {
    every combination: Combination {
      is_saved_as_covered(db, plan_id, combination)
        == is_saved_as_covered(old db, plan_id, combination)
    }
  }

  cases.split(user, edit db, edit tx, plan_id, terms, seen, slot)
}

// Whether `half` has this mark in this slot, and is otherwise just like `whole`.
spec fn is_half_of(whole: Case, slot: Slot, mark: Mark, half: Case) -> Bool {
  half == Case { ..whole, scope: Scope { ..whole.scope, pattern: half.scope.pattern } }
    and every at: Slot {
      half.scope.pattern.marks[at] == if at == slot { mark } else { whole.scope.pattern.marks[at] }
    }
}
