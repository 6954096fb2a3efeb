// Claiming a case, what its owner does with it, and setting it aside once they've gone.
import calls { Edit, Seen }
import server/backend { Tx, User }
import ../share/board { Board }
import ../share/entries { Reason, Scope }
import ../share/narrowing
import ../share/patterns { Combination, Pattern, Slot, is_part_of }
import ../share/plan { Terms, marks_only }
import ./access { Member }
import ./boards
import ./citing
import ./deeds { cost }
import ./history
import ./plans
import ./state { Case, State }

// Returns the new case's number.
export mutation add(
  user: User,
  edit db: State,
  edit tx: Tx,
  plan_id: Text,
  terms: Seen<Terms>,
  scope: Scope,
) -> Int {
  claim succeeds
    == ((old db).is_on_team(plan_id, user.id)
      and plans.saw_current_terms(old db, plan_id, terms)
      and marks_only(scope.pattern, terms.value.properties)
      and every citation in scope.citations { (old db).is_current(plan_id, citation) })
  claim if succeeds {
    db.saved_case(plan_id, result) == Case { owner_id: user.id, scope }
  }

  member = access.member(db, user, plan_id)
  plans.check_terms(member.plan(db), terms, scope.pattern)
  citing.check_marks(db, member, [], scope.citations)
  number = db.next_case_number(plan_id)
  db.add_case(plan_id, number, Case { owner_id: user.id, scope })
  history.record(edit db, edit tx, plan_id, deeds.claiming(terms.value.properties, number, scope))
  proof state.claiming_closes_no_circle(old db, db, plan_id, number)
  number
}

// `warned_of` has the combinations that the owner was told this would uncover.
export mutation revise(
  user: User,
  edit db: State,
  edit tx: Tx,
  plan_id: Text,
  number: Int,
  terms: Seen<Terms>,
  warned_of: List<Combination>,
  change: Edit<Scope>,
) -> Scope {
  member = access.member(db, user, plan_id)
  saved = case_to_change(db, member, number)
  scope = change.over(saved.scope)
  if scope == saved.scope { return scope }

  plans.check_terms(member.plan(db), terms, scope.pattern)
  citing.check_marks(db, member, saved.scope.citations, scope.citations)
  citing.check_no_circle(db, member, number, scope)
  current = boards.board_as_marked(db, member)
  uncovered = check_warned(current, number, scope.pattern, warned_of)
  db.put_case(plan_id, number, with_scope(saved, scope))
  deed = deeds.revising(current.properties, number, saved, scope, uncovered)
  history.record(edit db, edit tx, plan_id, deed)

  // Only a hint, which repeats `with_scope`'s claim of the saved row. Without it, the prover can't
  // show that this mutation keeps the rule that widening clears the mark.
  prove db.saved_case(plan_id, number) is some(case)
    and not (case.is_proved and case.scope.pattern.widens(saved.scope.pattern))
  proof state.revising_closes_no_circle(old db, db, plan_id, number, scope)
  scope
}

// The case keeps the half where the property in `slot` is true. Returns the other half's number.
export mutation split(
  user: User,
  edit db: State,
  edit tx: Tx,
  plan_id: Text,
  terms: Seen<Terms>,
  seen: Seen<board.Case>,
  slot: Slot,
) -> Int {
  claim if succeeds { plans.saw_current_terms(old db, plan_id, terms) }

  member = access.member(db, user, plan_id)
  number = seen.value.number
  saved = case_to_change(db, member, number)
  seen.check_unchanged(boards.case_as_marked(db, member, number, saved))
  (kept, other) = saved.scope.pattern.halves(slot)
  plans.check_terms(member.plan(db), terms, kept)
  if saved.scope.pattern.mentions(slot) {
    fail calls.invalid("Case {number} already marks that property.")
  }

  new_number = db.next_case_number(plan_id)
  db.put_case(plan_id, number, saved.with_pattern(kept))
  db.add_case(plan_id, new_number, saved.with_pattern(other))
  deed = deeds.splitting(terms.value.properties, number, kept, new_number, other)
  history.record(edit db, edit tx, plan_id, deed)

  // What the rules need to know. Each lemma is inside a `by`, so that it doesn't slow the others.
  prove (old db).is_on_team(plan_id, user.id) and db.is_on_team(plan_id, user.id)
  prove db.saved_case(plan_id, number) is some(case)
    and db.has_properties_for(plan_id, case.scope.pattern)
  prove db.saved_case(plan_id, new_number) is some(case)
      and db.has_properties_for(plan_id, case.scope.pattern)
      and state.is_split_from(old db, db, plan_id, number, case) by {
    patterns.halves_divide(saved.scope.pattern, slot)
  }

  prove if (old db).is_free_of_circles() { db.is_free_of_circles() } by {
    state.splitting_closes_no_circle(old db, db, plan_id, number, new_number)
  }

  new_number
}

// This takes the case as it was seen, so that an old screen can't mark a wider one as proved.
export mutation set_proved(
  user: User,
  edit db: State,
  edit tx: Tx,
  plan_id: Text,
  terms: Seen<Terms>,
  seen: Seen<board.Case>,
  is_proved: Bool,
) {
  claim if succeeds { plans.saw_current_terms(old db, plan_id, terms) }
  claim if succeeds {
    db.saved_case(plan_id, seen.value.number)
      == Case { owner_id: user.id, scope: seen.value.scope, is_proved }
  }

  member = access.member(db, user, plan_id)
  number = seen.value.number
  saved = case_to_change(db, member, number)
  seen.check_unchanged(boards.case_as_marked(db, member, number, saved))
  plans.check_terms(member.plan(db), terms, saved.scope.pattern)
  if is_proved == saved.is_proved { return }
  db.put_case(plan_id, number, Case { ..saved, is_proved })
  mark = if is_proved { "proved" } else { "not proved" }
  history.record(edit db, edit tx, plan_id, "marked Case {number} as {mark}")
}

export mutation withdraw(
  user: User,
  edit db: State,
  edit tx: Tx,
  plan_id: Text,
  seen: Seen<board.Case>,
  warned_of: List<Combination>,
) {
  member = access.member(db, user, plan_id)
  number = seen.value.number
  saved = member.own_case(db, number)
  seen.check_unchanged(boards.case_as_marked(db, member, number, saved))
  uncovered = check_warned(boards.board_as_marked(db, member), number, none, warned_of)
  db.cases.remove((plan_id, number))
  history.record(edit db, edit tx, plan_id, "withdrew Case {number}{cost(uncovered)}")
}

// The lead's verdict on a former member's proof. `warned_of` is as for `revise`.
export mutation set_aside(
  user: User,
  edit db: State,
  edit tx: Tx,
  plan_id: Text,
  terms: Seen<Terms>,
  seen: Seen<board.Case>,
  warned_of: List<Combination>,
  objection: Reason,
) {
  claim if succeeds { plans.saw_current_terms(old db, plan_id, terms) }
  claim if succeeds {
    shown = seen.value
    db.saved_case(plan_id, shown.number)
        == Case { owner_id: shown.owner.id, scope: shown.scope, is_proved: true, objection }
      and db.cases.differs_only_at((old db).cases, (plan_id, shown.number))
  }

  lead = access.lead(db, user, plan_id)
  number = seen.value.number
  saved = lead.case(db, number)
  seen.check_unchanged(boards.case_as_marked(db, lead, number, saved))
  plans.check_terms(lead.plan(db), terms, saved.scope.pattern)
  if db.is_on_team(plan_id, saved.owner_id) {
    fail calls.invalid("A case can't be set aside while its owner is on the team.")
  }

  if not saved.is_marked() { fail calls.invalid("Only a proved case can be set aside.") }
  uncovered = check_warned(boards.board_as_marked(db, lead), number, none, warned_of)
  db.put_case(plan_id, number, Case { ..saved, objection })
  deed = "set Case {number} aside{cost(uncovered)}: “{objection}”"
  history.record(edit db, edit tx, plan_id, deed)
}

// The theorem may have been reworded since the case was set aside, so this takes the terms.
export mutation take_up(
  user: User,
  edit db: State,
  edit tx: Tx,
  plan_id: Text,
  terms: Seen<Terms>,
  seen: Seen<board.Case>,
) {
  claim if succeeds { plans.saw_current_terms(old db, plan_id, terms) }
  claim if succeeds {
    db.saved_case(plan_id, seen.value.number) == Case { owner_id: user.id, scope: seen.value.scope }
  }

  member = access.member(db, user, plan_id)
  number = seen.value.number
  saved = member.own_case(db, number)
  seen.check_unchanged(boards.case_as_marked(db, member, number, saved))
  plans.check_terms(member.plan(db), terms, saved.scope.pattern)
  if saved.objection is none { fail calls.invalid("This case hasn't been set aside.") }
  db.put_case(plan_id, number, Case { ..saved, is_proved: false, objection: none })
  history.record(edit db, edit tx, plan_id, "took Case {number} up again")
}

fn case_to_change(db: State, member: Member, number: Int) -> Case {
  saved = member.own_case(db, number)
  if saved.objection is not none {
    fail calls.invalid("This case has been set aside. Take it up again before you change it.")
  }

  saved
}

fn with_scope(saved: Case, scope: Scope) -> Case {
  // Just when the mark is kept, in words that share no helper with the code. Unlike the rules, this
  // also says that no other edit clears it.
  claim result.is_proved == (saved.is_proved and is_also_proved(scope, saved.scope))

  // The harm: a mark that stays on a case which its proof doesn't fit. This is in the words of
  // rules.stet, so it's still ruled out if `is_also_proved` is worded too loosely.
  claim if result.is_proved {
    not scope.pattern.widens(saved.scope.pattern) and not scope.cites_less_than(saved.scope)
  }

  Case { ..saved, scope, is_proved: saved.is_proved and not scope.needs_new_proof(saved.scope) }
}

// A proof of a case is also a proof of any part of it, and of nothing more. It may have used any
// part of what it cited.
spec fn is_also_proved(scope: Scope, proved: Scope) -> Bool {
  opaque

  is_part_of(scope.pattern, proved.pattern) and every earlier in proved.citations {
    any later in scope.citations {
      later.entry == earlier.entry and is_part_of(earlier.pattern, later.pattern)
    }
  }
}

// Without this, two people could step back from an overlap at once, each leaving it to the other.
// Returns how many combinations are uncovered.
fn check_warned(current: Board, number: Int, kept: Pattern?, warned_of: [Combination]) -> Size {
  claim succeeds
    == every gap in narrowing.uncovered_by(current, number, kept) { warned_of.has(gap) }

  uncovered = narrowing.uncovered_by(current, number, kept)
  if uncovered.any(it => not warned_of.has(it)) {
    fail calls.invalid(
      "The plan has just changed, and this would now uncover more than you were shown. Look again before you go on."
    )
  }

  uncovered.size
}
