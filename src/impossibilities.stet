// Researchers argue that some combinations can't occur, and the lead accepts or rejects that.
import calls { Edit, Seen }
import server/backend { Tx, User }
import ../share/board
import ../share/entries { Argument, Reason, Verdict }
import ../share/plan { Terms, marks_only }
import ../share/wording { describe }
import ./access { Member }
import ./boards
import ./history
import ./plans
import ./state { Impossibility, State }

// Returns the new impossibility's number.
export mutation add(
  user: User,
  edit db: State,
  edit tx: Tx,
  plan_id: Text,
  terms: Seen<Terms>,
  argument: Argument,
) -> Int {
  claim succeeds
    == ((old db).is_on_team(plan_id, user.id)
      and plans.saw_current_terms(old db, plan_id, terms)
      and marks_only(argument.pattern, terms.value.properties))
  claim if succeeds {
    db.saved_impossibility(plan_id, result) == Impossibility { author_id: user.id, argument }
  }

  member = access.member(db, user, plan_id)
  plans.check_terms(member.plan(db), terms, argument.pattern)
  number = db.next_impossibility_number(plan_id)
  db.add_impossibility(plan_id, number, Impossibility { author_id: user.id, argument })
  assumed = describe(terms.value.properties, argument.pattern)
  history.record(edit db, edit tx, plan_id, "recorded Impossibility {number} ({assumed})")
  number
}

// The lead's verdict was on the old argument, so any edit sends it back to them.
export mutation revise(
  user: User,
  edit db: State,
  edit tx: Tx,
  plan_id: Text,
  number: Int,
  terms: Seen<Terms>,
  change: Edit<Argument>,
) -> Argument {
  member = access.member(db, user, plan_id)
  saved = member.own_impossibility(db, number)
  argument = change.over(saved.argument)
  if argument == saved.argument { return argument }

  plans.check_terms(member.plan(db), terms, argument.pattern)
  db.put_impossibility(plan_id, number, Impossibility { ..saved, argument, verdict: :pending })
  assumed = describe(terms.value.properties, argument.pattern)
  history.record(edit db, edit tx, plan_id, "revised Impossibility {number} ({assumed})")
  argument
}

export mutation withdraw(
  user: User,
  edit db: State,
  edit tx: Tx,
  plan_id: Text,
  seen: Seen<board.Impossibility>,
) {
  member = access.member(db, user, plan_id)
  number = seen.value.number
  saved = member.own_impossibility(db, number)
  seen.check_unchanged(boards.shown_impossibility(db, member, number, saved))
  db.impossibilities.remove((plan_id, number))
  history.record(edit db, edit tx, plan_id, "withdrew Impossibility {number}")
}

export mutation accept(
  user: User,
  edit db: State,
  edit tx: Tx,
  plan_id: Text,
  terms: Seen<Terms>,
  seen: Seen<board.Impossibility>,
) {
  claim if succeeds { plans.saw_current_terms(old db, plan_id, terms) }
  claim if succeeds { is_decided(old db, db, plan_id, seen.value, :accepted) }

  lead = access.lead(db, user, plan_id)
  deed = "accepted Impossibility {seen.value.number}"
  decide(edit db, edit tx, lead, terms, seen, :accepted, deed)
}

export mutation reject(
  user: User,
  edit db: State,
  edit tx: Tx,
  plan_id: Text,
  terms: Seen<Terms>,
  seen: Seen<board.Impossibility>,
  objection: Reason,
) {
  claim if succeeds { plans.saw_current_terms(old db, plan_id, terms) }
  claim if succeeds {
    is_decided(old db, db, plan_id, seen.value, :rejected(objection))
  }

  lead = access.lead(db, user, plan_id)
  deed = "rejected Impossibility {seen.value.number}: “{objection}”"
  decide(edit db, edit tx, lead, terms, seen, :rejected(objection), deed)
}

// The lead only decides on an argument that they've been shown.
fn decide(
  edit db: State,
  edit tx: Tx,
  lead: Member,
  terms: Seen<Terms>,
  seen: Seen<board.Impossibility>,
  verdict: Verdict,
  deed: Str,
) {
  number = seen.value.number
  saved = lead.impossibility(db, number)
  seen.check_unchanged(boards.shown_impossibility(db, lead, number, saved))
  plans.check_terms(lead.plan(db), terms, saved.argument.pattern)
  if verdict == saved.verdict { return }
  db.put_impossibility(lead.plan_id, number, Impossibility { ..saved, verdict })
  history.record(edit db, edit tx, lead.plan_id, deed)
}

// Whether this verdict was put on the very argument that the lead was shown, and on no other.
spec fn is_decided(
  before: State,
  after: State,
  plan_id: Text,
  shown: board.Impossibility,
  verdict: Verdict,
) -> Bool {
  decided = Impossibility { author_id: shown.author.id, argument: shown.argument, verdict }
  after.saved_impossibility(plan_id, shown.number) == decided
    and after.impossibilities.differs_only_at(before.impossibilities, (plan_id, shown.number))
}
