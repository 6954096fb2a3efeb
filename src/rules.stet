// The rules of NOTES.md that are about saved data. Each compares the State before a change with the
// State after it, and `user_id` is whoever made the change.
part of state

pub State is saved_state.Stored {
  keeps_members = true
  keeps_jobs = true
  staff_role = Role.staff.rank()  // The lowest rank for an export that takes `Staff`.

  // This runs after every change, and nothing is saved if a rule is broken. Each `proved require`
  // also has `stet prove` show that no mutation can break that rule.
  fn rules(before: State, after: State, edit tx: saved_state.Tx) {
    // A new table won't compile until it's listed here, as a reminder to give it a rule.
    State { names, teams: _, plans, numbers: _, cases: _, impossibilities: _, requests, events } =
      after
    user_id = copy tx.user_id

    only_own_name = names.all_changes(before.names, (id, _, _) => id == user_id)
    tx.guard_rule(
      "only staff can set someone else's name",
      only_own_name or tx.role >= Role.staff.rank(),
    )

    kept_team = tx.keeps_rule(
      "the lead decides who is on the team",
      lead_decides_team(before, after, user_id),
    )
    proved require kept_team

    kept_lead = tx.keeps_rule(
      "the lead is never handed to a disabled account",
      new_leads_are_enabled(before, after, tx.members),
    )
    proved require kept_lead

    asks_for_self = requests.all_changes(before.requests, (key, _, request) => {
      key.1 == user_id or (request is none and before.is_lead(key.0, user_id))
    })

    kept_requests =
      tx.keeps_rule("people ask to join for themselves, and the lead answers", asks_for_self)
    proved require kept_requests

    by_lead = plans.all_changes(before.plans, (id, _, _) => after.is_lead(id, user_id))
    kept_plan = tx.keeps_rule("only the lead can change the plan", by_lead)
    proved require kept_plan

    kept_owner =
      tx.keeps_rule("only its owner can alter a case", owners_alter_cases(before, after, user_id))
    proved require kept_owner

    kept_objections = tx.keeps_rule(
      "only the lead sets a case aside, and only a former member's proved one",
      lead_sets_cases_aside(before, after, user_id),
    )
    proved require kept_objections

    kept_aside = tx.keeps_rule(
      "a case that's set aside stays as it is, until it's taken up unproved",
      cases_stay_set_aside(before, after),
    )
    proved require kept_aside

    kept_proved_marks =
      tx.keeps_rule("widening a case clears its proved mark", widening_clears_proved(before, after))
    proved require kept_proved_marks

    kept_citations = tx.keeps_rule(
      "a citation remembers the marks that its entry had",
      citations_remember_marks(before, after),
    )
    proved require kept_citations

    kept_reliance = tx.keeps_rule(
      "citing less clears a case's proved mark",
      citing_less_clears_proved(before, after),
    )
    proved require kept_reliance

    // This is proved below, in the terms of circles.stet.
    tx.guard_rule("no case relies on itself", closes_no_circle(before, after))

    kept_author = tx.keeps_rule(
      "only its author can alter an impossibility",
      authors_alter_arguments(before, after, user_id),
    )
    proved require kept_author

    kept_verdicts = tx.keeps_rule(
      "each verdict is the lead's, on the argument as it stands",
      lead_gives_verdicts(before, after, user_id),
    )
    proved require kept_verdicts

    kept_marks =
      tx.keeps_rule("only the plan's own properties are marked", marks_fit_plans(before, after))
    proved require kept_marks

    kept_properties =
      tx.keeps_rule("a property that's in use doesn't change", used_properties_stay(before, after))
    proved require kept_properties

    kept_distinct = tx.keeps_rule(
      "a plan's properties have different slots and names",
      properties_stay_distinct(before, after),
    )
    proved require kept_distinct

    kept_theorem = tx.keeps_rule(
      "a theorem that has results doesn't change",
      theorems_with_results_stay(before, after),
    )
    proved require kept_theorem

    kept_numbers = tx.keeps_rule("a number is never used again", numbers_are_new(before, after))
    proved require kept_numbers

    kept_history = tx.keeps_rule(
      "the history is never rewritten",
      events.all_old_rows(before.events, _ => false),
    )
    proved require kept_history

    kept_actor = tx.keeps_rule(
      "a new entry in the history is the writer's own, in their own plan",
      writers_record_themselves(before, after, user_id, tx.now),
    )
    proved require kept_actor

    if not tx.skips_proof {
      proved require withdrawn_stay_withdrawn(before, after)
      proved require history_tells_of_changes(before, after)
      proof other_changes_close_no_circle(before, after)
      proved require if before.is_free_of_circles() { after.is_free_of_circles() }
    }
  }

  // These are also checked of every row when a new release starts, whichever release saved it.
  fn invariants(before: State, after: State, edit checks: saved_state.Checks) {
    kept_count =
      checks.keeps_rule("each number has been given out", numbers_were_given_out(before, after))
    proved require kept_count
  }
}

fn lead_decides_team(before: State, after: State, user_id: Str) -> Bool {
  after.teams.all_changes(before.teams, (plan_id, old_team, new_team) => {
    team = new_team else return false
    previous = old_team else return team.member_ids.all(id => id == user_id)
    if previous.lead_id == user_id {
      team.member_ids.all(id => previous.member_ids.has(id) or before.requests.has((plan_id, id)))
    } else {
      team.lead_id == previous.lead_id
        and team.member_ids == previous.member_ids.filter(id => id != user_id)
    }
  })
}

// A lead who is disabled later stays the lead, and the rest of the team can still leave.
fn new_leads_are_enabled(before: State, after: State, accounts: members.Members) -> Bool {
  after.teams.all_changes(before.teams, (_, old_team, new_team) => {
    (previous, team) = (old_team else return true, new_team else return true)
    team.lead_id == previous.lead_id or accounts.get(team.lead_id)?.disabled != true
  })
}

fn owners_alter_cases(before: State, after: State, user_id: Str) -> Bool {
  after.cases.all_changes(before.cases, (key, old_row, new_row) => {
    if old_row is some(previous) and new_row is some(next) {
      if only_sets_aside(opened(previous), opened(next)) { return true }
    }

    if old_row is some(row) and opened(row).owner_id != user_id { return false }
    if new_row is some(row) and opened(row).owner_id != user_id { return false }
    before.is_on_team(key.0, user_id)
  })
}

fn only_sets_aside(previous: Case, next: Case) -> Bool {
  next.objection is not none and previous == Case { ..next, objection: none }
}

fn lead_sets_cases_aside(before: State, after: State, user_id: Str) -> Bool {
  after.cases.all_changes(before.cases, (key, old_row, new_row) => {
    case = opened(new_row else return true)
    previous = opened(old_row else return case.objection is none)
    if case.objection is none or case.objection == previous.objection { return true }
    before.is_lead(key.0, user_id)
      and previous.is_marked()
      and not before.is_on_team(key.0, previous.owner_id)
      and not after.is_on_team(key.0, previous.owner_id)
  })
}

// `owners_alter_cases` sees to it that only its owner takes a case up again, or withdraws it.
fn cases_stay_set_aside(before: State, after: State) -> Bool {
  after.cases.all_changes(before.cases, (_, old_row, new_row) => {
    (previous, case) = (opened(old_row else return true), opened(new_row else return true))
    previous.objection is none
      or case == previous
      or case == Case { ..previous, is_proved: false, objection: none }
  })
}

// A new case is wider than none, so it starts unproved, unless it's half of a proved one.
fn widening_clears_proved(before: State, after: State) -> Bool {
  after.cases.all_changes(before.cases, (key, old_row, new_row) => {
    case = opened(new_row else return true)
    previous =
      opened(old_row else return not case.is_proved or is_split_off(before, after, key.0, case))
    not (case.is_proved and case.scope.pattern.widens(previous.scope.pattern))
  })
}

// Whether this change divides one of the plan's cases between itself and `added`.
fn is_split_off(before: State, after: State, plan_id: Text, added: Case) -> Bool {
  claim result == any number: Int { is_split_from(before, after, plan_id, number, added) }

  before.cases.all().under(plan_id).to_list().any(((key, whole)) => {
    after.cases.get(key) is some(kept) and are_halves(opened(whole), opened(kept), added)
  })
}

pub spec fn is_split_from(
  before: State,
  after: State,
  plan_id: Text,
  number: Int,
  added: Case,
) -> Bool {
  opaque

  before.saved_case(plan_id, number) is some(whole)
    and after.saved_case(plan_id, number) is some(kept)
    and are_halves(whole, kept, added)
}

fn are_halves(whole: Case, one: Case, other: Case) -> Bool {
  one == whole.with_pattern(one.scope.pattern)
    and other == whole.with_pattern(other.scope.pattern)
    and whole.scope.pattern.is_divided_into(one.scope.pattern, other.scope.pattern)
}

fn citations_remember_marks(before: State, after: State) -> Bool {
  after.cases.all_changes(before.cases, (key, old_row, new_row) => {
    case = opened(new_row else return true)
    are_old_or_current = case.scope.citations.all(citation => {
      (old_row is some(row) and opened(row).scope.citations.has(citation))
        or before.is_current(key.0, citation)
    })

    are_old_or_current or (old_row is none and is_split_off(before, after, key.0, case))
  })
}

// A renewed citation has its entry's present marks, so it cites less just if it was broken.
fn citing_less_clears_proved(before: State, after: State) -> Bool {
  after.cases.all_changes(before.cases, (_, old_row, new_row) => {
    (previous, case) = (opened(old_row else return true), opened(new_row else return true))
    case.scope == previous.scope
      or not (case.is_proved and case.scope.cites_less_than(previous.scope))
  })
}

// Any new circle has to pass through a case that has changed.
fn closes_no_circle(before: State, after: State) -> Bool {
  after.cases.all_changes(before.cases, (key, _, _) => {
    cited = after.cases_cited_by(key.0, key.1)
    not graph.reachable(cited, number => after.cases_cited_by(key.0, number)).has(key.1)
  })
}

fn authors_alter_arguments(before: State, after: State, user_id: Str) -> Bool {
  after.impossibilities.all_changes(before.impossibilities, (key, old_row, new_row) => {
    (previous, next) = (old_row.map(row => opened(row)), new_row.map(row => opened(row)))
    is_only_a_verdict =
      previous?.author_id == next?.author_id and previous?.argument == next?.argument
    if is_only_a_verdict { return true }
    if previous is some(entry) and entry.author_id != user_id { return false }
    if next is some(entry) and entry.author_id != user_id { return false }
    before.is_on_team(key.0, user_id)
  })
}

fn lead_gives_verdicts(before: State, after: State, user_id: Str) -> Bool {
  after.impossibilities.all_changes(before.impossibilities, (key, old_row, new_row) => {
    entry = opened(new_row else return true)
    previous = opened(old_row else return entry.verdict is :pending)
    if entry.argument != previous.argument { return entry.verdict is :pending }
    entry.verdict == previous.verdict or before.is_lead(key.0, user_id)
  })
}

fn marks_fit_plans(before: State, after: State) -> Bool {
  cases_fit = after.cases.all_changes(before.cases, (key, _, row) => {
    after.has_properties_for(key.0, opened(row else return true).scope.pattern)
  })

  cases_fit and after.impossibilities.all_changes(before.impossibilities, (key, _, row) => {
    after.has_properties_for(key.0, opened(row else return true).argument.pattern)
  })
}

// A proof starts from any rows at all, so this lets off a plan that was already wrong. A new plan
// isn't let off, so none can get that way.
fn properties_stay_distinct(before: State, after: State) -> Bool {
  after.plans.all_changes(before.plans, (_, old_row, new_row) => {
    if old_row is some(row) and not are_distinct(opened(row).properties) { return true }
    are_distinct(opened(new_row else return true).properties)
  })
}

fn used_properties_stay(before: State, after: State) -> Bool {
  after.plans.all_changes(before.plans, (plan_id, old_row, new_row) => {
    previous = opened(old_row else return true)
    next = opened(new_row else return false)
    previous.properties.all(it => next.properties.has(it) or not before.is_in_use(plan_id, it.slot))
  })
}

fn theorems_with_results_stay(before: State, after: State) -> Bool {
  after.plans.all_changes(before.plans, (plan_id, old_row, new_row) => {
    previous = opened(old_row else return true)
    next = opened(new_row else return false)
    next.heading.theorem == previous.heading.theorem or not before.has_results(plan_id)
  })
}

// Someone who starts a plan is only on its team afterward, and someone who leaves only beforehand.
fn writers_record_themselves(before: State, after: State, user_id: Str, now: Moment) -> Bool {
  after.events.all_changes(before.events, (key, _, new_row) => {
    event = opened(new_row else return true)
    event.actor_id == user_id
      and event.at == now
      and (before.is_on_team(key.0, user_id) or after.is_on_team(key.0, user_id))
  })
}

// A call that leaves a plan as it was adds nothing to its history.
spec fn history_tells_of_changes(before: State, after: State) -> Bool {
  every key: (Text, Text) {
    if before.events.row(key) is none and after.events.row(key) is not none {
      changes_plan(before, after, key.0)
    }
  }
}

spec fn changes_plan(before: State, after: State, plan_id: Text) -> Bool {
  after.teams.row(plan_id) != before.teams.row(plan_id)
    or after.saved_plan(plan_id) != before.saved_plan(plan_id)
    or any number: Int {
      after.saved_case(plan_id, number) != before.saved_case(plan_id, number)
        or after.saved_impossibility(plan_id, number) != before.saved_impossibility(plan_id, number)
    }
}

// The counts never go back, and whatever is added has a number past them. So a withdrawn entry's
// number, which `numbers_were_given_out` keeps within the counts, can't come up again.
fn numbers_are_new(before: State, after: State) -> Bool {
  counts_only_rise = after.numbers.all_changes(before.numbers, (plan_id, _, _) => {
    (previous, next) = (before.last_numbers(plan_id), after.last_numbers(plan_id))
    previous.case <= next.case and previous.impossibility <= next.impossibility
  })

  cases_are_new = after.cases.all_changes(before.cases, (key, old_row, _) => {
    old_row is not none or key.1 > before.last_numbers(key.0).case
  })

  impossibilities_are_new = after.impossibilities.all_changes(
    before.impossibilities,
    (key, old_row, _) => {
      old_row is not none or key.1 > before.last_numbers(key.0).impossibility
    },
  )

  counts_only_rise and cases_are_new and impossibilities_are_new
}

fn numbers_were_given_out(before: State, after: State) -> Bool {
  cases_were = after.cases.all_changes(before.cases, (key, old_row, _) => {
    old_row is not none or key.1 <= after.last_numbers(key.0).case
  })

  cases_were and after.impossibilities.all_changes(before.impossibilities, (key, old_row, _) => {
    old_row is not none or key.1 <= after.last_numbers(key.0).impossibility
  })
}

// The harm that those two prevent: someone looks up a withdrawn Case 3, and finds another case.
spec fn withdrawn_stay_withdrawn(before: State, after: State) -> Bool {
  every key: (Text, Int) {
    (if before.is_withdrawn_case(key) { after.is_withdrawn_case(key) })
      and (if before.is_withdrawn_impossibility(key) { after.is_withdrawn_impossibility(key) })
  }
}

spec fn State.is_withdrawn_case(self, key: (Text, Int)) -> Bool {
  key.1 <= @last_numbers(key.0).case and @cases.row(key) is none
}

spec fn State.is_withdrawn_impossibility(self, key: (Text, Int)) -> Bool {
  key.1 <= @last_numbers(key.0).impossibility and @impossibilities.row(key) is none
}
