// What it means for cases to rely on themselves, and the changes that can't bring that about.
part of state

pub spec fn State.cites(self, plan_id: Text, number: Int, cited: Int) -> Bool {
  @saved_case(plan_id, number) is some(case)
    and any citation in case.scope.citations { citation.entry == :case(cited) }
}

// Each of these cases cites one of them. That's true of any circle, of one case or of many.
spec fn State.is_circular(self, plan_id: Text, numbers: [Int]) -> Bool {
  numbers.size > 0 and every number in numbers {
    any cited in numbers { @cites(plan_id, number, cited) }
  }
}

// No case relies on itself. Nor does any have or cite a number that's yet to be given out, which is
// why a new case can't close a circle.
pub spec fn State.is_free_of_circles(self) -> Bool {
  opaque

  has_no_circle = every plan_id: Text {
    every numbers: List<Int> { not @is_circular(plan_id, numbers) }
  }

  has_no_circle and every plan_id: Text {
    every number: Int { @uses_given_numbers(plan_id, number) }
  }
}

spec fn State.uses_given_numbers(self, plan_id: Text, number: Int) -> Bool {
  last = @last_numbers(plan_id).case
  (if @saved_case(plan_id, number) is not none { number <= last }) and every cited: Int {
    if @cites(plan_id, number, cited) { cited <= last }
  }
}

// This goes for a release from before citations too, since a start checks its numbers.
pub proof fn starts_without_circles() { claim State {}.is_free_of_circles() }

spec fn leaves_citations_alone(before: State, after: State) -> Bool {
  every plan_id: Text {
    before.last_numbers(plan_id).case <= after.last_numbers(plan_id).case and every number: Int {
      if after.saved_case(plan_id, number) is some(case) {
        before.saved_case(plan_id, number)?.scope.citations == case.scope.citations
      }
    }
  }
}

proof fn other_changes_close_no_circle(before: State, after: State) {
  claim if before.is_free_of_circles() and leaves_citations_alone(before, after) {
    after.is_free_of_circles()
  }

  if not leaves_citations_alone(before, after) { return }
  prove every plan_id: Text {
    every numbers: List<Int> {
      if after.is_circular(plan_id, numbers) { before.is_circular(plan_id, numbers) }
    }
  }
}

// Whether `relied_on` has every case that `scope` relies on, directly or through others.
pub spec fn State.is_all_relied_on(self, plan_id: Text, scope: Scope, relied_on: Set<Int>) -> Bool {
  has_direct = every citation in scope.citations {
    if citation.entry is :case(cited) { relied_on.has(cited) }
  }

  has_direct and every other in relied_on {
    every cited: Int {
      if @cites(plan_id, other, cited) { relied_on.has(cited) }
    }
  }
}

pub spec fn State.never_leads_back(self, plan_id: Text, number: Int, scope: Scope) -> Bool {
  opaque

  any relied_on: Set<Int> {
    @is_all_relied_on(plan_id, scope, relied_on) and not relied_on.has(number)
  }
}

pub proof fn revising_closes_no_circle(
  before: State,
  after: State,
  plan_id: Text,
  number: Int,
  scope: Scope,
) {
  require after.cases.differs_only_at(before.cases, (plan_id, number))
    and identical(after.numbers, before.numbers)
    and after.saved_case(plan_id, number)?.scope == scope
  require before.saved_case(plan_id, number) is some(previous)
    and every citation in scope.citations {
      previous.scope.citations.has(citation) or before.is_current(plan_id, citation)
    }

  require before.never_leads_back(plan_id, number, scope)
  claim if before.is_free_of_circles() { after.is_free_of_circles() }

  // A circle through this case would go on among those that it relies on, which haven't changed.
  prove every relied_on: Set<Int> {
    if before.is_all_relied_on(plan_id, scope, relied_on) and not relied_on.has(number) {
      every id: Text {
        every numbers: List<Int> {
          if after.is_circular(id, numbers) {
            before.is_circular(id, numbers)
              or before.is_circular(id, numbers.filter(it => relied_on.has(it)))
          }
        }
      }
    }
  }
}

pub proof fn claiming_closes_no_circle(before: State, after: State, plan_id: Text, number: Int) {
  require after.cases.differs_only_at(before.cases, (plan_id, number))
    and after.numbers.differs_only_at(before.numbers, plan_id)
    and before.last_numbers(plan_id).case < number <= after.last_numbers(plan_id).case
  require every cited: Int {
    if after.cites(plan_id, number, cited) { before.saved_case(plan_id, cited) is not none }
  }

  claim if before.is_free_of_circles() { after.is_free_of_circles() }

  if not before.is_free_of_circles() { return }
  prove every other: Int { not after.cites(plan_id, other, number) }

  // Nothing cites the new case, so a circle would still be one without it.
  prove every id: Text {
    every numbers: List<Int> {
      if after.is_circular(id, numbers) {
        before.is_circular(id, numbers)
          or before.is_circular(id, numbers.filter(it => it != number))
      }
    }
  }
}

pub proof fn splitting_closes_no_circle(
  before: State,
  after: State,
  plan_id: Text,
  number: Int,
  new_number: Int,
) {
  require after.numbers.differs_only_at(before.numbers, plan_id)
    and before.last_numbers(plan_id).case < new_number <= after.last_numbers(plan_id).case
  require every id: Text {
    every other: Int {
      if after.saved_case(id, other) is some(case) {
        source = if id == plan_id and other == new_number { number } else { other }
        before.saved_case(id, source)?.scope.citations == case.scope.citations
      }
    }
  }

  claim if before.is_free_of_circles() { after.is_free_of_circles() }

  if not before.is_free_of_circles() { return }
  prove every other: Int { not before.cites(plan_id, other, new_number) }
  prove every other: Int {
    every cited: Int {
      if after.cites(plan_id, other, cited) {
        before.cites(plan_id, if other == new_number { number } else { other }, cited)
      }
    }
  }

  prove every other: Int { not after.cites(plan_id, other, new_number) }

  // Nothing cites the new half, so a circle would still be one without it.
  prove every id: Text {
    every numbers: List<Int> {
      if after.is_circular(id, numbers) {
        before.is_circular(id, numbers)
          or before.is_circular(id, numbers.filter(it => it != new_number))
      }
    }
  }
}
