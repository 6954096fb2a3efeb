// A whole plan, as one member of its team is shown it.
import ./entries { Argument, Reason, Scope, Verdict }
import ./patterns { Slot }
import ./plan { Heading, Property, Terms }

pub data Person { key id: Text, name: Text }

// A case is abandoned if its owner left the team before proving it. If they left after that, the
// lead may set it aside.
pub type Progress = working | proved | abandoned | set_aside(Reason)

pub table Progress.label(self) -> Literal {
  :working      => "In progress"
  :proved       => "Proved"
  :abandoned    => "Abandoned"
  :set_aside(_) => "Set aside"
}

// Whether such a case covers anything.
pub fn Progress.counts(self) -> Bool { self is :working | :proved }

pub data Case { key number: Int, owner: Person, scope: Scope, progress: Progress, is_mine: Bool }

pub data Impossibility {
  key number: Int,
  author: Person,
  argument: Argument,
  verdict: Verdict,
  is_mine: Bool,
}

pub data Board {
  key id: Text,
  heading: Heading,
  properties: List<Property>,
  is_archived: Bool,
  team: List<Person>,
  lead: Person,
  me: Person,
  is_led_by_me: Bool,
  cases: List<Case> = [],
  impossibilities: List<Impossibility> = [],
}

pub fn Board.terms(self) -> Terms { Terms { theorem: @heading.theorem, properties: @properties } }

// Whether any case, citation or impossibility marks this property as true or false.
pub fn Board.is_in_use(self, slot: Slot) -> Bool {
  @cases.any(it => it.scope.mentions(slot))
    or @impossibilities.any(it => it.argument.pattern.mentions(slot))
}

pub fn Board.may_set_aside(self, case: Case) -> Bool {
  @is_led_by_me and case.progress is :proved and not @team.any(it => it.id == case.owner.id)
}

// Whether anything has been proved or accepted under the theorem as it's worded now.
pub fn Board.has_results(self) -> Bool {
  @cases.any(it => it.progress is :proved) or @impossibilities.any(it => it.verdict is :accepted)
}
