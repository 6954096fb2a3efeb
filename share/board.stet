// A whole plan, as one member of its team is shown it.
import ./entries { Argument, Entry, Reason, Scope, Verdict }
import ./patterns { Pattern, Slot }
import ./plan { Heading, Property, Terms }

pub data Person { key id: Text, name: Text }

// A case that's marked proved is only conditional while any of its citations isn't in order. A case
// is abandoned if its owner left the team before marking it. If they left after that, the lead may
// set it aside.
pub type Progress = working | conditional | proved | abandoned | set_aside(Reason)

pub table Progress.label(self) -> Literal {
  :working      => "In progress"
  :conditional  => "Conditional"
  :proved       => "Proved"
  :abandoned    => "Abandoned"
  :set_aside(_) => "Set aside"
}

// Whether such a case covers anything.
pub fn Progress.counts(self) -> Bool { self is :working | :conditional | :proved }

// Whether it has a proved mark that hasn't been set aside.
pub fn Progress.is_marked(self) -> Bool { self is :conditional | :proved }

pub data Case { key number: Int, owner: Person, scope: Scope, progress: Progress, is_mine: Bool }

// The page is sent each case "as counted", where `:proved` means that it counts as proved. This
// gives it "as marked", which takes its citations on trust, so any marked case is `:proved`. A
// decision depends on this form, so that nothing that's done to a cited entry stops it.
pub fn Case.as_marked(self) -> Case {
  Case { ..self, progress: if @progress is :conditional { :proved } else { @progress } }
}

pub fn Case.is_mine_to_prove(self) -> Bool { @is_mine and @progress is :working | :conditional }

pub data Impossibility {
  key number: Int,
  author: Person,
  argument: Argument,
  verdict: Verdict,
  is_mine: Bool,
}

pub data Board {
  key id: Text,
  heading: Heading,
  properties: List<Property>,
  is_archived: Bool,
  team: List<Person>,
  lead: Person,
  me: Person,
  is_led_by_me: Bool,
  cases: List<Case> = [],
  impossibilities: List<Impossibility> = [],
}

pub fn Board.terms(self) -> Terms { Terms { theorem: @heading.theorem, properties: @properties } }

// These three give none if the entry has been withdrawn.
pub fn Board.case(self, number: Int) -> read Case? { @cases.first_where(it => it.number == number) }

pub fn Board.impossibility(self, number: Int) -> read Impossibility? {
  @impossibilities.first_where(it => it.number == number)
}

pub fn Board.marks_of(self, entry: Entry) -> Pattern? {
  match entry {
    :case(number) => @case(number)?.scope.pattern
    :impossibility(number) => @impossibility(number)?.argument.pattern
  }
}

// Whether any case, citation or impossibility marks this property as true or false.
pub fn Board.is_in_use(self, slot: Slot) -> Bool {
  @cases.any(it => it.scope.mentions(slot))
    or @impossibilities.any(it => it.argument.pattern.mentions(slot))
}

pub fn Board.may_set_aside(self, case: Case) -> Bool {
  @is_led_by_me and case.progress.is_marked() and not @team.any(it => it.id == case.owner.id)
}

// Whether anything has been marked proved or accepted under the theorem as it's worded now.
pub fn Board.has_results(self) -> Bool {
  @cases.any(it => it.progress.is_marked()) or @impossibilities.any(it => it.verdict is :accepted)
}
