// A whole plan, as one member of its team is shown it.
import ./entries { Argument, Scope, Verdict }
import ./plan { Heading, Property, Terms }

pub data Person { key id: Text, name: Text }

// A case is abandoned if its owner left the team before proving it.
pub table Progress | label: Str {
  working          | "In progress"
  proved           | "Proved"
  abandoned        | "Abandoned"
}

pub data Case { key number: Int, owner: Person, scope: Scope, progress: Progress, is_mine: Bool }

pub data Impossibility {
  key number: Int,
  author: Person,
  argument: Argument,
  verdict: Verdict,
  is_mine: Bool,
}

pub data Board {
  key id: Text,
  heading: Heading,
  properties: List<Property>,
  is_archived: Bool,
  team: List<Person>,
  lead: Person,
  me: Person,
  is_led_by_me: Bool,
  cases: List<Case> = [],
  impossibilities: List<Impossibility> = [],
}

pub fn Board.terms(self) -> Terms { Terms { theorem: @heading.theorem, properties: @properties } }
