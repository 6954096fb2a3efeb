// What researchers write down in a plan: cases, and impossibilities.
import ./patterns { Pattern, Slot }

pub type Note = Text where it.char_count() <= 2_000, "Keep the note to 2,000 characters."

pub type Reason = Text
  where not it.is_blank() and it.char_count() <= 2_000, "Give a reason, in up to 2,000 characters."

// One of a plan's cases or impossibilities, by its number.
pub type Entry = case(Int) | impossibility(Int)

pub fn Entry.title(self) -> Text {
  match self {
    :case(number) => "Case {number}"
    :impossibility(number) => "Impossibility {number}"
  }
}

// `pattern` has the marks that the entry had when it was cited, or when that was last renewed.
pub data Citation { entry: Entry, pattern: Pattern }

// Whether the citation is unbroken, given the marks that its entry has now.
pub fn Citation.holds_for(self, marks: Pattern) -> Bool { not @pattern.widens(marks) }

pub const max_citations = 20

pub type Citations = List<Citation>
  where it.size <= max_citations and cites_each_once(it), "Cite up to 20 results, each once."

fn cites_each_once(citations: [Citation]) -> Bool {
  citations.all(one => citations.count(other => other.entry == one.entry) == 1)
}

// What a case takes on, and what it relies on.
pub data Scope { pattern: Pattern, note: Note, citations: Citations = [] }

// The numbers of the cases that it cites.
pub fn Scope.cited_cases(self) -> List<Int> {
  claim every number: Int {
    result.has(number) == any citation in @citations { citation.entry == :case(number) }
  }

  @citations.filter_map(it => if it.entry is :case(number) { some(number) } else { none })
}

// Whether the case marks this property as true or false, or one of its citations does.
pub fn Scope.mentions(self, slot: Slot) -> Bool {
  claim result
    == (@pattern.marks[slot] != :either
      or any citation in @citations { citation.pattern.marks[slot] != :either })

  @pattern.mentions(slot) or @citations.any(it => it.pattern.mentions(slot))
}

// Whether this still cites all that `earlier` did. It doesn't once that's dropped, or renewed while
// it's broken.
pub fn Scope.keeps(self, earlier: Citation) -> Bool {
  @citations.any(it => it.entry == earlier.entry and not earlier.pattern.widens(it.pattern))
}

pub fn Scope.cites_less_than(self, previous: Scope) -> Bool {
  not previous.citations.all(it => @keeps(it))
}

// Whether a proof of `previous` would have to show more, or do with less, to be a proof of this.
pub fn Scope.needs_new_proof(self, previous: Scope) -> Bool {
  @pattern.widens(previous.pattern) or @cites_less_than(previous)
}

// Why none of a pattern's combinations can occur.
pub data Argument { pattern: Pattern, reason: Reason }

// What the lead has made of an argument.
pub type Verdict = pending | accepted | rejected(Reason)

pub table Verdict.label(self) -> Literal {
  :pending     => "Awaiting the lead"
  :accepted    => "Accepted"
  :rejected(_) => "Rejected"
}
