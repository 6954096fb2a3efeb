// What researchers write down in a plan: cases, and impossibilities.
import ./patterns { Pattern }

pub type Note = Text where it.char_count() <= 2_000, "Keep the note to 2,000 characters."

pub type Reason = Text
  where not it.is_blank() and it.char_count() <= 2_000, "Give a reason, in up to 2,000 characters."

// What a case takes on.
pub data Scope { pattern: Pattern, note: Note }

// Why none of a pattern's combinations can occur.
pub data Argument { pattern: Pattern, reason: Reason }

// What the lead has made of an argument.
pub type Verdict = pending | accepted | rejected(Reason)

pub table Verdict.label(self) -> Literal {
  :pending     => "Awaiting the lead"
  :accepted    => "Accepted"
  :rejected(_) => "Rejected"
}
