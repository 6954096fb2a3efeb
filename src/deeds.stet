// The history's words for what's done to a case.
import ../share/entries { Citation, Scope }
import ../share/patterns { Pattern }
import ../share/plan { Property }
import ../share/wording { combination_count, describe, listed }
import ./state { Case }

pub fn claiming(properties: [Property], number: Int, scope: Scope) -> Text {
  cited = if scope.citations.is_empty() { "" } else { ", citing {titles(scope.citations)}" }
  "claimed Case {number} ({describe(properties, scope.pattern)}){cited}"
}

pub fn splitting(
  properties: [Property],
  number: Int,
  kept: Pattern,
  new_number: Int,
  other: Pattern,
) -> Text {
  "split Case {number} into Case {number} ({describe(properties, kept)}) "
    + "and Case {new_number} ({describe(properties, other)})"
}

// `uncovered` is how many combinations the edit uncovered.
pub fn revising(
  properties: [Property],
  number: Int,
  saved: Case,
  scope: Scope,
  uncovered: Size,
) -> Text {
  var deeds = List<Text>()
  if scope.pattern != saved.scope.pattern {
    widens = scope.pattern.widens(saved.scope.pattern)
    change = "Case {number} (now {describe(properties, scope.pattern)})"
    verb = if widens { "widened" } else { "narrowed" }
    deeds.push("{verb} {change}{clearing(widens and saved.is_proved)}{cost(uncovered)}")
  } else if scope.note != saved.scope.note {
    deeds.push("edited the note on Case {number}")
  }

  deeds.append(citation_changes(number, saved, scope))
  if deeds.is_empty() { "reordered Case {number}'s citations" } else { deeds.join("; ") }
}

fn citation_changes(number: Int, saved: Case, scope: Scope) -> List<Text> {
  (before, after) = (saved.scope.citations, scope.citations)
  added = after.filter(later => not before.any(it => it.entry == later.entry))
  renewed = before.filter(earlier => after.any(it => it.entry == earlier.entry and it != earlier))
  dropped = before.filter(earlier => not after.any(it => it.entry == earlier.entry))
  [("added", added), ("renewed", renewed), ("dropped", dropped)].filter_map(((verb, changed)) => {
    if changed.is_empty() { return none }
    noun = if changed.size == 1 { "citation" } else { "citations" }
    clears_mark = saved.is_proved and not changed.all(it => scope.keeps(it))
    some("{verb} Case {number}'s {noun} of {titles(changed)}{clearing(clears_mark)}")
  })
}

pub fn cost(uncovered: Size) -> Text {
  if uncovered == 0 { "" } else { ", uncovering {combination_count(uncovered)}" }
}

fn clearing(clears_mark: Bool) -> Literal {
  if clears_mark { ", which cleared its proved mark" } else { "" }
}

fn titles(citations: [Citation]) -> Text { listed(citations.map(it => it.entry.title())) }
