// Patterns in words.
import ./patterns { Pattern }
import ./plan { Property }

// What a pattern assumes, as in ["abelian", "not simple"].
pub fn assumptions(properties: [Property], pattern: Pattern) -> List<Text> {
  properties.filter_map(property => match pattern.marks[property.slot] {
    :yes => some(as_one_term(property.meaning.name))
    :no => some("not {as_one_term(property.meaning.name)}")
    :either => none
  })
}

// Brackets a name that would run into the words around it, as in "not (p = 2, q odd)". One that
// already looks bracketed gets another pair, or it could pass for the name inside.
fn as_one_term(name: Str) -> Text {
  has_connective = name.lower_ascii().words().list().any(it => it is "and" | "or" | "not")
  looks_bracketed = name.starts_with("(") and name.ends_with(")")
  if has_connective or has_bare_comma(name) or looks_bracketed { "({name})" } else { Text(name) }
}

// The comma in "PSL(2, q)" or "[G, G]" doesn't count.
fn has_bare_comma(name: Str) -> Bool {
  var depth = 0
  for letter in name.chars {
    match letter {
      '(' | '[' | '{' | '⟨' => depth += 1
      ')' | ']' | '}' | '⟩' => depth -= 1
      ',' if depth <= 0 => return true
      else => {}
    }
  }

  false
}

pub fn describe(properties: [Property], pattern: Pattern) -> Text {
  assumed = assumptions(properties, pattern)
  if assumed.is_empty() { "every combination" } else { assumed.join(", ") }
}

pub fn combination_count(count: Int) -> Text { count.with_noun("combination", "combinations") }

// As in "a, b and c".
pub fn listed(items: [Text]) -> Text {
  if items.size < 2 { return items.join("") }
  "{items[..items.size - 1].join(", ")} and {items[items.size - 1]}"
}

// As in "Case 2", or "Cases 1, 3 and 2".
pub fn case_list(numbers: [Int]) -> Text {
  noun = if numbers.size == 1 { "Case" } else { "Cases" }
  "{noun} {listed(numbers.map(number => "{number}"))}"
}
