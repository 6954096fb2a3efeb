// Patterns in words.
import ./patterns { Pattern }
import ./plan { Property }

// What a pattern assumes, as in ["abelian", "not simple"].
pub fn assumptions(properties: [Property], pattern: Pattern) -> List<Text> {
  properties.filter_map(property => match pattern.marks[property.slot] {
    :yes => some("{property.meaning.name}")
    :no => some("not {property.meaning.name}")
    :either => none
  })
}

pub fn describe(properties: [Property], pattern: Pattern) -> Text {
  assumed = assumptions(properties, pattern)
  if assumed.is_empty() { "every combination" } else { assumed.join(", ") }
}

pub fn combination_count(count: Int) -> Text { count.with_noun("combination", "combinations") }
