// When a plan's properties can be told apart, and the edits that can't spoil that.
import unicode
import ../share/plan { Property }

// Two that shared a slot would share every mark, and two that shared a name would read alike.
pub fn are_distinct(properties: [Property]) -> Bool {
  every i in 0..properties.size {
    every j in 0..properties.size {
      i == j
        or (slot_of(properties[i]) != slot_of(properties[j])
          and name_of(properties[i]) != name_of(properties[j]))
    }
  }
}

fn slot_of(property: Property) -> Int { property.slot }
fn name_of(property: Property) -> Text { unicode.trim(property.meaning.name) }

pub proof fn survives_removal(properties: [Property], at: Int) {
  require 0 <= at < properties.size
  claim if are_distinct(properties) { are_distinct(properties.without(at)) }
}

pub proof fn survives_reordering(before: [Property], after: [Property]) {
  require is_permutation(before, after)
  claim if are_distinct(before) { are_distinct(after) }
}
