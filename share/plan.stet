// What a plan's lead writes down. A form shows the message that follows each `where`.
import ./patterns { Pattern, Slot, all_slots }

pub type Title = Text
  where not it.is_blank() and it.char_count() <= 120, "Enter a title of up to 120 characters."

pub type Theorem = Text where it.char_count() <= 2_000, "Keep the theorem to 2,000 characters."

pub data Heading { title: Title, theorem: Theorem }

// A name heads a column of the grid, so it's short. The definition says the rest.
pub type PropertyName = Text
  where not it.is_blank() and it.char_count() <= 20, "Enter a name of up to 20 characters."

pub type Definition = Text where it.char_count() <= 500, "Keep the definition to 500 characters."

pub data Meaning { name: PropertyName, definition: Definition }
pub data Property { key slot: Slot, meaning: Meaning }

// What the meaning of every case and impossibility depends on.
pub data Terms { theorem: Theorem, properties: List<Property> }

pub fn marks_only(pattern: Pattern, properties: [Property]) -> Bool {
  all_slots.all(slot => not pattern.mentions(slot) or properties.any(it => it.slot == slot))
}
