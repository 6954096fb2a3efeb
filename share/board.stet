// A whole plan, as one member of its team is shown it.
import ./plan { Heading, Property }

pub data Person { key id: Text, name: Text }

pub data Board {
  key id: Text,
  heading: Heading,
  properties: List<Property>,
  is_archived: Bool,
  team: List<Person>,
  lead: Person,
  me: Person,
  is_led_by_me: Bool,
}
