// How the grid is laid out. The first half of the properties divide its columns, and the rest its
// rows. Each property splits every band of the one before it in two, with true first.
import ./patterns { Mark, Pattern, all_slots, everything }
import ./plan { Property }
import ./wording { describe }

// The rows or columns under one heading. `pattern` includes the headings above it.
pub data Band { label: Text, mark: Mark, pattern: Pattern, width: Int }

// `levels` has the bands of each property, and `lanes` has a pattern for each row or column.
pub data Axis { levels: List<List<Band>> = [], lanes: List<Pattern> = [everything] }

pub fn columns(properties: [Property]) -> Axis { axis(properties[..properties.size.ceil_div(2)]) }
pub fn rows(properties: [Property]) -> Axis { axis(properties[properties.size.ceil_div(2)..]) }

fn axis(properties: [Property]) -> Axis {
  var found = Axis {}
  for depth, property in properties {
    bands = found.lanes.flat_map(lane => [Mark.yes, Mark.no].map(mark => Band {
      label: describe(properties, everything.marking(property.slot, mark)),
      mark,
      pattern: lane.marking(property.slot, mark),
      width: 1 << (properties.size - depth - 1),
    }))

    found.lanes = bands.map(band => band.pattern)
    found.levels.push(bands)
  }

  found
}

// The pattern of the cell where a row meets a column.
pub fn crossing(row: Pattern, column: Pattern) -> Pattern {
  var cell = row
  for slot in all_slots {
    if column.mentions(slot) { cell.marks[slot] = column.marks[slot] }
  }

  cell
}

// The smallest pattern that covers all that these two do.
pub fn spanning(one: Pattern, other: Pattern) -> Pattern {
  var both = one
  for slot in all_slots {
    if one.marks[slot] != other.marks[slot] { both.marks[slot] = :either }
  }

  both
}
