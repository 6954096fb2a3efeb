import ./board { board_of }
import ./patterns { spelled }

test "a pattern is described in the order of the plan's properties" {
  properties = board_of(3, []).properties
  expect describe(properties, spelled("T-F")) == "a, not c"
  expect describe(properties.reversed(), spelled("T-F")) == "not c, a"
  expect describe(properties, spelled("---")) == "every combination"
}
