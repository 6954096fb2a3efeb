import ./board { board_of }
import ./patterns { spelled }
import ./plan { Meaning }

test "a pattern is described in the order of the plan's properties" {
  properties = board_of(3, []).properties
  expect describe(properties, spelled("T-F")) == "a, not c"
  expect describe(properties.reversed(), spelled("T-F")) == "not c, a"
  expect describe(properties, spelled("---")) == "every combination"
}

fn named(names: [Str]) -> List<Property> {
  List.filled_by(names.size, at => {
    Property { slot: at, meaning: Meaning { name: names[at], definition: "" } }
  })
}

test "a name that has several parts is negated as a whole" {
  expect describe(named(["p = 2, q odd"]), spelled("F")) == "not (p = 2, q odd)"
  expect describe(named(["odd and simple"]), spelled("F")) == "not (odd and simple)"
  expect describe(named(["odd or simple", "perfect"]), spelled("TT")) == "(odd or simple), perfect"
  expect describe(named(["not simple"]), spelled("F")) == "not (not simple)"
}

test "any other name is left as it is" {
  name = each("odd order", "|G| odd", "[G, G] = 1", "G ≅ PSL(2, q)", "normal core", "knot group")
  expect describe(named([name]), spelled("F")) == "not {name}"
}

// Between them, these have all that a description itself is made of.
const awkward: List<Text> = [
  "a", "b", "not a", "not not a", "a, b", "a, not b", "not a, b", "(a, b)",
]

test "no two cases of a plan read alike, whatever its properties are called" {
  (first, second, third) = (each(0..awkward.size), each(0..awkward.size), each(0..awkward.size))
  if Set.of([first, second, third]).size < 3 { return }
  properties = named([awkward[first], awkward[second], awkward[third]])
  var readings = Set<Text>()
  for a in "TF-".chars {
    for b in "TF-".chars {
      for c in "TF-".chars { readings.add(describe(properties, spelled("{a}{b}{c}"))) }
    }
  }

  expect readings.size == 27
}

expect case_list([2]) == "Case 2" and case_list([2, 3]) == "Cases 2 and 3"
expect case_list([1, 3, 2]) == "Cases 1, 3 and 2"
