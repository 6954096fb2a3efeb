import ./board { board_of, case_of, citing, impossibility_of }

test "each pair of colleagues is listed once, with just what they share" {
  shown = board_of(2, [
    case_of(1, "Ann", "T-"),
    case_of(2, "Bo", "-T", :proved),
    case_of(3, "Cy", "TF"),
    case_of(4, "Ann", "FT"),
    case_of(5, "Bo", "FF"),
  ])
  found = between_colleagues(shown)
  expect found.map(it => "{it.first.name} and {it.second.name}") == ["Ann and Bo", "Ann and Cy"]
  expect found[0].combinations == [0b10, 0b11] and found[0].cases.map(it => it.number) == [1, 2, 4]
  expect found[1].combinations == [0b01] and found[1].cases.map(it => it.number) == [1, 3]
}

test "one's own cases, abandoned cases and impossible combinations aren't overlaps" {
  cases: List<Case> = [
    case_of(1, "Ann", "T-"),
    case_of(2, "Ann", "TT"),
    case_of(3, "Bo", "--", :abandoned),
    case_of(4, "Cy", "TF"),
  ]
  expect between_colleagues(board_of(2, cases, [impossibility_of(1, "TF", :accepted)])).is_empty()
  expect between_colleagues(board_of(2, cases, [impossibility_of(1, "TF", :pending)])).size == 1
}

test "an unbroken citation settles an overlap, whichever of the two has it" {
  letters = each("T-", "TT", "--", "F-")
  var cases: List<Case> = [
    case_of(1, "Ann", "T-"),
    citing(case_of(2, "Bo", "-T"), :case(1), letters),
  ]
  if each(true, false) { cases.reverse() }
  is_broken = letters is "--" | "F-"
  expect is_overlap(board_of(2, cases), 0b11) == is_broken
  expect between_colleagues(board_of(2, cases)).is_empty() != is_broken
}

test "citing an impossibility with the same number settles nothing" {
  cases = [case_of(1, "Ann", "T-"), citing(case_of(2, "Bo", "-T"), :impossibility(1), "T-")]
  expect is_overlap(board_of(2, cases, [impossibility_of(1, "T-", :pending)]), 0b11)
}

test "only a direct citation settles an overlap, and only for those two cases" {
  shown = board_of(2, [
    case_of(1, "Ann", "T-"),
    citing(case_of(2, "Bo", "-T"), :case(1), "T-"),
    citing(case_of(3, "Cy", "TT"), :case(2), "-T"),
    citing(case_of(4, "Cy", "T-"), :case(1), "T-"),
  ])
  expect combinations(shown.properties).filter(it => is_overlap(shown, it)) == [0b11]
  found = between_colleagues(shown)
  expect found.map(it => "{it.first.name} and {it.second.name}") == ["Ann and Cy", "Bo and Cy"]
  expect found.all(it => it.combinations == [0b11])
  expect found.map(overlap => overlap.cases.map(it => it.number)) == [[1, 3], [2, 4]]
}
