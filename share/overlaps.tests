import ./board { board_of, case_of, impossibility_of }

test "each pair of colleagues is listed once, with just what they share" {
  shown = board_of(2, [
    case_of(1, "Ann", "T-"),
    case_of(2, "Bo", "-T", :proved),
    case_of(3, "Cy", "TF"),
    case_of(4, "Ann", "FT"),
    case_of(5, "Bo", "FF"),
  ])
  found = between_colleagues(shown)
  expect found.map(it => "{it.first.name} and {it.second.name}") == ["Ann and Bo", "Ann and Cy"]
  expect found[0].combinations == [0b10, 0b11] and found[0].cases.map(it => it.number) == [1, 2, 4]
  expect found[1].combinations == [0b01] and found[1].cases.map(it => it.number) == [1, 3]
}

test "one's own cases, abandoned cases and impossible combinations aren't overlaps" {
  cases: List<Case> = [
    case_of(1, "Ann", "T-"),
    case_of(2, "Ann", "TT"),
    case_of(3, "Bo", "--", :abandoned),
    case_of(4, "Cy", "TF"),
  ]
  expect between_colleagues(board_of(2, cases, [impossibility_of(1, "TF", :accepted)])).is_empty()
  expect between_colleagues(board_of(2, cases, [impossibility_of(1, "TF", :pending)])).size == 1
}
