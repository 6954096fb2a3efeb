import ./board { Progress, board_of, case_of, citing }

fn numbers_in_order(cases: List<Case>) -> List<Int> {
  cases_in_order(board_of(1, cases)).map(it => it.number)
}

expect numbers_in_order([]).is_empty()

test "a case comes as soon as all that it cites has, even by a broken citation" {
  expect numbers_in_order([
    citing(citing(case_of(1, "Ann", "T"), :case(4), "T"), :case(3), "-"),
    citing(case_of(2, "Ann", "T"), :case(3), "T"),
    case_of(3, "Bo", "T"),
    case_of(4, "Bo", "T"),
    case_of(5, "Bo", "T"),
  ]) == [3, 2, 4, 1, 5]
}

test "a case doesn't wait for one that's left out, or for an impossibility" {
  left_out: Progress = each(:abandoned, :set_aside("No."))
  expect numbers_in_order([
    citing(citing(case_of(1, "Ann", "T"), :case(3), "T"), :case(9), "T"),
    citing(case_of(2, "Ann", "T"), :impossibility(4), "T"),
    citing(case_of(3, "Bo", "T", left_out), :case(4), "T"),
    case_of(4, "Bo", "T"),
  ]) == [1, 2, 4]
}
