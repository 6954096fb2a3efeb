import ./board { board_of, case_of, impossibility_of }
import ./patterns { spelled }

// Ann has a. Bo shares a and b with her, and a, not b, c is impossible. So only 0b001 depends on
// her.
fn sample() -> Board {
  board_of(
    3,
    [case_of(1, "Ann", "T--"), case_of(2, "Bo", "-T-"), case_of(3, "Cy", "---", :abandoned)],
    [impossibility_of(1, "TFT", :accepted), impossibility_of(2, "TFF", :pending)],
  )
}

test "narrowing uncovers only what nothing else covers" {
  expect uncovered_by(sample(), 1, spelled("TT-")) == [0b001]
  expect uncovered_by(sample(), 1, spelled("TF-")).is_empty()
  expect uncovered_by(sample(), 1, spelled("---")).is_empty()
  expect uncovered_by(sample(), 2, none) == [0b010, 0b110]
  expect uncovered_by(sample(), 3, none).is_empty()
}

test "each property that a case leaves open can be narrowed both ways" {
  expect narrowings(sample(), sample().cases[0]).map(it => (it.narrowed, it.uncovered.size))
    == [(spelled("TT-"), 1), (spelled("TF-"), 0), (spelled("T-T"), 1), (spelled("T-F"), 0)]
}
