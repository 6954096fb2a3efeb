import ./board { board_of, case_of, impossibility_of }

test "a plan with nothing claimed has a gap in every cell" {
  count = each(0..=6)
  empty = board_of(count, [])
  expect gaps(empty).size == 1 << count and not is_complete(empty)
}

test "a removed property leaves no cells behind" {
  var properties = board_of(3, []).properties
  _ = properties.remove(1)
  expect combinations(properties) == [0b000, 0b001, 0b100, 0b101]
}

test "an impossibility only closes a gap once it's accepted" {
  verdict: Verdict = each(:pending, :rejected("No."), :accepted)
  shown = board_of(
    2,
    [case_of(1, "Ann", "T-"), case_of(2, "Bo", "FT")],
    [impossibility_of(1, "FF", verdict)],
  )
  expect is_complete(shown) == (verdict is :accepted)
  expect standing(shown, 0b00) == match verdict {
    :pending => Standing.doubted
    :rejected(_) => :unclaimed
    :accepted => :impossible
  }
}

test "a plan can be complete before it's proved, but not by an abandoned or set-aside case" {
  progress: board.Progress = each(:working, :conditional, :proved, :abandoned, :set_aside("No."))
  shown = board_of(1, [case_of(1, "Ann", "T", :proved), case_of(2, "Bo", "F", progress)])
  expect is_complete(shown) == (progress is :working | :conditional | :proved)
  expect is_all_proved(shown) == (progress == :proved)
}

// This spells each combination out in letters, so it shares no bit twiddling with the code.
test "the gaps match a plain truth table" (count: u8, drawn: List<Pattern>) {
  size = Size(count % 7)
  claimed =
    drawn.map(it => it.marks[..size].map(mark => Text("TF-"[Int(mark)..Int(mark) + 1])).join(""))
  var rows: List<Text> = [""]
  for _ in 0..size { rows = rows.flat_map(row => ["{row}T", "{row}F"]) }
  missed = rows.count(row => not claimed.any(letters => agrees(letters, row)))

  shown = board_of(size, claimed.map(letters => case_of(1, "Ann", letters)))
  expect gaps(shown).size == missed and is_complete(shown) == (missed == 0)
}

fn agrees(letters: Str, row: Str) -> Bool {
  for at, letter in letters.bytes {
    if letter != '-' and letter != row[at] { return false }
  }

  true
}
