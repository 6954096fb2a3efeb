// Tests spell a pattern with a letter for each slot, as in "TF-". The slots after those are
// "either".
pub fn spelled(letters: Str) -> Pattern {
  var pattern = everything
  for slot, letter in letters.bytes {
    if letter != '-' { pattern.marks[slot] = mark_for(letter == 'T') }
  }

  pattern
}

test "a pattern covers the combinations that agree with its marks" {
  first_eight: List<Combination> = [0, 1, 2, 3, 4, 5, 6, 7]
  expect first_eight.filter(it => spelled("TF-").covers(it)) == [0b001, 0b101]
  expect first_eight.filter(it => spelled("--T").covers(it)) == [4, 5, 6, 7]
  expect spelled("-----T").covers(32) and not spelled("-----T").covers(31)
  expect everything.covers(each(0..64))
}

test "dropping a mark or flipping it widens, and adding one doesn't" {
  expect spelled("T--").widens(spelled("TF-"))
  expect spelled("FTT").widens(spelled("T--"))
  expect not spelled("TF-").widens(spelled("T--"))
  expect not spelled("TF-").widens(spelled("TF-"))
}

test "a change widens just when it loses one of the old marks" (previous: Pattern, next: Pattern) {
  expect next.widens(previous)
    == all_slots.any(slot => previous.mentions(slot) and next.marks[slot] != previous.marks[slot])
}
