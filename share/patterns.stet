// Combinations of yes-or-no properties, and the patterns that pick out sets of them.

pub const max_properties = 6

// A property keeps one slot for life, so adding, moving or removing it never rewrites a case.
pub type Slot = Int where 0 <= it < max_properties

// One answer for every slot. Bit n is set if the property in slot n is true.
pub type Combination = Int where 0 <= it < 64

pub const all_slots: List<Slot> = [0, 1, 2, 3, 4, 5]
pub const all_combinations: List<Combination> = List.filled_by(64, n => Combination(n))

pub fn is_true(combination: Combination, slot: Slot) -> Bool { (combination >> slot) & 1 == 1 }

pub table Mark | label: Str {
  yes          | "True"
  no           | "False"
  either       | "Either"
}

pub fn mark_for(answer: Bool) -> Mark {
  if answer { :yes } else { :no }
}

table Mark.allows(self, answer: Bool) -> Bool {
  :yes | false => false
  :no  | true  => false
  _    | _     => true
}

// A mark for each slot.
pub data Pattern { marks: [Mark; 6] }

pub const everything = Pattern { marks: [Mark.either; 6] }

pub fn Pattern.covers(self, combination: Combination) -> Bool {
  claim result == every slot: Slot {
    @marks[slot] == :either or (@marks[slot] == :yes) == is_true(combination, slot)
  }

  for slot in 0..max_properties {
    if not @marks[slot].allows(is_true(combination, slot)) { return false }
  }

  true
}

pub fn Pattern.mentions(self, slot: Slot) -> Bool { @marks[slot] != :either }

// Whether this takes in a combination that `previous` didn't, whatever else it gives up.
pub fn Pattern.widens(self, previous: Pattern) -> Bool {
  claim result
    == any combination: Combination { @covers(combination) and not previous.covers(combination) }

  for combination in 0..64 {
    if @covers(combination) and not previous.covers(combination) { return true }
  }

  false
}

pub spec fn is_part_of(part: Pattern, whole: Pattern) -> Bool {
  every combination: Combination {
    if part.covers(combination) { whole.covers(combination) }
  }
}

pub fn Pattern.marking(self, slot: Slot, mark: Mark) -> Pattern {
  var marks = @marks
  marks[slot] = mark
  Pattern { marks }
}

// The half in which the property in this slot is true, and then the half in which it's false.
pub fn Pattern.halves(self, slot: Slot) -> (Pattern, Pattern) {
  (@marking(slot, :yes), @marking(slot, :no))
}

pub proof fn halves_divide(whole: Pattern, slot: Slot) {
  require not whole.mentions(slot)
  claim whole.is_divided_into(whole.halves(slot).0, whole.halves(slot).1)
}

// Whether the two share no combination, and together have just those that this has.
pub fn Pattern.is_divided_into(self, one: Pattern, other: Pattern) -> Bool {
  claim result == every combination: Combination {
    not (one.covers(combination) and other.covers(combination))
      and @covers(combination) == (one.covers(combination) or other.covers(combination))
  }

  for combination in 0..64 {
    (in_one, in_other) = (one.covers(combination), other.covers(combination))
    if (in_one and in_other) or @covers(combination) != (in_one or in_other) { return false }
  }

  true
}

// A proof may lean on any of its case's assumptions, so giving up even one has to count as
// widening.
pub proof fn losing_a_mark_widens(previous: Pattern, next: Pattern, slot: Slot) {
  require previous.mentions(slot) and next.marks[slot] != previous.marks[slot]
  claim next.widens(previous)

  // This agrees with `next`, and contradicts the mark that was lost.
  escaping = next.marking(slot, mark_for(previous.marks[slot] == :no)).first_combination()
  prove next.covers(escaping) and not previous.covers(escaping)
}

// Takes each "either" as false. For a cell of the grid, that's its combination.
pub fn Pattern.first_combination(self) -> Combination {
  claim every slot: Slot { is_true(result, slot) == (@marks[slot] == :yes) }

  all_slots.sum(slot => if @marks[slot] == :yes { 1 << slot } else { 0 })
}
