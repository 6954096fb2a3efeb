import ./board { board_of }
import ./patterns { spelled }

test "neighboring combinations are merged, largest block first" {
  properties = board_of(3, []).properties
  expect merge(properties, [0b001, 0b100, 0b101, 0b110, 0b111]) == [spelled("--T"), spelled("TFF")]
  expect merge(properties, coverage.combinations(properties)) == [everything]
}

test "the blocks cover each wanted combination once, and no other" (count: u8, chosen: u64) {
  properties = board_of(count % 7, []).properties
  cells = coverage.combinations(properties)
  wanted = cells.filter(it => (chosen >> it) & 1 == 1)
  found = merge(properties, wanted)
  for cell in cells {
    expect found.count(it => it.covers(cell)) == if wanted.has(cell) { 1 } else { 0 }
  }
}
