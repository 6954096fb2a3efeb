import ./board { board_of }
import ./coverage
import ./patterns { Combination, spelled }

test "the grid has one cell for each combination, under the headings that describe it" {
  properties = board_of(6, []).properties.reversed()[..each(0..=6)]
  var drawn = List<Combination>()
  for row in rows(properties).lanes {
    for column in columns(properties).lanes {
      combination = crossing(row, column).first_combination()
      expect row.covers(combination) and column.covers(combination)
      drawn.push(combination)
    }
  }

  expect drawn.sorted() == coverage.combinations(properties)
}

test "a span keeps just the marks that its corners share" {
  expect spanning(spelled("TTF"), spelled("TF-")) == spelled("T--")
}
