// The grid of all the combinations.
import widgets/list_keys
import ../../share/axes { Band }
import ../../share/board { Board }
import ../../share/coverage
import ../../share/patterns { Combination, Pattern }
import ../../share/wording { describe }
import ./tones { Legend, tone_at }

// Whatever is outside `selected` is dimmed, and `at_risk` is what a change would uncover. If the
// grid `is_selectable`, a cell or a heading selects what's under it, and Shift adds that instead.
pub view Grid(
  board: Board,
  selected: Pattern?,
  at_risk: [Combination] = [],
  is_selectable: Bool = false,
  on.select: Pattern,
) {
  live columns = axes.columns(board.properties)
  live rows = axes.rows(board.properties)

  // The row and the column of the one cell that Tab stops at.
  var cursor = (0, 0)

  fn select(pattern: Pattern, is_adding: Bool) {
    on.select(
      if is_adding and selected is some(earlier) {
        axes.spanning(earlier, pattern)
      } else {
        pattern
      }
    )
  }

  fn press(event: KeyEvent, y: Size, x: Size, cell: Pattern) {
    next =
      (step(event.key, :column, y, @rows.lanes.size), step(event.key, :row, x, @columns.lanes.size))
    if event.key is "Enter" | " " {
      select(cell, event.shift)
    } else if next != (y, x) {
      Window.focus("cell-{next.0}-{next.1}")
    } else {
      return
    }

    event.prevent_default()
  }

  <div class="stack grid-box">
    <table
      role="grid"
      aria-label="Combinations"
      class.selectable={is_selectable}
      class.dense={@columns.lanes.size > 4}
    >
      <thead>
        for depth, bands in @columns.levels key depth {
          <tr>
            for level in 0..@rows.levels.size {
              <td class="corner" class.inner={level == @rows.levels.size - 1}></td>
            }
            for at, band in bands key at {
              <Heading
                band={band}
                scope="col"
                colspan={band.width}
                on.select={select(band.pattern, value)}
              />
            }
          </tr>
        }
      </thead>
      <tbody>
        stop = (min(@cursor.0, @rows.lanes.size - 1), min(@cursor.1, @columns.lanes.size - 1))
        for y, row in @rows.lanes key y {
          <tr>
            for depth, bands in @rows.levels key depth {
              for at, band in bands if at * band.width == y key at {
                <Heading
                  band={band}
                  scope="row"
                  rowspan={band.width}
                  on.select={select(band.pattern, value)}
                />
              }
            }
            for x, column in @columns.lanes key x {
              cell = axes.crossing(row, column)
              <Cell
                board={board}
                cell={cell}
                selected={selected}
                at_risk={at_risk}
                id="cell-{y}-{x}"
                tabindex={if stop == (y, x) { 0 } else { -1 }}
                on.focus={@cursor = (y, x)}
                on.click={select(cell, event.shift)}
                on.keydown={press(event, y, x, cell)}
              />
            }
          </tr>
        }
      </tbody>
    </table>
    <Legend board={board}/>
  </div>
}

fn step(key: Str, axis: list_keys.Axis, from: Size, count: Size) -> Size {
  move = list_keys.move_for(key, axis) else return from
  list_keys.item_after(move, from, count, :stop, _ => true) else from
}

// A heading is a shortcut for the pointer. The keys select the same cells with Shift and Enter.
view Heading(band: Band, on.select: Bool, ...th) {
  <th class.negated={band.mark == :no} class.inner={band.width == 1} ...>
    <button type="button" class="plain" tabindex="-1" on.click={on.select(event.shift)}>
      <span>{band.label}</span>
    </button>
  </th>
}

view Cell(board: Board, cell: Pattern, selected: Pattern?, at_risk: [Combination], ...td) {
  live combination = cell.first_combination()
  live tone = tone_at(board, @combination)
  live is_at_risk = at_risk.has(@combination)
  live cases = board.cases.filter(it => coverage.takes(it, @combination))
  live summary = {
    owners = @cases.map(it => ". Case {it.number}, {it.owner.name}").join("")
    risk = if @is_at_risk { ". Would be uncovered" } else { "" }
    "{describe(board.properties, cell)}: {@tone.label}{owners}{risk}"
  }

  <td
    role="gridcell"
    class="cell tone-{@tone.name}"
    class.at-risk={@is_at_risk}
    aria-selected={selected?.covers(@combination)}
    aria-label={@summary}
    data-tip={@summary}
    ...
  >
    match @tone {
      _ if @is_at_risk => "new gap"
      :gap => "gap"
      :doubted => <span class="void">"∅?"</span>
      :impossible => <span class="void">"∅"</span>
      else => {
        for case in @cases {
          <span class="taker">
            <b>"{case.number}"</b>
            <span class="name">" {case.owner.name.trim().cut(' ').0}"</span>
            if case.progress is :proved { <span>" ✓"</span> }
          </span>
        }
      }
    }
  </td>
}
