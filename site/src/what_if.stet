// A case on the grid, with what would be uncovered if it were narrowed.
import fields
import extra/data_table
import ../../share/blocks
import ../../share/board { Board, Case }
import ../../share/entries { Scope }
import ../../share/narrowing { Narrowing }
import ../../share/patterns { Combination, Pattern }
import ../../share/reliance
import ../../share/wording { combination_count, describe }
import ./citation_views { CitedBy }
import ./entry_views { EntryHeader, ProgressBadge }
import ./grid { Grid }
import ./pattern_views { Blocks }

// `trial` is what's being tried in place of the case's own scope, and `children` fill the
// panel.
pub view WhatIf(board: Board, case: Case, trial: Scope, on.pick: Pattern, children: view()) {
  <div class="two-panes">
    <Grid
      board={reliance.as_revised(board, case.number, trial)}
      selected={trial.pattern}
      at_risk={narrowing.uncovered_by(board, case.number, trial.pattern)}
    />
    <aside class="card stack">
      <EntryHeader title="Case {case.number}" person={case.owner} plan_id={board.id}>
        <ProgressBadge progress={case.progress}/>
      </EntryHeader>
      children()
      <CitedBy board={board} entry={:case(case.number)}/>
    </aside>
  </div>
  if case.progress.counts() {
    <Narrowings board={board} case={case} on.pick={on.pick(value)}/>
  }
}

// As in "3 combinations (abelian; not abelian, simple)".
pub fn in_words(board: Board, uncovered: [Combination]) -> Text {
  if uncovered.is_empty() { return "nothing" }
  gaps = blocks.merge(board.properties, uncovered).map(it => describe(board.properties, it))
  "{combination_count(uncovered.size)} ({gaps.join("; ")})"
}

pub view TrialReport(board: Board, case: Case, trial: Pattern) {
  live uncovered = narrowing.uncovered_by(board, case.number, trial)

  if not @uncovered.is_empty() {
    <div class="alert danger report" role="status">
      <div>
        <p>"This would uncover {combination_count(@uncovered.size)}:"</p>
        <Blocks properties={board.properties} combinations={@uncovered}/>
      </div>
    </div>
  } else if trial != case.scope.pattern {
    <div class="alert success report" role="status"><p>"This would uncover nothing."</p></div>
  }
}

data NarrowingRow { at: Int, assumption: Text, count: Int, uncovered: Text }
NarrowingRow is fields.Fields

view Narrowings(board: Board, case: Case, on.pick: Pattern) {
  live options = narrowing.narrowings(board, case)
  live only_here = narrowing.uncovered_by(board, case.number, none)
  live rows = List.filled_by(@options.size, at => row_for(board, at, @options[at]))
  live columns = [
    data_table.column("assumption", "If it also assumed"),
    data_table.column("count", "New gaps"),
    data_table.column("uncovered", "Left uncovered", sortable: false, cell_class: "wrap"),
    data_table.actions_column("Try it", width: 80),
  ]
  live table = data_table.table(@rows, row => "{row.at}", @columns)

  <section class="stack narrowings">
    <hgroup>
      <h2>"If Case {case.number} were narrowed"</h2>
      <p>"Giving it up altogether would uncover {combination_count(@only_here.size)}."</p>
    </hgroup>
    <data_table.Table
      table={@table}
      label="Ways to narrow it"
      empty="It's a single combination, so it can't be narrowed."
    >
      view cell(row, field) {
        match field {
          "actions" => <button
            class="small"
            aria-label="Try {row.assumption}"
            on.click={
              on.pick(@options[row.at].narrowed)
              Window.focus("entry-title")
            }
          >
            "Try"
          </button>
          "count" => <span
            class="badge"
            class.danger={row.count > 0}
            class.success={row.count == 0}
          >
            "{row.count}"
          </span>
          else => <span class="math">{@table.cell_text(row, field)}</span>
        }
      }
    </data_table.Table>
  </section>
}

fn row_for(board: Board, at: Int, option: Narrowing) -> NarrowingRow {
  gaps = blocks.merge(board.properties, option.uncovered).map(it => describe(board.properties, it))
  NarrowingRow {
    at,
    assumption: describe(board.properties, option.assumption),
    count: option.uncovered.size,
    uncovered: if gaps.is_empty() { "nothing" } else { gaps.join("\n") },
  }
}
