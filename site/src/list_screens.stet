// A plan's cases and its impossibilities, as tables to search, sort and filter.
import fields
import text_search
import extra/data_table { DataTable, Query }
import ../../share/board { Board, Case, Impossibility }
import ../../share/coverage
import ../../share/narrowing
import ../../share/wording { describe }
import ../../src/boards
import ./entry_views { CaseLink, ImpossibilityLink, ProgressBadge, VerdictBadge }
import ./plan_layout { PlanLayout }

// `remark` is a case's note, or an impossibility's reason.
data Row {
  noun: Text = "",
  number: Int,
  assumes: Text,
  remark: Text,
  person: Text,
  size: Int,
  only_here: Int = 0,
  status: Text,
}

Row is fields.Fields

view CasesScreen(plan_id: Text) at "/plans/{plan_id}/cases" in PlanLayout {
  live board = await Server.boards.one(plan_id)
  var query = Query {}
  live listed = @board.cases.map(it => case_row(@board, it))
  live sought = number_named(@query.search, "Case")
  live rows = with_noun(@listed, @sought, "Case")
  live columns = [
    data_table.column("number", "Case", width: 96, also_shows: ["noun"]),
    data_table.column("assumes", "Assumes", cell_class: "wrap", also_shows: ["remark"]),
    data_table.column("person", "Owner", filter: true),
    data_table.column("size", "Combinations"),
    data_table.column("only_here", "Covered only here"),
    data_table.column("status", "Progress", filter: true),
  ]
  live table =
    data_table.table(@rows, row => "{row.number}", @columns, @query, on.query: @query = value)

  <DataTable
    table={@table}
    label="Cases"
    empty="Nobody has claimed a case yet. Pick one on the grid."
  >
    view cell(row, field) {
      match field {
        "number" => <CaseLink class="row-link" plan_id={plan_id} number={row.number}/>
        "assumes" => <Summary row={row}/>
        "status" => for case in @board.cases if case.number == row.number {
          <ProgressBadge progress={case.progress}/>
        }
        else => "{@table.cell_text(row, field)}"
      }
    }
  </DataTable>
}

view ImpossibilitiesScreen(plan_id: Text) at "/plans/{plan_id}/impossibilities" in PlanLayout {
  live board = await Server.boards.one(plan_id)
  var query = Query {}
  live listed = @board.impossibilities.map(it => impossibility_row(@board, it))
  live sought = number_named(@query.search, "Impossibility")
  live rows = with_noun(@listed, @sought, "Impossibility")
  live columns = [
    data_table.column("number", "Impossibility", width: 140, also_shows: ["noun"]),
    data_table.column("assumes", "Said not to occur", cell_class: "wrap", also_shows: ["remark"]),
    data_table.column("person", "Author", filter: true),
    data_table.column("size", "Combinations"),
    data_table.column("status", "Verdict", filter: true),
  ]
  live table =
    data_table.table(@rows, row => "{row.number}", @columns, @query, on.query: @query = value)

  <DataTable table={@table} label="Impossibilities" empty="Nothing has been called impossible yet.">
    view cell(row, field) {
      match field {
        "number" => <ImpossibilityLink class="row-link" plan_id={plan_id} number={row.number}/>
        "assumes" => <Summary row={row}/>
        "status" => for entry in @board.impossibilities if entry.number == row.number {
          <VerdictBadge verdict={entry.verdict}/>
        }
        else => "{@table.cell_text(row, field)}"
      }
    }
  </DataTable>
}

view Summary(row: Row) {
  <div><div class="math">{row.assumes}</div><small class="muted">{row.remark}</small></div>
}

// The entry's number, if the search is just a name such as "Case 2".
fn number_named(search: Str, noun: Str) -> Int? {
  [word, digits] = search.words().list() else return none
  number = try digits.to_int()
  if text_search.equals_no_case("{word} {digits}", "{noun} {number}") { number } else { none }
}

// Only the row that's named gets its noun. The table finds each word anywhere in a row, so if they
// all had it, "Case 2" would also find Case 12, and any case of 2 combinations.
fn with_noun(rows: [Row], sought: Int?, noun: Str) -> List<Row> {
  rows.map(row => Row { ..row, noun: if row.number == sought { noun } else { "" } })
}

fn case_row(board: Board, case: Case) -> Row {
  Row {
    number: case.number,
    assumes: describe(board.properties, case.scope.pattern),
    remark: case.scope.note,
    person: case.owner.name,
    size: coverage.combinations_in(board.properties, case.scope.pattern).size,
    only_here: narrowing.uncovered_by(board, case.number, none).size,
    status: case.progress.label(),
  }
}

fn impossibility_row(board: Board, entry: Impossibility) -> Row {
  Row {
    number: entry.number,
    assumes: describe(board.properties, entry.argument.pattern),
    remark: entry.argument.reason,
    person: entry.author.name,
    size: coverage.combinations_in(board.properties, entry.argument.pattern).size,
    status: entry.verdict.label(),
  }
}
