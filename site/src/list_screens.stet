// A plan's cases and its impossibilities, as tables to search, sort and filter.
import fields
import text_search
import extra/data_table { Column, DataTable, Query, Width }
import ../../share/board { Board, Case, Impossibility }
import ../../share/coverage
import ../../share/narrowing
import ../../share/wording { describe }
import ../../src/boards
import ./entry_views {
  Badge, BadgeColor, CaseLink, ImpossibilityLink, progress_color, verdict_color,
}
import ./plan_layout { PlanLayout }

// `remark` is a case's note, or an impossibility's reason. Only the search reads `noun`.
data Row {
  noun: Text = "",
  number: Int,
  assumes: Text,
  remark: Text,
  person: Text,
  size: Int,
  only_here: Int = 0,
  status: Text,
  color: BadgeColor,
}

Row is fields.Fields

// `width` is that of the first column, which has the entries' names.
table Listing     | noun: Str       | label: Str        | width: Width {
  cases           | "Case"          | "Cases"           | 96
  impossibilities | "Impossibility" | "Impossibilities" | 140
}

view CasesScreen(plan_id: Text) at "/plans/{plan_id}/cases" in PlanLayout {
  live board = await Server.boards.one(plan_id)

  <EntryTable
    plan_id={plan_id}
    listing={:cases}
    rows={@board.cases.map(it => case_row(@board, it))}
    empty="Nobody has claimed a case yet. Pick one on the grid."
    columns={[
      data_table.column("assumes", "Assumes", cell_class: "wrap", also_shows: ["remark"]),
      data_table.column("person", "Owner", filter: true),
      data_table.column("size", "Combinations"),
      data_table.column("only_here", "Covered only here"),
      data_table.column("status", "Progress", filter: true),
    ]}
  />
}

view ImpossibilitiesScreen(plan_id: Text) at "/plans/{plan_id}/impossibilities" in PlanLayout {
  live board = await Server.boards.one(plan_id)

  <EntryTable
    plan_id={plan_id}
    listing={:impossibilities}
    rows={@board.impossibilities.map(it => impossibility_row(@board, it))}
    empty="Nothing has been called impossible yet."
    columns={[
      data_table.column("assumes", "Said not to occur", cell_class: "wrap", also_shows: ["remark"]),
      data_table.column("person", "Author", filter: true),
      data_table.column("size", "Combinations"),
      data_table.column("status", "Verdict", filter: true),
    ]}
  />
}

// `columns` follow the one that has the entries' names.
view EntryTable(plan_id: Text, listing: Listing, rows: [Row], empty: Str, columns: List<Column>) {
  var query = Query {}
  live sought = number_named(@query.search, listing.noun)

  // The table finds each word anywhere in a row. So only the row that's named gets its noun, or
  // "Case 2" would also find Case 12, and any case of 2 combinations.
  live searched =
    rows.map(row => Row { ..row, noun: if row.number == @sought { listing.noun } else { "" } })
  live all_columns = [
    data_table.column("number", listing.noun, width: listing.width, also_shows: ["noun"]),
  ] + columns
  live table = data_table.table(
    @searched,
    row => "{row.number}",
    @all_columns,
    @query,
    on.query: @query = value,
  )

  <DataTable table={@table} label={listing.label} empty={empty}>
    view cell(row, field) {
      match field {
        "number" => match listing {
          :cases => <CaseLink class="row-link" plan_id={plan_id} number={row.number}/>
          :impossibilities => <ImpossibilityLink
            class="row-link"
            plan_id={plan_id}
            number={row.number}
          />
        }
        "assumes" => <div>
          <div class="math">{row.assumes}</div><small class="muted">{row.remark}</small>
        </div>
        "status" => <Badge label={row.status} color={row.color}/>
        else => "{@table.cell_text(row, field)}"
      }
    }
  </DataTable>
}

// The entry's number, if the search is just a name such as "Case 2".
fn number_named(search: Str, noun: Str) -> Int? {
  [word, digits] = search.words().list() else return none
  number = try digits.to_int()
  if text_search.equals_no_case("{word} {digits}", "{noun} {number}") { number } else { none }
}

fn case_row(board: Board, case: Case) -> Row {
  Row {
    number: case.number,
    assumes: describe(board.properties, case.scope.pattern),
    remark: case.scope.note,
    person: case.owner.name,
    size: coverage.combinations_in(board.properties, case.scope.pattern).size,
    only_here: narrowing.uncovered_by(board, case.number, none).size,
    status: case.progress.label(),
    color: progress_color(case.progress),
  }
}

fn impossibility_row(board: Board, entry: Impossibility) -> Row {
  Row {
    number: entry.number,
    assumes: describe(board.properties, entry.argument.pattern),
    remark: entry.argument.reason,
    person: entry.author.name,
    size: coverage.combinations_in(board.properties, entry.argument.pattern).size,
    status: entry.verdict.label(),
    color: verdict_color(entry.verdict),
  }
}
