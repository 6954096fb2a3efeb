// One impossibility. The lead decides on it here, and its author can edit or withdraw it.
import router
import ../../share/board { Board, Impossibility }
import ../../share/coverage
import ../../share/reliance
import ../../share/wording { combination_count }
import ../../src/boards
import ../../src/impossibilities
import ./citation_views { CitedBy }
import ./entry_views { EntryHeader, Objection, VerdictBadge }
import ./grid { Grid }
import ./impossibility_forms { ArgumentEditor, VerdictButtons }
import ./pattern_views { Assumptions }
import ./plan_layout { PlanLayout }
import ./reliance_warning { reliance_warning }
import ./saving { EntryScreen, SavingButton, open_entry }

view ImpossibilityScreen(
  plan_id: Text,
  number: Int,
) at "/plans/{plan_id}/impossibilities/{number}" in PlanLayout {
  live board = await Server.boards.one(plan_id)

  <EntryScreen
    board={@board}
    entry={:impossibility(number)}
    found={copy @board.impossibility(number)}
    watched={entry => entry}
  >
    view content(open) {
      <div class="two-panes">
        <Grid board={open.board} selected={open.entry.argument.pattern}/>
        <aside class="card stack">
          <Details board={open.board} entry={open.entry}/>
          if open.board.is_led_by_me { <VerdictButtons open={open}/> }
          if open.entry.is_mine { <AuthorButtons open={open}/> }
          <CitedBy board={open.board} entry={:impossibility(number)}/>
        </aside>
      </div>
    }
  </EntryScreen>
}

view Details(board: Board, entry: Impossibility) {
  live count = coverage.combinations_in(board.properties, entry.argument.pattern).size

  <EntryHeader title="Impossibility {entry.number}" person={entry.author} plan_id={board.id}>
    <VerdictBadge verdict={entry.verdict}/>
  </EntryHeader>
  <div>
    <small class="muted">"Said not to occur ({combination_count(@count)})"</small>
    <p><Assumptions properties={board.properties} pattern={entry.argument.pattern}/></p>
  </div>
  <div>
    <small class="muted">"Because"</small>
    <p class="math">{entry.argument.reason}</p>
  </div>
  match entry.verdict {
    :pending => <p class="muted">"It covers nothing until the lead accepts it."</p>
    :accepted => {}
    :rejected(objection) => <Objection text={objection}/>
  }
}

view AuthorButtons(open: open_entry<Impossibility>) {
  live board = open.board
  live entry = open.entry
  live warning = reliance_warning(reliance.stopped_by_losing(@board, :impossibility(@entry.number)))
  var is_editing = false

  fn withdraw() {
    detail = if @entry.verdict is :accepted {
      "Whatever only it covers will be a gap again."
    } else {
      ""
    }

    if await @warning.confirm(
      "Withdraw Impossibility {@entry.number}?",
      "Withdraw it",
      detail: detail,
      is_destructive: true,
    ) {
      await open.send((_, seen) => await Server.impossibilities.withdraw(@board.id, seen))
      router.push("/plans/{@board.id}")
    }
  }

  <div class="row">
    <button on.click={@is_editing = true}>"Edit"</button>
    <button class="ghost" on.click={await withdraw()}>{SavingButton.withdraw.label}</button>
  </div>
  if @is_editing {
    <ArgumentEditor open={open} on.close={@is_editing = false}/>
  }
}
