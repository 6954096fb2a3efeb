// One impossibility. The lead decides on it here, and its author can edit or withdraw it.
import calls { Seen }
import router
import ../../share/board { Board, Impossibility }
import ../../share/coverage
import ../../share/reliance
import ../../share/wording { combination_count }
import ../../src/boards
import ../../src/impossibilities
import ./citation_views { CitedBy }
import ./entry_views { EntryHeader, Missing, Objection, VerdictBadge }
import ./grid { Grid }
import ./impossibility_forms { ArgumentEditor, VerdictButtons }
import ./known_buttons { KnownButtons, SavingButton }
import ./pattern_views { Assumptions }
import ./plan_layout { PlanLayout }
import ./reliance_warning { reliance_warning }
import ./saving { saver }

view ImpossibilityScreen(
  plan_id: Text,
  number: Int,
) at "/plans/{plan_id}/impossibilities/{number}" in PlanLayout {
  live board = await Server.boards.one(plan_id)
  live saving = saver(@board, :impossibility(number))

  <title>"Impossibility {number} · {@board.heading.title}"</title>
  if @board.impossibility(number) is some(entry) {
    <ShownImpossibility board={@board} saving={@saving} entry={entry}/>
  } else {
    <Missing name="Impossibility {number}" plan_id={plan_id}/>
  }
  <KnownButtons/>
}

view ShownImpossibility(board: Board, saving: saver, entry: Impossibility) {
  live decision = calls.deciding_on(entry)

  <div class="two-panes">
    <Grid board={board} selected={entry.argument.pattern}/>
    <aside class="card stack">
      <Details board={board} entry={entry}/>
      if board.is_led_by_me {
        <VerdictButtons board={board} saving={saving} seen={@decision.seen} entry={entry}/>
      }
      if entry.is_mine {
        <AuthorButtons board={board} saving={saving} seen={@decision.seen} entry={entry}/>
      }
      <CitedBy board={board} entry={:impossibility(entry.number)}/>
    </aside>
  </div>
  <KnownButtons/>
}

view Details(board: Board, entry: Impossibility) {
  live count = coverage.combinations_in(board.properties, entry.argument.pattern).size

  <EntryHeader title="Impossibility {entry.number}" person={entry.author} plan_id={board.id}>
    <VerdictBadge verdict={entry.verdict}/>
  </EntryHeader>
  <div>
    <small class="muted">"Said not to occur ({combination_count(@count)})"</small>
    <p><Assumptions properties={board.properties} pattern={entry.argument.pattern}/></p>
  </div>
  <div>
    <small class="muted">"Because"</small>
    <p class="math">{entry.argument.reason}</p>
  </div>
  match entry.verdict {
    :pending => <p class="muted">"It covers nothing until the lead accepts it."</p>
    :accepted => {}
    :rejected(objection) => <Objection text={objection}/>
  }
}

view AuthorButtons(board: Board, saving: saver, seen: Seen<Impossibility>, entry: Impossibility) {
  live warning = reliance_warning(reliance.stopped_by_losing(board, :impossibility(entry.number)))
  var is_editing = false

  fn withdraw() {
    detail = if entry.verdict is :accepted {
      "Whatever only it covers will be a gap again."
    } else {
      ""
    }

    if await @warning.confirm(
      "Withdraw Impossibility {entry.number}?",
      "Withdraw it",
      detail: detail,
      is_destructive: true,
    ) {
      await saving.send(_ => await Server.impossibilities.withdraw(board.id, seen))
      router.push("/plans/{board.id}")
    }
  }

  <div class="row">
    <button on.click={@is_editing = true}>"Edit"</button>
    <button class="ghost" on.click={await withdraw()}>{SavingButton.withdraw.label}</button>
  </div>
  if @is_editing {
    <ArgumentEditor board={board} saving={saving} entry={entry} on.close={@is_editing = false}/>
  }
}
