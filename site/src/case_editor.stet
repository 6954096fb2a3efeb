// What its owner can do to a case.
import calls { Edit }
import editing { Draft }
import router
import ../../share/board { Case }
import ../../share/entries { Scope }
import ../../share/narrowing
import ../../share/patterns { Combination }
import ../../share/reliance
import ../../share/wording { combination_count }
import ../../src/cases
import ./citation_picker { CitationPicker }
import ./layout { LongField }
import ./pattern_views { PatternPicker }
import ./reliance_warning { reliance_warning }
import ./saving { Content, SavingButton, open_entry }
import ./splitting { SplitForm }
import ./what_if { TrialReport, WhatIf, in_words }

pub view CaseEditor(open: open_entry<Case>) {
  live board = open.board
  live case = open.entry
  var draft = Draft.of(@case.scope)
  live trial = @draft.pattern.value() else @case.scope.pattern
  live citations = @draft.citations.value() else @case.scope.citations

  // The note is left out, so that typing doesn't redraw the grid.
  live wanted = Scope { ..@case.scope, pattern: @trial, citations: @citations }
  live warning = reliance_warning(reliance.stopped_by_revising(@board, @case.number, @wanted))

  fn confirm_revising(uncovered: [Combination]) -> Bool {
    if uncovered.is_empty() {
      await @warning.confirm_if_needed("Save these changes?", "Save anyway")
    } else {
      await @warning.confirm("Leave {combination_count(uncovered.size)} uncovered?", "Save anyway")
    }
  }

  fn revise(warned_of: List<Combination>, change: Edit<Scope>) {
    await open.send(
      (terms, _) => await Server.cases.revise(@board.id, @case.number, terms, warned_of, change),
      becomes: @draft.value().map(it => Content.scope(it)),
    )
  }

  <WhatIf board={@board} case={@case} trial={@wanted} on.pick={@draft.pattern.set(value)}>
    <form
      edits={edit @draft}
      key={@case.number}
      on.submit={
        uncovered = narrowing.uncovered_by(@board, @case.number, @trial)
        if await confirm_revising(uncovered) { await revise(uncovered, form) }
      }
    >
      <PatternPicker
        properties={@board.properties}
        pattern={@trial}
        saved={@case.scope.pattern}
        on.pick={@draft.pattern.set(value)}
        form-part={edit @draft.pattern}
      />
      <TrialReport board={@board} case={@case} trial={@trial}/>
      if @case.progress.is_marked() and @trial.widens(@case.scope.pattern) {
        <p class="alert warning">"This widens the case, so saving will clear its proved mark."</p>
      }
      <LongField label="Note" value={edit @draft.note}/>
      <CitationPicker
        board={@board}
        number={@case.number}
        citations={@citations}
        on.change={@draft.citations.set(value)}
        form-part={edit @draft.citations}
      />
      if @case.progress.is_marked() and @wanted.cites_less_than(@case.scope) {
        <p class="alert warning">
          "The proof must now do with less, so saving will clear its proved mark."
        </p>
      }
      if @draft.value() != @case.scope {
        <footer>
          <button type="button" on.click={@draft.set(@case.scope)}>"Discard changes"</button>
          <button class="primary">{SavingButton.save.label}</button>
        </footer>
      }
    </form>

    // With unsaved changes on show, it wouldn't be plain which version was being marked or split.
    // They're only hidden, since an `if` would drop the link to a split's new half.
    <CaseButtons open={open} is_hidden={@draft.value() != @case.scope}/>
  </WhatIf>
}

pub view CaseButtons(open: open_entry<Case>, is_hidden: Bool = false) {
  live board = open.board
  live case = open.entry
  live is_proved = @case.progress.is_marked()
  live warning = reliance_warning(reliance.stopped_by_losing(@board, :case(@case.number)))

  fn set_proved(is_marking: Bool) {
    question = "Mark Case {@case.number} as not proved?"
    if is_marking or await @warning.confirm_if_needed(question, "Unmark it") {
      await open.send(
        (terms, seen) => await Server.cases.set_proved(@board.id, terms, seen, is_marking)
      )
    }
  }

  fn withdraw() {
    uncovered = narrowing.uncovered_by(@board, @case.number, none)
    detail = "That will uncover {in_words(@board, uncovered)}."
    if await @warning.confirm(
      "Withdraw Case {@case.number}?",
      "Withdraw it",
      detail: detail,
      is_destructive: true,
    ) {
      await open.send((_, seen) => await Server.cases.withdraw(@board.id, seen, uncovered))
      router.push("/plans/{@board.id}")
    }
  }

  <div class="row" hidden={is_hidden}>
    <button class="ghost" on.click={await withdraw()}>{SavingButton.withdraw.label}</button>
    if @case.progress is :set_aside(_) {
      // Not at the end, where a double click could land on "Mark as proved".
      <button
        class="primary"
        on.click={
          await open.send((terms, seen) => await Server.cases.take_up(@board.id, terms, seen))
        }
      >
        {SavingButton.take_up.label}
      </button>
    } else {
      <button
        class="end"
        class.primary={not @is_proved}
        on.click={await set_proved(not @is_proved)}
      >
        if @is_proved { {SavingButton.unmark.label} } else { {SavingButton.mark.label} }
      </button>
    }
  </div>

  // This comes last, so that no button moves under the pointer when it closes.
  if @case.progress.counts() {
    <SplitForm open={open} hidden={is_hidden}/>
  }
}
