// The lead sets aside a former member's proved case, and the team sees why.
import ../../share/board { Case }
import ../../share/entries { Reason }
import ../../share/narrowing
import ../../share/reliance
import ../../src/cases
import ./case_editor { CaseButtons }
import ./citation_views { Cites }
import ./entry_views { Objection }
import ./layout { LongField }
import ./pattern_views { Assumptions }
import ./reliance_warning { reliance_warning }
import ./saving { open_entry }
import ./what_if { WhatIf, in_words }

pub view SetAsideForm(open: open_entry<Case>) {
  live board = open.board
  live case = open.entry
  var is_objecting = false
  live warning = reliance_warning(reliance.stopped_by_losing(@board, :case(@case.number)))

  // The plan may change while the question is open, so this sends just the gaps that it named.
  fn set_aside(objection: Reason) {
    uncovered = narrowing.uncovered_by(@board, @case.number, none)
    if await @warning.confirm(
      "Set Case {@case.number} aside?",
      "Set it aside",
      detail: "That will uncover {in_words(@board, uncovered)}. You can't undo it.",
      is_destructive: true,
    ) {
      await open.send(
        (terms, seen) => await Server.cases.set_aside(@board.id, terms, seen, uncovered, objection)
      )
    }
  }

  if @is_objecting {
    <form on.submit={await set_aside(form)}>
      <LongField label="Your reason" name="objection" autofocus/>
      <footer>
        <button type="button" on.click={@is_objecting = false}>"Cancel"</button>
        <button class="danger">"Continue"</button>
      </footer>
    </form>
  } else {
    <p class="muted">
      "{@case.owner.name} has left the team. If this proof is wrong, you can stop it from counting."
    </p>
    <div class="row"><button on.click={@is_objecting = true}>"Set aside"</button></div>
  }
}

pub view SetAsideCase(open: open_entry<Case>, objection: Str) {
  live board = open.board
  live case = open.entry

  <WhatIf board={@board} case={@case} trial={@case.scope}>
    <p><Assumptions properties={@board.properties} pattern={@case.scope.pattern}/></p>
    if not @case.scope.note.is_blank() { <p class="math">{@case.scope.note}</p> }
    <Cites board={@board} citations={@case.scope.citations}/>
    <Objection text={objection}/>
    <small class="muted">
      "The lead set this proof aside, so the case covers nothing. Only its owner can take it up again, and it would then be unproved."
    </small>
    if @case.is_mine {
      <CaseButtons open={open}/>
    }
  </WhatIf>
}
