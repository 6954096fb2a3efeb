// One case. Its owner can change it here, and anyone else can try out narrowing it.
import ../../share/board { Case }
import ../../share/entries { Scope }
import ../../src/boards
import ./case_editor { CaseEditor }
import ./citation_views { Cites }
import ./pattern_views { PatternPicker }
import ./plan_layout { PlanLayout }
import ./saving { EntryScreen, open_entry }
import ./setting_aside { SetAsideCase, SetAsideForm }
import ./what_if { TrialReport, WhatIf }

view CaseScreen(plan_id: Text, number: Int) at "/plans/{plan_id}/cases/{number}" in PlanLayout {
  live board = await Server.boards.one(plan_id)

  <EntryScreen
    board={@board}
    entry={:case(number)}
    found={copy @board.case(number)}
    watched={case => case.as_marked()}
  >
    view content(open) {
      if open.entry.progress is :set_aside(objection) {
        <SetAsideCase open={open} objection={objection}/>
      } else if open.entry.is_mine {
        <CaseEditor open={open}/>
      } else {
        <ColleaguesCase open={open}/>
      }
    }
  </EntryScreen>
}

view ColleaguesCase(open: open_entry<Case>) {
  live board = open.board
  live case = open.entry
  var trial = @case.scope.pattern

  task follow_owner {
    restart on @case.scope.pattern

    @trial = @case.scope.pattern
  }

  <WhatIf
    board={@board}
    case={@case}
    trial={Scope { ..@case.scope, pattern: @trial }}
    on.pick={@trial = value}
  >
    if not @case.scope.note.is_blank() { <p class="math">{@case.scope.note}</p> }
    <PatternPicker
      properties={@board.properties}
      pattern={@trial}
      fixed={@case.scope.pattern}
      on.pick={@trial = value}
    />
    <TrialReport board={@board} case={@case} trial={@trial}/>
    <small class="muted">
      if @case.progress is :abandoned {
        "{@case.owner.name} left the team before proving this, so it covers nothing."
      } else {
        "Try narrowing it, to see what would be uncovered. Nothing is saved, since only {@case.owner.name} can alter this case."
      }
    </small>
    <Cites board={@board} citations={@case.scope.citations}/>
    if @board.may_set_aside(@case) {
      <SetAsideForm open={open}/>
    }
  </WhatIf>
}
