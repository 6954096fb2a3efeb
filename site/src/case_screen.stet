// One case. Its owner can change it here, and anyone else can try out narrowing it.
import calls { Seen }
import ../../share/board { Board, Case }
import ../../share/entries { Scope }
import ../../src/boards
import ./case_editor { CaseEditor }
import ./citation_views { Cites }
import ./entry_views { Missing }
import ./known_buttons { KnownButtons }
import ./pattern_views { PatternPicker }
import ./plan_layout { PlanLayout }
import ./saving { saver }
import ./setting_aside { SetAsideCase, SetAsideForm }
import ./what_if { TrialReport, WhatIf }

view CaseScreen(plan_id: Text, number: Int) at "/plans/{plan_id}/cases/{number}" in PlanLayout {
  live board = await Server.boards.one(plan_id)
  live saving = saver(@board, :case(number))

  <title>"Case {number} · {@board.heading.title}"</title>
  if @board.case(number) is some(case) {
    <ShownCase board={@board} saving={@saving} case={case} key={number}/>
  } else {
    <Missing name="Case {number}" plan_id={plan_id}/>
  }
  <KnownButtons/>
}

view ShownCase(board: Board, saving: saver, case: Case) {
  live decision = calls.deciding_on(case.by_itself())

  if case.progress is :set_aside(objection) {
    <SetAsideCase
      board={board}
      saving={saving}
      seen={@decision.seen}
      case={case}
      objection={objection}
    />
  } else if case.is_mine {
    <CaseEditor board={board} saving={saving} seen={@decision.seen} case={case}/>
  } else {
    <ColleaguesCase board={board} saving={saving} seen={@decision.seen} case={case}/>
  }
  <KnownButtons/>
}

view ColleaguesCase(board: Board, saving: saver, seen: Seen<Case>, case: Case) {
  var trial = case.scope.pattern

  task follow_owner {
    restart on case.scope.pattern

    @trial = case.scope.pattern
  }

  <WhatIf
    board={board}
    case={case}
    trial={Scope { ..case.scope, pattern: @trial }}
    on.pick={@trial = value}
  >
    if not case.scope.note.is_blank() { <p class="math">{case.scope.note}</p> }
    <PatternPicker
      properties={board.properties}
      pattern={@trial}
      fixed={case.scope.pattern}
      on.pick={@trial = value}
    />
    <TrialReport board={board} case={case} trial={@trial}/>
    <small class="muted">
      if case.progress is :abandoned {
        "{case.owner.name} left the team before proving this, so it covers nothing."
      } else {
        "Try narrowing it, to see what would be uncovered. Nothing is saved, since only {case.owner.name} can alter this case."
      }
    </small>
    <Cites board={board} citations={case.scope.citations}/>
    if board.may_set_aside(case) {
      <SetAsideForm board={board} saving={saving} seen={seen} case={case}/>
    }
  </WhatIf>
}
