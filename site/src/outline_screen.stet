// The plan, set out as the skeleton of the paper's proof.
import icons { Icon }
import ../../share/board { Board, Case }
import ../../share/coverage
import ../../share/outline
import ../../share/reliance
import ../../share/wording { describe, listed }
import ../../src/boards
import ./pattern_views { Blocks }
import ./plan_layout { PlanLayout }
import ./plan_status { explanation }

view OutlineScreen(plan_id: Text) at "/plans/{plan_id}/outline" in PlanLayout {
  live board = await Server.boards.one(plan_id)

  <article class="card stack outline">
    <div class="row">
      <h2>"Outline of the proof"</h2>
      <button class="ghost end" on.click={Window.print()}>
        <Icon name={icons.printer}/>"Print"
      </button>
    </div>
    <p>"We divide the proof according to these properties."</p>
    <ul>
      for property in @board.properties {
        <li>
          <em>{property.meaning.name}</em>
          if not property.meaning.definition.is_blank() { ": {property.meaning.definition}" }
        </li>
      }
    </ul>
    <Steps board={@board}/>
    <div class="conclusion">
      <p><strong>"Conclusion. "</strong>{explanation(@board)}</p>
      <Blocks properties={@board.properties} combinations={coverage.gaps(@board)}/>
    </div>
  </article>
}

// Only what counts toward the proof is listed.
view Steps(board: Board) {
  for entry in board.impossibilities if entry.verdict is :accepted {
    <p class="step">
      <strong>"Impossibility {entry.number} "</strong>
      "("<em>{describe(board.properties, entry.argument.pattern)}</em>"). {entry.argument.reason}"
    </p>
  }
  for case in outline.cases_in_order(board) {
    <p class="step">
      <strong>"Case {case.number} "</strong>
      "("<em>{describe(board.properties, case.scope.pattern)}</em>"). {case.scope.note} "
      <span class="muted">
        if not case.scope.citations.is_empty() { "Cites {citations_in_words(board, case)}. " }
        if case.progress is :proved {
          "Proved by {case.owner.name}."
        } else if case.progress is :conditional {
          "Conditional: marked proved by {case.owner.name}, but not all that it cites is in order."
        } else {
          "To be proved by {case.owner.name}."
        }
      </span>
    </p>
  }
}

fn citations_in_words(board: Board, case: Case) -> Text {
  listed(case.scope.citations.map(citation => {
    state = if reliance.is_broken(board, citation) { " (broken)" } else { "" }
    "{citation.entry.title()}{state}"
  }))
}
