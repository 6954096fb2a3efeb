// Whether a plan is complete, in words.
import ../../share/board { Board }
import ../../share/coverage
import ../../share/wording { combination_count }

pub table Status | label: Str            | tone: Literal {
  incomplete     | "Not complete"        | "danger"
  complete       | "Complete"            | "primary"
  proved         | "Complete and proved" | "success"
}

pub fn status_of(board: Board) -> Status {
  if not coverage.is_complete(board) { return :incomplete }
  if coverage.is_all_proved(board) { :proved } else { :complete }
}

pub fn explanation(board: Board) -> Text {
  cells = coverage.combinations(board.properties)
  unproved = cells.count(it => coverage.standing(board, it) is :claimed)
  match status_of(board) {
    :incomplete =>
      "Still uncovered: {coverage.gaps(board).size} of the {combination_count(cells.size)}."
    :complete => "Everything is covered, with {combination_count(unproved)} still to prove."
    :proved => "Every combination is proved or ruled out. ∎"
  }
}

pub view StatusBanner(board: Board) {
  live status = status_of(board)

  <div class="alert {@status.tone} plan-status" role="status">
    <div>
      <h2>{@status.label}</h2>
      <p>{explanation(board)}</p>
    </div>
  </div>
}
