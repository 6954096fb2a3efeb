// Whether a plan is complete, in words.
import ../../share/board { Board }
import ../../share/coverage
import ../../share/status { Status, status_of }
import ../../share/wording { combination_count }

pub table tone_of(status: Status) -> Literal {
  :incomplete => "danger"
  :complete   => "primary"
  :proved     => "success"
}

pub fn explanation(board: Board) -> Text {
  cells = coverage.combinations(board.properties)
  unproved = cells.count(it => coverage.standing(board, it) is :claimed)
  match status_of(board) {
    :incomplete =>
      "Still uncovered: {coverage.gaps(board).size} of the {combination_count(cells.size)}."
    :complete => "Everything is covered, with {combination_count(unproved)} still to prove."
    :proved => "Every combination is proved or ruled out. ∎"
  }
}

pub view StatusBanner(board: Board) {
  live status = status_of(board)

  <div class="alert {tone_of(@status)} plan-status" role="status">
    <div>
      <h2>{@status.label}</h2>
      <p>{explanation(board)}</p>
    </div>
  </div>
}
