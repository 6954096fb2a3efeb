// A plan on the first screen, with a thumbnail of its grid.
import ../../share/axes
import ../../share/board { Board }
import ../../share/status { status_of }
import ./plan_status { explanation, tone_of }
import ./tones { tone_at }

pub view PlanCards(boards: [Board]) {
  <div class="plan-cards">
    for board in boards { <PlanCard board={board}/> }
  </div>
}

view PlanCard(board: Board) {
  live status = status_of(board)
  live to_prove = board.cases.count(it => it.is_mine_to_prove())

  <article class="card plan-card">
    <Thumbnail board={board}/>
    <div class="stack">
      <h2><a href="/plans/{board.id}">{board.heading.title}</a></h2>
      <p>
        if board.properties.is_empty() {
          "It has no properties yet."
        } else {
          "{explanation(board)}"
        }
      </p>
      <small class="muted">
        "Led by {board.lead.name} · {board.team.size.with_noun("person", "people")}"
      </small>
      <div class="row">
        <span class="badge {tone_of(@status)}">{@status.label}</span>
        if @to_prove > 0 {
          <span class="badge">"You have {@to_prove.with_noun("case", "cases")} to prove"</span>
        }
      </div>
    </div>
  </article>
}

view Thumbnail(board: Board) {
  <div class="thumbnail" aria-hidden="true">
    for y, row in axes.rows(board.properties).lanes key y {
      <div>
        for x, column in axes.columns(board.properties).lanes key x {
          tone = tone_at(board, axes.crossing(row, column).first_combination())
          <span class="tone-{tone.name}"></span>
        }
      </div>
    }
  </div>
}
