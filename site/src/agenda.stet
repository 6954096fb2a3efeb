// What's left to settle: one's own cases, the gaps, the overlaps, and what the lead has yet to
// decide.
import ../../share/blocks
import ../../share/board { Board }
import ../../share/coverage
import ../../share/overlaps
import ../../share/patterns { Pattern }
import ../../share/reliance
import ../../share/wording { combination_count, describe, listed }
import ./entry_views { CaseLink, ImpossibilityLink, ProgressBadge }
import ./pattern_views { Assumptions, Blocks }

pub view Agenda(board: Board, on.select: Pattern) {
  <BrokenCitations board={board}/>
  <MyCases board={board}/>
  <Unclaimed board={board} on.select={on.select(value)}/>
  <Overlaps board={board}/>
  <AwaitingLead board={board}/>
}

view BrokenCitations(board: Board) {
  live affected = board.cases.filter_map(case => {
    if not case.is_mine { return none }
    broken = case.scope.citations.filter(it => reliance.is_broken(board, it))
    if broken.is_empty() { none } else { some((case.number, broken.map(it => it.entry.title()))) }
  })

  if not @affected.is_empty() {
    <section class="broken">
      <h3>"Your broken citations"</h3>
      <ul class="list">
        for (number, titles) in @affected key number {
          <li>
            <div>
              if titles.size == 1 {
                "Case {number}'s citation of {titles[0]} is broken."
              } else {
                "Case {number}'s citations of {listed(titles)} are broken."
              }
            </div>
            <CaseLink plan_id={board.id} number={number}/>
          </li>
        }
      </ul>
    </section>
  }
}

view MyCases(board: Board) {
  live mine = board.cases.filter(it => it.is_mine_to_prove())

  if not @mine.is_empty() {
    <section class="my-cases">
      <h3>"Yours to prove"</h3>
      <ul class="list">
        for case in @mine {
          <li>
            <div><Assumptions properties={board.properties} pattern={case.scope.pattern}/></div>
            if case.progress is :conditional { <ProgressBadge progress={case.progress}/> }
            <CaseLink plan_id={board.id} number={case.number}/>
          </li>
        }
      </ul>
    </section>
  }
}

view Unclaimed(board: Board, on.select: Pattern) {
  live unclaimed = coverage.gaps(board).filter(it => coverage.standing(board, it) is :unclaimed)

  if not @unclaimed.is_empty() {
    <section class="unclaimed">
      <h3>"Nobody has taken"</h3>
      <ul class="list">
        for at, block in blocks.merge(board.properties, @unclaimed) key at {
          <li>
            <div>
              <Assumptions properties={board.properties} pattern={block}/>
              <small>
                {combination_count(coverage.combinations_in(board.properties, block).size)}
              </small>
            </div>
            <button
              class="small"
              aria-label="Take {describe(board.properties, block)}"
              on.click={on.select(block)}
            >
              "Take"
            </button>
          </li>
        }
      </ul>
    </section>
  }
}

view Overlaps(board: Board) {
  live found = overlaps.between_colleagues(board)

  if not @found.is_empty() {
    <section class="overlaps">
      <h3>"Taken twice"</h3>
      <ul class="list">
        for at, overlap in @found key at {
          <li>
            <div>
              <p>
                "{overlap.first.name} and {overlap.second.name} share {combination_count(overlap.combinations.size)}"
              </p>
              <Blocks properties={board.properties} combinations={overlap.combinations}/>
              <div class="row">
                for case in overlap.cases { <CaseLink plan_id={board.id} number={case.number}/> }
              </div>
            </div>
          </li>
        }
      </ul>
    </section>
  }
}

view AwaitingLead(board: Board) {
  live pending = board.impossibilities.filter(it => it.verdict is :pending)

  if not @pending.is_empty() {
    <section class="awaiting">
      <h3>
        if board.is_led_by_me { "Awaiting your decision" } else { "Awaiting {board.lead.name}" }
      </h3>
      <ul class="list">
        for entry in @pending {
          <li>
            <div>
              <Assumptions properties={board.properties} pattern={entry.argument.pattern}/>
              <small>"{entry.author.name} says this can't occur"</small>
            </div>
            <ImpossibilityLink plan_id={board.id} number={entry.number}/>
          </li>
        }
      </ul>
    </section>
  }
}
