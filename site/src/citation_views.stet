// What a case cites, and which cases cite an entry.
import ../../share/board { Board }
import ../../share/entries { Citation, Entry }
import ../../share/reliance
import ../../share/wording { describe }
import ./entry_views { CaseLink, EntryLink }
import ./pattern_views { Assumptions }

pub view Cites(board: Board, citations: [Citation]) {
  if not citations.is_empty() {
    <section aria-label="Cites">
      <small class="muted">"Cites"</small>
      <ul class="citations">
        for citation in citations key citation.entry.title() {
          <li><CitationSummary board={board} citation={citation}/></li>
        }
      </ul>
    </section>
  }
}

// The entry, the marks that it was cited for, and anything that's amiss.
pub view CitationSummary(board: Board, citation: Citation) {
  live marks_now = board.marks_of(citation.entry)

  <div class="summary">
    <div class="row">
      <EntryLink plan_id={board.id} entry={citation.entry}/>
      if reliance.is_broken(board, citation) {
        <span class="badge danger">"Broken"</span>
      } else if not reliance.is_established(board, citation.entry) {
        <span class="badge warning">"Waiting on it"</span>
      }
    </div>
    <Assumptions properties={board.properties} pattern={citation.pattern}/>
    match @marks_now {
      none => <small class="muted">"It has been withdrawn."</small>
      some(marks) if marks != citation.pattern => <small class="muted">
        "It now has {describe(board.properties, marks)}."
      </small>
      else => {}
    }
  </div>
}

pub view CitedBy(board: Board, entry: Entry) {
  live citing = board.cases.filter(case => case.scope.citations.any(it => it.entry == entry))

  if not @citing.is_empty() {
    <section class="cited-by" aria-label="Cited by">
      <small class="muted">"Cited by"</small>
      <div class="row">
        for case in @citing { <CaseLink plan_id={board.id} number={case.number}/> }
      </div>
    </section>
  }
}
