// Choosing what a case cites. Each choice keeps the marks that were on show when it was made.
import text_search
import widgets/combobox
import ../../share/board { Board }
import ../../share/entries { Citation, Citations, Entry, max_citations }
import ../../share/wording { describe }
import ./citation_views { CitationSummary }

// The list draws every option, so a larger plan has to be searched.
const max_offered = 100

// `number` is the citing case's, unless it has yet to be claimed.
pub view CitationPicker(
  board: Board,
  number: Int?,
  citations: Citations,
  on.change: Citations,
  ...div,
) {
  var typed = ""
  live is_full = citations.size == max_citations
  live offered = {
    matches = citable(board, number).filter(option => {
      not citations.any(it => it.entry == option.entry)
        and text_search.contains(label(board, option), @typed.trim())
    })

    matches[..min(matches.size, max_offered)].map(it => it)
  }

  // One order, so that dropping a citation and choosing it again is no change.
  fn cite(citation: Citation) {
    wanted = citations.filter(it => it.entry != citation.entry) + [citation]
    on.change(wanted.sorted_by(it => position(it.entry)))
  }

  <div role="group" aria-label="Citations" ...>
    <label for="cite">"Cite a case or an impossibility"</label>
    <combobox.Combobox
      mode={:auto_highlight}
      id="cite"
      placeholder="Search by number or by marks"
      data-never-store=""
      text={@typed}
      options={@offered}
      disabled={@offered.filter(_ => @is_full)}
      on.keydown.enter={event.prevent_default()}  // or a search that finds nothing sends the form
      on.input={@typed = value}
      on.pick={
        cite(value)
        @typed = ""
      }
    >
      view row(option) { {label(board, option)} }
    </combobox.Combobox>
    if @is_full {
      <small class="muted">
        "A case can cite up to {max_citations}. Drop one to cite another."
      </small>
    }
    <ul class="citations">
      for citation in citations key citation.entry.title() {
        title = citation.entry.title()
        <li>
          <CitationSummary board={board} citation={citation}/>
          if board.marks_of(citation.entry) is some(marks) and marks != citation.pattern {
            <button
              type="button"
              class="small"
              aria-label="Renew {title}"
              on.click={cite(Citation { entry: citation.entry, pattern: marks })}
            >
              "Renew"
            </button>
          }
          <button
            type="button"
            class="ghost small"
            aria-label="Drop {title}"
            on.click={on.change(citations.filter(it => it.entry != citation.entry))}
          >
            "Drop"
          </button>
        </li>
      }
    </ul>
  </div>
}

// Every other entry, with its present marks.
fn citable(board: Board, number: Int?) -> List<Citation> {
  others = board.cases.filter(it => it.number != number)
  others.map(it => Citation { entry: :case(it.number), pattern: it.scope.pattern })
    + board.impossibilities.map(it => {
      Citation { entry: :impossibility(it.number), pattern: it.argument.pattern }
    })
}

fn label(board: Board, option: Citation) -> Text {
  "{option.entry.title()} ({describe(board.properties, option.pattern)})"
}

table position(entry: Entry) -> (Int, Int) {
  :case(number)          => (0, number)
  :impossibility(number) => (1, number)
}
