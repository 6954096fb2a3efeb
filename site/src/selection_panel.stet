// What's already in the part of the grid that's selected, and the forms to claim it or rule it out.
import icons { Icon }
import widgets/tabs
import widgets/toasts
import ../../share/board { Board }
import ../../share/coverage
import ../../share/entries { Argument, Note, Reason, Scope }
import ../../share/patterns { Combination }
import ../../share/wording { combination_count }
import ../../src/cases
import ../../src/impossibilities
import ./citation_picker { CitationPicker }
import ./entry_views { CaseLink, ImpossibilityLink, ProgressBadge, VerdictBadge }
import ./layout { LongField }
import ./panel { Intent, Writing }
import ./pattern_views { PatternPicker }
import ./saving { Content, saver }

table hint(intent: Intent) -> Literal {
  :work_on  => "How you mean to go about it (optional)"
  :rule_out => "Why no such group exists"
}

pub view SelectionPanel(
  board: Board,
  saving: saver,
  edit writing: Writing,
  on.saved: Writing,
  on.close,
) {
  // These are apart from the text, so that typing doesn't redraw what depends on them.
  live pattern = @writing.pattern
  live citations = @writing.citations
  live cells = coverage.combinations_in(board.properties, @pattern)
  live gap_count = @cells.count(it => coverage.is_gap(board, it))
  var refusal: Text? = none

  // A form checks its text by the type of the parameter that it's passed for, so each kind of entry
  // has a function. They don't wait, since the form would take no typing meanwhile.
  fn claim_case(text: Note) {
    save(@writing, :scope(Scope { pattern: @pattern, note: text, citations: @citations }))
  }

  fn record_impossibility(text: Reason) {
    save(@writing, :argument(Argument { pattern: @pattern, reason: text }))
  }

  action save(sent: Writing, content: Content) {
    skip if running for sent

    match content {
      :scope(scope) => {
        number = await saving.send(terms => await Server.cases.add(board.id, terms, scope))
        toasts.show("Case {number} is yours.", kind: :success)
      }
      :argument(argument) => {
        number =
          await saving.send(terms => await Server.impossibilities.add(board.id, terms, argument))
        toasts.show("Impossibility {number} is recorded. It counts once the lead accepts it.")
      }
    } catch error {
      @refusal = error.message
      Window.scroll_into_view("refusal")
      return
    }

    await on.saved(sent)
  }

  <section class="card stack" aria-label="Selection" id="selection" tabindex="-1">
    <div class="row">
      <h2>"{combination_count(@cells.size)}, {@gap_count.with_noun("gap", "gaps")}"</h2>
      <button class="ghost icon end" aria-label="Clear the selection" on.click={on.close()}>
        <Icon name={icons.x}/>
      </button>
    </div>
    <PatternPicker
      properties={board.properties}
      pattern={@pattern}
      on.pick={@writing.pattern = value}
    />
    <AlreadyHere board={board} cells={@cells}/>
    <tabs.Tabs
      id="intent"
      aria-label="What to do with it"
      items={Intent.all}
      selected={@writing.intent}
      on.select={@writing.intent = value}
    >
      view label(tab) { {tab.label} }
    </tabs.Tabs>
    <tabs.Panel id="intent">
      // The tabs share one form, since the page takes a form that has gone for a canceled one.
      // allow(unchecked-edit): it only adds an entry, and the saved values in it are those to cite
      <form
        on.submit={
          @refusal = none
          match @writing.intent {
            :work_on => claim_case(form)
            :rule_out => record_impossibility(form)
          }
        }
      >
        <LongField
          label={@writing.intent.field}
          name="text"
          value={edit @writing.remark}
          placeholder={hint(@writing.intent)}
        />
        if @writing.intent is :work_on {
          <CitationPicker
            board={board}
            number={none}
            citations={@citations}
            on.change={@writing.citations = value}
          />
        }
        <button class="primary" aria-busy={save.running_for(@writing)}>
          {@writing.intent.button}
        </button>
        if @refusal is some(why) { <p id="refusal" class="form-error" role="alert">{why}</p> }
      </form>
    </tabs.Panel>
  </section>
}

// The cases and impossibilities that reach into these cells, and how far.
view AlreadyHere(board: Board, cells: [Combination]) {
  <ul class="already-here" aria-label="Already here">
    for case in board.cases {
      count = cells.count(it => case.scope.pattern.covers(it))
      if count == 0 { continue }
      <li>
        <span>
          <CaseLink plan_id={board.id} number={case.number}/>" ({case.owner.name}) has {count}"
        </span>
        <ProgressBadge progress={case.progress}/>
      </li>
    }
    for entry in board.impossibilities {
      count = cells.count(it => entry.argument.pattern.covers(it))
      if count == 0 { continue }
      <li>
        <span><ImpossibilityLink plan_id={board.id} number={entry.number}/>" has {count}"</span>
        <VerdictBadge verdict={entry.verdict}/>
      </li>
    }
  </ul>
}
