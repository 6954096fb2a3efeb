// What's already in the part of the grid that's selected, and the forms to claim it or rule it out.
import icons { Icon }
import widgets/tabs
import widgets/toasts
import ../../share/board { Board }
import ../../share/coverage
import ../../share/entries { Argument, Citations, Note, Reason, Scope }
import ../../share/patterns { Combination, Pattern }
import ../../share/wording { combination_count }
import ../../src/cases
import ../../src/impossibilities
import ./citation_picker { CitationPicker }
import ./entry_views { CaseLink, ImpossibilityLink, ProgressBadge, VerdictBadge }
import ./layout { LongField }
import ./pattern_views { PatternPicker }
import ./saving { saver }

pub table Intent | label: Str        | field: Str | button: Str {
  work_on        | "I'll take it"    | "Note"     | "Claim this case"
  rule_out       | "It's impossible" | "Reason"   | "Record as impossible"
}

table hint(intent: Intent) -> Literal {
  :work_on  => "How you mean to go about it (optional)"
  :rule_out => "Why no such group exists"
}

// All that the panel holds.
pub data Writing { pattern: Pattern, intent: Intent, remark: Text, citations: Citations }

// What's left of this once `saved` has been saved. An impossibility saves no citations.
pub fn Writing.without(self, saved: Writing) -> Writing {
  Writing {
    ..self,
    remark: if @remark == saved.remark { "" } else { @remark },
    citations: @citations.filter(it => saved.intent is :rule_out or not saved.citations.has(it)),
  }
}

pub view SelectionPanel(
  board: Board,
  saving: saver,
  pattern: Pattern,
  edit intent: Intent,
  edit remark: Text,
  edit citations: Citations,
  on.pick: Pattern,
  on.saved: Writing,
  on.close,
) {
  live cells = coverage.combinations_in(board.properties, pattern)
  live gap_count = @cells.count(it => coverage.is_gap(board, it))
  live written = Writing { pattern, intent: @intent, remark: @remark, citations: @citations }
  var refusal: Text? = none

  // These only have the form check its text. A form that waited would take no typing meanwhile.
  fn add_case(text: Note) { save(Writing { ..@written, remark: text }) }
  fn add_impossibility(text: Reason) { save(Writing { ..@written, remark: text }) }

  action save(sent: Writing) {
    skip if running for sent

    await add(sent) catch error {
      @refusal = error.message
      Window.scroll_into_view("refusal")
      return
    }

    await on.saved(sent)
  }

  fn add(sent: Writing) {
    match sent.intent {
      :work_on => {
        scope = Scope { pattern: sent.pattern, note: sent.remark, citations: sent.citations }
        number = await saving.send(terms => await Server.cases.add(board.id, terms, scope))
        toasts.show("Case {number} is yours.", kind: :success)
      }
      :rule_out => {
        argument = Argument { pattern: sent.pattern, reason: sent.remark }
        number =
          await saving.send(terms => await Server.impossibilities.add(board.id, terms, argument))
        toasts.show("Impossibility {number} is recorded. It counts once the lead accepts it.")
      }
    }
  }

  <section class="card stack" aria-label="Selection" id="selection" tabindex="-1">
    <div class="row">
      <h2>"{combination_count(@cells.size)}, {@gap_count.with_noun("gap", "gaps")}"</h2>
      <button class="ghost icon end" aria-label="Clear the selection" on.click={on.close()}>
        <Icon name={icons.x}/>
      </button>
    </div>
    <PatternPicker properties={board.properties} pattern={pattern} on.pick={on.pick(value)}/>
    <AlreadyHere board={board} cells={@cells}/>
    <tabs.Tabs
      id="intent"
      aria-label="What to do with it"
      items={Intent.all}
      selected={@intent}
      on.select={@intent = value}
    >
      view label(tab) { {tab.label} }
    </tabs.Tabs>
    <tabs.Panel id="intent">
      // The tabs share one form, since the page takes a form that has gone for a canceled one.
      // allow(unchecked-edit): it only adds an entry, and the saved values in it are those to cite
      <form
        on.submit={
          @refusal = none
          match @intent {
            :work_on => add_case(form)
            :rule_out => add_impossibility(form)
          }
        }
      >
        <LongField
          label={@intent.field}
          name="text"
          value={edit @remark}
          placeholder={hint(@intent)}
        />
        if @intent is :work_on {
          <CitationPicker
            board={board}
            number={none}
            citations={@citations}
            on.change={@citations = value}
          />
        }
        <button class="primary" aria-busy={save.running_for(@written)}>{@intent.button}</button>
        if @refusal is some(why) { <p id="refusal" class="form-error" role="alert">{why}</p> }
      </form>
    </tabs.Panel>
  </section>
}

// The cases and impossibilities that reach into these cells, and how far.
view AlreadyHere(board: Board, cells: [Combination]) {
  <ul class="already-here" aria-label="Already here">
    for case in board.cases {
      count = cells.count(it => case.scope.pattern.covers(it))
      if count == 0 { continue }
      <li>
        <span>
          <CaseLink plan_id={board.id} number={case.number}/>" ({case.owner.name}) has {count}"
        </span>
        <ProgressBadge progress={case.progress}/>
      </li>
    }
    for entry in board.impossibilities {
      count = cells.count(it => entry.argument.pattern.covers(it))
      if count == 0 { continue }
      <li>
        <span><ImpossibilityLink plan_id={board.id} number={entry.number}/>" has {count}"</span>
        <VerdictBadge verdict={entry.verdict}/>
      </li>
    }
  </ul>
}
