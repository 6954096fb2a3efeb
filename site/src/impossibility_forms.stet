// Deciding on an impossibility, and editing one.
import calls { Seen }
import editing { Draft }
import widgets/dialog
import ../../share/board { Board, Impossibility }
import ../../share/plan { Terms }
import ../../src/impossibilities
import ./layout { LongField }
import ./pattern_views { PatternPicker }

pub view VerdictButtons(board: Board, terms: Seen<Terms>, entry: Impossibility) {
  live decision = calls.deciding_on(entry)
  var is_objecting = false

  if @is_objecting {
    <form
      on.submit={
        await Server.impossibilities.reject(board.id, terms, @decision.seen, form)
        @is_objecting = false
      }
    >
      <LongField label="Your objection" name="objection" autofocus/>
      <footer>
        <button type="button" on.click={@is_objecting = false}>"Cancel"</button>
        <button class="danger">"Reject it"</button>
      </footer>
    </form>
  } else {
    <div class="row">
      if entry.verdict is not :accepted {
        <button
          class="primary"
          on.click={await Server.impossibilities.accept(board.id, terms, @decision.seen)}
        >
          "Accept"
        </button>
      }
      if entry.verdict is not :rejected(_) {
        <button on.click={@is_objecting = true}>"Reject"</button>
      }
    </div>
  }
}

pub view ArgumentEditor(board: Board, terms: Seen<Terms>, entry: Impossibility, on.close) {
  var draft = Draft.of(entry.argument)

  <dialog.Dialog aria-label="Edit an impossibility" on.close={on.close()}>
    <form
      edits={edit @draft}
      key={entry.number}
      on.submit={
        await Server.impossibilities.revise(board.id, entry.number, terms, form)
        on.close()
      }
    >
      <h2>"Edit Impossibility {entry.number}"</h2>
      <PatternPicker
        properties={board.properties}
        pattern={@draft.pattern.value() else entry.argument.pattern}
        on.pick={@draft.pattern.set(value)}
        form-part={edit @draft.pattern}
      />
      <LongField label="Reason" value={edit @draft.reason}/>
      <small class="muted">"Any change sends it back to the lead."</small>
      <footer>
        <button type="button" on.click={on.close()}>"Cancel"</button>
        <button class="primary">"Save changes"</button>
      </footer>
    </form>
  </dialog.Dialog>
}
