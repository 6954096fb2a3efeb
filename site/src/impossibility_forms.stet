// Deciding on an impossibility, and editing one.
import calls { Edit, Seen }
import editing { Draft }
import widgets/dialog
import ../../share/board { Board, Impossibility }
import ../../share/entries { Argument, Reason }
import ../../share/reliance
import ../../src/impossibilities
import ./known_buttons { SavingButton }
import ./layout { LongField }
import ./pattern_views { PatternPicker }
import ./reliance_warning { reliance_warning }
import ./saving { Content, saver }

pub view VerdictButtons(
  board: Board,
  saving: saver,
  seen: Seen<Impossibility>,
  entry: Impossibility,
) {
  live warning = reliance_warning(reliance.stopped_by_losing(board, :impossibility(entry.number)))
  var is_objecting = false

  fn reject(objection: Reason) {
    question = "Reject Impossibility {entry.number}?"
    if await @warning.confirm_if_needed(question, "Reject anyway", is_destructive: true) {
      await saving.send(
        terms => await Server.impossibilities.reject(board.id, terms, seen, objection)
      )
      @is_objecting = false
    }
  }

  if @is_objecting {
    <form on.submit={await reject(form)}>
      <LongField label="Your objection" name="objection" autofocus/>
      <footer>
        <button type="button" on.click={@is_objecting = false}>"Cancel"</button>
        <button class="danger">"Reject it"</button>
      </footer>
    </form>
  } else {
    <div class="row">
      if entry.verdict is not :accepted {
        <button
          class="primary"
          on.click={
            await saving.send(terms => await Server.impossibilities.accept(board.id, terms, seen))
          }
        >
          {SavingButton.accept.label}
        </button>
      }
      if entry.verdict is not :rejected(_) {
        <button on.click={@is_objecting = true}>"Reject"</button>
      }
    </div>
  }
}

pub view ArgumentEditor(board: Board, saving: saver, entry: Impossibility, on.close) {
  var draft = Draft.of(entry.argument)
  live warning = reliance_warning(reliance.stopped_by_losing(board, :impossibility(entry.number)))

  fn revise(change: Edit<Argument>) {
    await saving.send(
      terms => await Server.impossibilities.revise(board.id, entry.number, terms, change),
      becomes: @draft.value().map(it => Content.argument(it)),
    )
  }

  <dialog.Dialog aria-label="Edit an impossibility" on.close={on.close()}>
    <form
      edits={edit @draft}
      key={entry.number}
      on.submit={
        is_changed = @draft.value() is some(argument) and argument != entry.argument
        question = "Send it back to the lead?"
        if not is_changed or await @warning.confirm_if_needed(question, "Save anyway") {
          await revise(form)
          on.close()
        }
      }
    >
      <h2>"Edit Impossibility {entry.number}"</h2>
      <PatternPicker
        properties={board.properties}
        pattern={@draft.pattern.value() else entry.argument.pattern}
        saved={entry.argument.pattern}
        on.pick={@draft.pattern.set(value)}
        form-part={edit @draft.pattern}
      />
      <LongField label="Reason" value={edit @draft.reason}/>
      <small class="muted">"Any change sends it back to the lead."</small>
      <footer>
        <button type="button" on.click={on.close()}>"Cancel"</button>
        <button class="primary">"Save changes"</button>
      </footer>
    </form>
  </dialog.Dialog>
}
