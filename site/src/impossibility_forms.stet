// Deciding on an impossibility, and editing one.
import calls { Edit }
import editing { Draft }
import widgets/dialog
import ../../share/board { Impossibility }
import ../../share/entries { Argument, Reason }
import ../../share/reliance
import ../../src/impossibilities
import ./layout { LongField }
import ./pattern_views { PatternPicker }
import ./reliance_warning { reliance_warning }
import ./saving { Content, SavingButton, open_entry }

pub view VerdictButtons(open: open_entry<Impossibility>) {
  live board = open.board
  live entry = open.entry
  live warning = reliance_warning(reliance.stopped_by_losing(@board, :impossibility(@entry.number)))
  var is_objecting = false

  fn reject(objection: Reason) {
    question = "Reject Impossibility {@entry.number}?"
    if await @warning.confirm_if_needed(question, "Reject anyway", is_destructive: true) {
      await open.send(
        (terms, seen) => await Server.impossibilities.reject(@board.id, terms, seen, objection)
      )
      @is_objecting = false
    }
  }

  if @is_objecting {
    <form on.submit={await reject(form)}>
      <LongField label="Your objection" name="objection" autofocus/>
      <footer>
        <button type="button" on.click={@is_objecting = false}>"Cancel"</button>
        <button class="danger">"Reject it"</button>
      </footer>
    </form>
  } else {
    <div class="row">
      if @entry.verdict is not :accepted {
        <button
          class="primary"
          on.click={
            await open.send(
              (terms, seen) => await Server.impossibilities.accept(@board.id, terms, seen)
            )
          }
        >
          {SavingButton.accept.label}
        </button>
      }
      if @entry.verdict is not :rejected(_) {
        <button on.click={@is_objecting = true}>"Reject"</button>
      }
    </div>
  }
}

pub view ArgumentEditor(open: open_entry<Impossibility>, on.close) {
  live board = open.board
  live entry = open.entry
  var draft = Draft.of(@entry.argument)
  live warning = reliance_warning(reliance.stopped_by_losing(@board, :impossibility(@entry.number)))

  fn revise(change: Edit<Argument>) {
    await open.send(
      (terms, _) => await Server.impossibilities.revise(@board.id, @entry.number, terms, change),
      becomes: @draft.value().map(it => Content.argument(it)),
    )
  }

  <dialog.Dialog aria-label="Edit an impossibility" on.close={on.close()}>
    <form
      edits={edit @draft}
      key={@entry.number}
      on.submit={
        is_changed = @draft.value() is some(argument) and argument != @entry.argument
        question = "Send it back to the lead?"
        if not is_changed or await @warning.confirm_if_needed(question, "Save anyway") {
          await revise(form)
          on.close()
        }
      }
    >
      <h2>"Edit Impossibility {@entry.number}"</h2>
      <PatternPicker
        properties={@board.properties}
        pattern={@draft.pattern.value() else @entry.argument.pattern}
        saved={@entry.argument.pattern}
        on.pick={@draft.pattern.set(value)}
        form-part={edit @draft.pattern}
      />
      <LongField label="Reason" value={edit @draft.reason}/>
      <small class="muted">"Any change sends it back to the lead."</small>
      <footer>
        <button type="button" on.click={on.close()}>"Cancel"</button>
        <button class="primary">{SavingButton.save.label}</button>
      </footer>
    </form>
  </dialog.Dialog>
}
