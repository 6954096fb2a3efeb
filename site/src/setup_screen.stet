// Where the lead names the properties and words the theorem. The rest of the team can read it.
import calls
import editing { Draft }
import extra/sortable { Sortable }
import widgets/toasts
import ../../share/board { Board }
import ../../share/patterns { max_properties }
import ../../src/boards
import ../../src/plans
import ../../src/properties
import ./layout { Field, LongField }
import ./plan_layout { PlanLayout }
import ./property_forms { NewPropertyForm, PropertyRow, PropertyText }

view SetupScreen(plan_id: Text) at "/plans/{plan_id}/setup" in PlanLayout {
  live board = await Server.boards.one(plan_id)

  <div class="two-panes">
    <section class="stack">
      <hgroup>
        <h2>"Properties"</h2>
        <p>
          "{@board.properties.size} of at most {max_properties}. Each is either true or false of a group."
        </p>
      </hgroup>

      // It's only hidden, since `WatchedProperty` in saving.stet has to last as long as the screen.
      <div class="stack" hidden={not @board.is_led_by_me}><PropertyList board={@board}/></div>
      if @board.is_led_by_me {
        if @board.properties.size < max_properties { <NewPropertyForm plan_id={plan_id}/> }
      } else {
        <ul class="list">
          for property in @board.properties { <li><PropertyText property={property}/></li> }
        </ul>
        <p class="muted">"{@board.lead.name} leads this plan, and names its properties."</p>
      }
    </section>
    if @board.is_led_by_me { <HeadingForm board={@board}/> }
  </div>
}

view PropertyList(board: Board) {
  // A property stays where it was dropped while the move is being saved.
  live ordered = {
    var rows = copy board.properties
    for call in Server.properties.move.pending {
      moved = rows.remove(rows.find_where(it => it.slot == call.args.slot) else continue)
      rows.insert(rows.find_where(it => it.slot == call.args.before) else rows.size, moved)
    }

    rows
  }

  <Sortable
    items={@ordered}
    id={property => property.slot}
    name={property => property.meaning.name}
    label="Properties"
    by_handle_only
    on.move={Server.properties.move(board.id, value.id, value.before)}
  >
    view row(property) {
      <PropertyRow
        plan_id={board.id}
        property={property}
        is_in_use={board.is_in_use(property.slot)}
        is_lead={board.is_led_by_me}
      />
    }
  </Sortable>
  if board.properties.size > 1 {
    <small class="muted">
      "The first half divide the grid's columns, and the rest its rows. Drag them to rearrange it."
    </small>
  }
}

view HeadingForm(board: Board) {
  var draft = Draft.of(board.heading)

  <form
    class="card"
    edits={edit @draft}
    key={board.id}
    on.submit={
      await Server.plans.reword(board.id, form)
      toasts.show("Saved", kind: :success)
    }
  >
    <Field label="Title" value={edit @draft.title} required/>
    <LongField label="Theorem" value={edit @draft.theorem}/>
    <small class="muted">
      "The theorem is fixed while any case is marked proved or any impossibility is accepted. A case that's set aside doesn't count."
    </small>
    <footer>
      <button
        type="button"
        class="ghost"
        on.click={await Server.plans.set_archived(board.id, not board.is_archived)}
      >
        if board.is_archived { "Restore from archive" } else { "Archive plan" }
      </button>
      <button>"Save"</button>
    </footer>
  </form>
}
