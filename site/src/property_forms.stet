// Adding, rewording and removing a property.
import editing { Draft }
import icons { Icon }
import widgets/dialog
import ../../share/plan { Property }
import ../../src/properties
import ./layout { Field }
import ./saving { SavingButton, WatchedProperty }

pub view PropertyText(property: Property) {
  <div class="property">
    <strong>{property.meaning.name}</strong>
    <span class="math muted">{property.meaning.definition}</span>
  </div>
}

pub view PropertyRow(plan_id: Text, property: Property, is_in_use: Bool, is_lead: Bool) {
  live name = property.meaning.name
  var is_editing = false

  <WatchedProperty property={property}>
    view content(seen) {
      <div class="row property-row">
        <PropertyText property={property}/>
        if is_in_use {
          <span
            class="badge"
            data-tip="Changing it would alter the cases, citations or impossibilities that mark it."
          >
            <Icon name={icons.lock}/>"In use"
          </span>
        } else {
          <button class="ghost small" aria-label="Edit {@name}" on.click={@is_editing = true}>
            "Edit"
          </button>
          <button
            class="ghost small"
            aria-label="Remove {@name}"
            on.click={await Server.properties.remove(plan_id, seen)}
          >
            {SavingButton.remove.label}
          </button>
        }
      </div>
    }
  </WatchedProperty>
  if @is_editing and is_lead {
    <PropertyEditor plan_id={plan_id} property={property} on.close={@is_editing = false}/>
  }
}

view PropertyEditor(plan_id: Text, property: Property, on.close) {
  var draft = Draft.of(property.meaning)

  <dialog.Dialog aria-label="Edit a property" on.close={on.close()}>
    <form
      edits={edit @draft}
      key={property.slot}
      on.submit={
        await Server.properties.reword(plan_id, property.slot, form)
        on.close()
      }
    >
      <h2>"Edit a property"</h2>
      <Field label="New name" value={edit @draft.name} required autofocus/>
      <Field label="New definition" value={edit @draft.definition}/>
      <footer>
        <button type="button" on.click={on.close()}>"Cancel"</button>
        <button class="primary">"Save property"</button>
      </footer>
    </form>
  </dialog.Dialog>
}

pub view NewPropertyForm(plan_id: Text) {
  <form
    class="card"
    on.submit={
      await Server.properties.add(plan_id, form)
      form.reset()
      Window.focus("property-name")
    }
  >
    <Field
      label="Short name"
      id="property-name"
      name="name"
      placeholder="solvable"
      required
      autocomplete="off"
    />
    <Field
      label="Definition"
      name="definition"
      placeholder="The derived series of G ends in 1."
      autocomplete="off"
    />
    <small class="muted">
      "Check the wording. It's fixed once someone marks this property as true or false."
    </small>
    <footer><button class="primary">"Add property"</button></footer>
  </form>
}
