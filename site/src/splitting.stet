// An owner splits their case in two.
import ../../share/board { Case }
import ../../share/entries { Scope }
import ../../share/patterns { Slot }
import ../../share/plan { Property }
import ../../share/reliance
import ../../src/cases
import ./entry_views { CaseLink }
import ./pattern_views { Assumptions }
import ./reliance_warning { reliance_warning }
import ./saving { open_entry }

pub view SplitForm(open: open_entry<Case>, ...section) {
  live board = open.board
  live case = open.entry

  // This isn't just a slot, since the lead could give that to another property.
  var chosen: Property? = none
  var new_number: Int? = none
  live undecided = @board.properties.filter(it => not @case.scope.pattern.mentions(it.slot))
  live slot = @undecided.first_where(it => it == @chosen)?.slot
  live warning = reliance_warning(
    if @slot is some(slot) { reliance.stopped_by_splitting(@board, @case, slot) } else { [] }
  )

  fn split(by_slot: Slot) {
    if not await @warning.confirm_if_needed("Split Case {@case.number}?", "Split anyway") { return }
    kept = Scope { ..@case.scope, pattern: @case.scope.pattern.halves(by_slot).0 }
    @new_number = await open.send(
      (terms, seen) => await Server.cases.split(@board.id, terms, seen, by_slot),
      becomes: :scope(kept),
    )
    @chosen = none
  }

  if not @undecided.is_empty() {
    <section class="splitting stack" aria-label="Split this case" ...>
      <small class="muted">"Split this case in two, by"</small>
      <div class="row">
        for property in @undecided {
          <button
            class="small"
            aria-label="Split by {property.meaning.name}"
            aria-pressed={property.slot == @slot}
            on.click={(@chosen, @new_number) = (some(property), none)}
          >
            {property.meaning.name}
          </button>
        }
      </div>
      if @slot is some(slot) {
        (kept, other) = @case.scope.pattern.halves(slot)
        <dl aria-live="polite">
          <dt>"Case {@case.number}"</dt>
          <dd><Assumptions properties={@board.properties} pattern={kept}/></dd>
          <dt>"A new case"</dt>
          <dd><Assumptions properties={@board.properties} pattern={other}/></dd>
        </dl>
        <small class="muted">
          "Both will have this case's note, citations and any proved mark."
        </small>
        <div class="row">
          <button class="end" on.click={@chosen = none}>"Cancel"</button>
          <button class="primary" on.click={await split(slot)}>"Split it"</button>
        </div>
      }
    </section>
  }
  if @new_number is some(number) {
    <div class="alert success other-half" role="status">
      <p>"The other half is now " <CaseLink plan_id={@board.id} number={number} autofocus/>"."</p>
    </div>
  }
}
