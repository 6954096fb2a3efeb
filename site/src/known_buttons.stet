// `calls.deciding_on` doesn't stop a button that the change itself has brought, unless its view has
// had one with that label before. This app stops those too.

// The buttons that save, and that a change to a case or an impossibility can bring.
pub table SavingButton | label: Str {
  accept               | "Accept"
  mark                 | "Mark as proved"
  unmark               | "Mark as not proved"
  take_up              | "Take it up again"
  withdraw             | "Withdraw"
  save                 | "Save changes"
}

// Draw this in the view that has the decision, so that none of them is ever new there.
pub view KnownButtons() {
  <div hidden>
    for button in SavingButton.all { <button type="button">{button.label}</button> }
  </div>
}
