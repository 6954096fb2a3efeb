// A change that arrives while a screen is open stops the next press there once (NOTES.md, rule 19).
//
// The stopping is done by `calls.deciding_on`, which watches one value for as long as its view
// lasts. It leaves three holes, and this file closes them:
// - It knows nothing from before its view appeared. So `saver` watches the theorem and properties
//   from the top of a screen, and an entry or a property is watched from when it's first shown.
//   They're watched apart, since withdrawing or removing one doesn't depend on the rest.
// - It lets through a button that the change itself has brought. `KnownButtons` sees to that.
// - It takes all that comes with a save's reply for the person's own doing. `saver` checks that.
import calls { CallError, Seen }
import ../../share/board { Board }
import ../../share/entries { Argument, Entry, Scope }
import ../../share/plan { Property, Terms }
import ./entry_views { Missing }

// ## An entry's screen

// `found` is the case or the impossibility, unless it has been withdrawn. `watched` gives the part
// of it whose change stops a press.
pub view EntryScreen<T: Copy + Owned + Equal>(
  board: Board,
  entry: Entry,
  found: T?,
  watched: fn(T) -> T,
  content: view(open_entry<T>),
) {
  live saving = saver(board, entry)

  <title>"{entry.title()} · {board.heading.title}"</title>
  if found is some(shown) {
    <FoundEntry
      board={board}
      saving={@saving}
      shown={shown}
      watched={watched(shown)}
      content={content}
    />
  } else {
    <Missing name={entry.title()} plan_id={board.id}/>
    <KnownButtons/>  // The entry may yet come, together with new properties.
  }
}

view FoundEntry<T: Copy + Owned + Equal>(
  board: Board,
  saving: saver,
  shown: T,
  watched: T,
  content: view(open_entry<T>),
) {
  live open = open_entry(board, saving, shown, watched)

  content(@open)
  <KnownButtons/>
}

// All that a view needs to show an entry, and to save from its screen.
pub helper open_entry<T: Copy + Owned + Equal>(plan: Board, saving: saver, shown: T, watched: T) {
  pub live board = plan
  pub live entry = shown
  live decision = calls.deciding_on(watched)

  // A change only stops the call if it passes on the Seen of what has changed.
  pub fn send<R: Owned>(
    call: fn(Seen<Terms>, Seen<T>) -> R fails CallError,
    becomes: Content? = none,
  ) -> R {
    await saving.send(terms => await call(terms, @decision.seen), becomes)
  }
}

// ## A property on Setup

// Draw this from when the screen opens, even if it has to be hidden, or a change from before its
// user became the lead would be missed.
pub view WatchedProperty(property: Property, content: view(Seen<Property>)) {
  live decision = calls.deciding_on(property)

  content(@decision.seen)
  <KnownButtons/>
}

// ## The buttons that a change can bring

pub table SavingButton | label: Str {
  accept               | "Accept"
  mark                 | "Mark as proved"
  unmark               | "Mark as not proved"
  take_up              | "Take it up again"
  withdraw             | "Withdraw"
  save                 | "Save changes"
  remove               | "Remove"
}

// A button isn't taken for new if the view has had one with its label, even a hidden one.
view KnownButtons() {
  <div hidden>
    for button in SavingButton.all { <button type="button">{button.label}</button> }
  </div>
}

// ## Any screen that saves under the theorem and the properties

// Also stops the next press if a reply brought any other terms, or any other version of `entry`.
pub helper saver(board: Board, entry: Entry?) {
  live decision = calls.deciding_on(board.terms())
  live shown = Basis { terms: board.terms(), content: content_of(board, entry) }
  var is_overtaken = false

  // Unlike `shown`, this is up to date after a wait.
  var latest = @shown

  task follow_plan {
    restart on @shown

    @latest = @shown
  }

  // Makes a call with the terms that were shown. One that rewrites the entry says what it will be.
  pub fn send<R: Owned>(call: fn(Seen<Terms>) -> R fails CallError, becomes: Content? = none) -> R {
    if @is_overtaken {
      @is_overtaken = false
      fail calls.invalid(
        "That wasn't saved, because this has changed since you opened it. Please check it and try again."
      )
    }

    expected = Basis { ..@shown, content: becomes else @shown.content }
    answer = await call(@decision.seen) catch error {
      @is_overtaken = false  // If this was waiting behind a slow save, its refusal is the one stop.
      fail error
    }

    await next_draw()  // so that `latest` has what came with the reply
    @is_overtaken = @latest != expected
    answer
  }
}

// What an entry says.
pub type Content = scope(Scope) | argument(Argument)

data Basis { terms: Terms, content: Content? }

fn content_of(board: Board, entry: Entry?) -> Content? {
  match try entry {
    :case(number) => :scope((try board.case(number)).scope)
    :impossibility(number) => :argument((try board.impossibility(number)).argument)
  }
}
