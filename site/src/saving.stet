// Saving from a screen on which the theorem, the properties or its entry may change.
import calls { CallError, Seen }
import ../../share/board { Board }
import ../../share/entries { Argument, Entry, Scope }
import ../../share/plan { Terms }

// `calls.deciding_on` takes all that comes with a save's reply for the person's own doing. So this
// also stops the next press if the reply brought any other terms, or any other version of `entry`.
pub helper saver(board: Board, entry: Entry?) {
  live decision = calls.deciding_on(board.terms())
  live shown = Basis { terms: board.terms(), content: content_of(board, entry) }
  var is_overtaken = false

  // Unlike `shown`, this is up to date after a wait.
  var latest = @shown

  task follow_plan {
    restart on @shown

    @latest = @shown
  }

  // Makes a call with the terms that were shown. One that rewrites the entry says what it will be.
  pub fn send<R: Owned>(call: fn(Seen<Terms>) -> R fails CallError, becomes: Content? = none) -> R {
    if @is_overtaken {
      @is_overtaken = false
      fail calls.invalid(
        "That wasn't saved, because this has changed since you opened it. Please check it and try again."
      )
    }

    expected = Basis { ..@shown, content: becomes else @shown.content }
    answer = await call(@decision.seen) catch error {
      @is_overtaken = false  // If this was waiting behind a slow save, its refusal is the one stop.
      fail error
    }

    await next_draw()  // so that `latest` has what came with the reply
    @is_overtaken = @latest != expected
    answer
  }
}

// What an entry says.
pub type Content = scope(Scope) | argument(Argument)

data Basis { terms: Terms, content: Content? }

fn content_of(board: Board, entry: Entry?) -> Content? {
  match try entry {
    :case(number) => :scope((try board.case(number)).scope)
    :impossibility(number) => :argument((try board.impossibility(number)).argument)
  }
}
