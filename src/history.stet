// Who did what to a plan, and when.
import server/backend { Tx, User }
import server/private_rows { Private }
import ./access
import ./account
import ./state { Event, State }

pub data Happening { key id: Text, at: Moment, actor: Text, deed: Text }

// `older` is the cursor of the next page, if there is one.
pub data HistoryPage { happenings: List<Happening>, older: Text? }

const page_size = 50

// Gives the newest first.
export query page(user: User, db: State, plan_id: Text, cursor: Text?) -> HistoryPage {
  found = access.member(db, user, plan_id).events(db, cursor else "", page_size)
  HistoryPage {
    happenings: found.items.map(((id, event)) => Happening {
      id,
      at: event.at,
      actor: account.name_of(db, event.actor_id),
      deed: event.deed,
    }),
    older: found.next,
  }
}

// `deed` finishes a sentence that begins with the user's name.
pub fn record(edit db: State, edit tx: Tx, plan_id: Str, deed: Str) {
  event = Event { at: tx.now, actor_id: tx.user_id, deed }
  db.events.insert((plan_id, tx.new_id()), Private(plan_id, event))
}
