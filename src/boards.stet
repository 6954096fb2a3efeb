// What the page reads. A plan is small, so it's sent whole, and the page works out the rest.
import server/backend { User }
import ../share/board { Board, Case, Impossibility, Person, Progress }
import ../share/reliance
import ./access { Member }
import ./account
import ./claims/as_saved { is_as_saved }
import ./claims/counting
import ./state { State }

export query one(user: User, db: State, plan_id: Text) -> Board {
  claim succeeds == db.is_on_team(plan_id, user.id)
  claim if succeeds {
    result.id == plan_id and result.me.id == user.id and is_as_saved(db, result)
  }

  board_as_counted(db, access.member(db, user, plan_id))
}

export query mine(user: User, db: State) -> List<Board> {
  claim succeeds and every board in result {
    db.is_on_team(board.id, user.id) and board.me.id == user.id and is_as_saved(db, board)
  }

  claim succeeds and every plan_id: Text {
    if db.is_on_team(plan_id, user.id) {
      any board in result { board.id == plan_id }
    }
  }

  access.plan_ids(db, user).map(id => board_as_counted(db, access.member(db, user, id)))
}

// A case is only `:proved` here if it counts as proved.
fn board_as_counted(db: State, member: Member) -> Board {
  claim result.id == member.plan_id and result.me.id == member.id
  claim as_saved.shows_plan(db, result)
  claim as_saved.shows_team(db, result)
  claim as_saved.shows_cases(db, result)
  claim as_saved.shows_impossibilities(db, result)
  claim as_saved.shows_conditions(db, result)

  board = board_as_marked(db, member)
  proof counting.finds_what_counts(db, board, reliance.proved_numbers(board))
  reliance.as_counted(board)
}

// This takes every citation on trust, as `Case.as_marked` does. That's enough to tell what's
// covered and what's fixed, and spares each save the work of following the citations.
pub fn board_as_marked(db: State, member: Member) -> Board {
  claim result.id == member.plan_id and result.me.id == member.id
  claim as_saved.shows_plan(db, result)
  claim as_saved.shows_team(db, result)
  claim as_saved.shows_cases(db, result)
  claim as_saved.shows_impossibilities(db, result)

  (plan, team) = (member.plan(db), member.team(db))
  cases = member.cases(db)
  prove every entry in cases { db.saved_case(member.plan_id, entry.0) == entry.1 }
  prove every i in 0..cases.size {
    every j in 0..i { cases[j].0 != cases[i].0 }
  }

  Board {
    id: member.plan_id,
    heading: plan.heading,
    properties: plan.properties,
    is_archived: plan.is_archived,
    team: team.member_ids.map(id => person(db, id)),
    lead: person(db, team.lead_id),
    me: person(db, member.id),
    is_led_by_me: member.is_lead(db),
    cases: cases.map(((number, saved)) => case_as_marked(db, member, number, saved)),
    impossibilities: member.impossibilities(db)
      .map(((number, saved)) => shown_impossibility(db, member, number, saved)),
  }
}

pub fn case_as_marked(db: State, member: Member, number: Int, saved: state.Case) -> Case {
  Case {
    number,
    owner: person(db, saved.owner_id),
    scope: saved.scope,
    progress: progress_as_marked(saved, db.is_on_team(member.plan_id, saved.owner_id)),
    is_mine: member.owns(saved),
  }
}

fn progress_as_marked(saved: state.Case, is_owner_on_team: Bool) -> Progress {
  claim as_saved.shows_progress(saved, is_owner_on_team, result)

  if saved.objection is some(reason) { return :set_aside(reason) }
  if saved.is_proved { return :proved }
  if is_owner_on_team { :working } else { :abandoned }
}

pub fn shown_impossibility(
  db: State,
  member: Member,
  number: Int,
  saved: state.Impossibility,
) -> Impossibility {
  Impossibility {
    number,
    author: person(db, saved.author_id),
    argument: saved.argument,
    verdict: saved.verdict,
    is_mine: member.wrote(saved),
  }
}

fn person(db: State, id: Str) -> Person { Person { id, name: account.name_of(db, id) } }
