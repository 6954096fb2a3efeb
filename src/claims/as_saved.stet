// What it means for a Board to show a plan as it's saved. Only claims use this, and it calls none
// of the code that builds a Board, so that one slip can't change both.
import ../../share/board { Board, Progress }
import ../../share/coverage
import ../../share/patterns { Combination }
import ../../share/status { status_of }
import ./counting { counts_as_proved }
import ../state { Case, State }

pub spec fn is_as_saved(db: State, board: Board) -> Bool {
  shows_plan(db, board)
    and shows_team(db, board)
    and shows_cases(db, board)
    and shows_impossibilities(db, board)
    and shows_conditions(db, board)
}

pub spec fn shows_plan(db: State, board: Board) -> Bool {
  db.saved_plan(board.id) is some(saved)
    and board.heading == saved.heading
    and board.properties == saved.properties
    and board.is_archived == saved.is_archived
}

pub spec fn shows_team(db: State, board: Board) -> Bool {
  db.teams.row(board.id) is some(saved)
    and board.team.map(it => it.id) == saved.member_ids
    and board.lead.id == saved.lead_id
    and board.is_led_by_me == (board.me.id == saved.lead_id)
}

pub spec fn shows_cases(db: State, board: Board) -> Bool {
  none_missing = every number: Int {
    if db.saved_case(board.id, number) is not none {
      any case in board.cases { case.number == number }
    }
  }

  none_twice = every i in 0..board.cases.size {
    every j in 0..i { board.cases[j].number != board.cases[i].number }
  }

  none_missing and none_twice and every case in board.cases {
    db.saved_case(board.id, case.number) is some(saved)
      and case.scope == saved.scope
      and case.owner.id == saved.owner_id
      and case.is_mine == (board.me.id == saved.owner_id)
      and shows_progress(saved, db.is_on_team(board.id, saved.owner_id), case.progress)
  }
}

pub spec fn shows_progress(saved: Case, is_owner_on_team: Bool, progress: Progress) -> Bool {
  match progress {
    :set_aside(reason) => saved.objection == reason
    :proved | :conditional => saved.objection is none and saved.is_proved
    :working => saved.objection is none and not saved.is_proved and is_owner_on_team
    :abandoned => saved.objection is none and not saved.is_proved and not is_owner_on_team
  }
}

pub spec fn shows_conditions(db: State, board: Board) -> Bool {
  counting.is_well_founded(db, board.id) and every case in board.cases {
    (case.progress is :proved) == counts_as_proved(db, board.id, case.number)
  }
}

pub spec fn shows_impossibilities(db: State, board: Board) -> Bool {
  none_missing = every number: Int {
    if db.saved_impossibility(board.id, number) is not none {
      any entry in board.impossibilities { entry.number == number }
    }
  }

  none_twice = every i in 0..board.impossibilities.size {
    every j in 0..i {
      board.impossibilities[j].number != board.impossibilities[i].number
    }
  }

  none_missing and none_twice and every entry in board.impossibilities {
    db.saved_impossibility(board.id, entry.number) is some(saved)
      and entry.argument == saved.argument
      and entry.verdict == saved.verdict
      and entry.author.id == saved.author_id
      and entry.is_mine == (board.me.id == saved.author_id)
  }
}

// ## From the saved rows to the banner

// boards.one and boards.mine claim what this requires, of every Board that they send.
pub proof fn banner_tells_of_saved_rows(db: State, board: Board) {
  require is_as_saved(db, board)
  claim status_of(board).label
    == if every combination: Combination { is_saved_as_settled(db, board.id, combination) } {
      "Complete and proved"
    } else if every combination: Combination { is_saved_as_covered(db, board.id, combination) } {
      "Complete"
    } else {
      "Not complete"
    }

  prove every combination: Combination {
    coverage.is_settled(board, combination) == is_saved_as_settled(db, board.id, combination)
  }

  prove every combination: Combination {
    coverage.is_accounted_for(board, combination) == is_saved_as_covered(db, board.id, combination)
  }
}

pub spec fn is_saved_as_covered(db: State, plan_id: Text, combination: Combination) -> Bool {
  is_saved_as_impossible(db, plan_id, combination) or any number: Int {
    db.saved_case(plan_id, number) is some(case)
      and case.scope.pattern.covers(combination)
      and case.objection is none
      and (case.is_proved or db.is_on_team(plan_id, case.owner_id))
  }
}

spec fn is_saved_as_settled(db: State, plan_id: Text, combination: Combination) -> Bool {
  is_saved_as_impossible(db, plan_id, combination) or any number: Int {
    db.saved_case(plan_id, number) is some(case)
      and case.scope.pattern.covers(combination)
      and case.objection is none
      and case.is_proved
      and counts_as_proved(db, plan_id, number)
  }
}

spec fn is_saved_as_impossible(db: State, plan_id: Text, combination: Combination) -> Bool {
  any number: Int {
    db.saved_impossibility(plan_id, number) is some(entry)
      and entry.argument.pattern.covers(combination)
      and entry.verdict is :accepted
  }
}
