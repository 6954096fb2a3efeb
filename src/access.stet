// Who may see and do what. Queries and mutations get their rows from these functions, and don't
// test the user themselves.
import calls
import server/backend { User }
import server/private_rows { Private, Reader }
import server/store
import ../share/entries { Entry }
import ../share/patterns { Pattern }
import ./state { Case, Event, Impossibility, Plan, State, Team }

// Someone who is on a plan's team. Only this module can make one, and nothing else opens the plan's
// rows.
pub check Member { pub readonly id: Text, pub readonly plan_id: Text, reader: Reader }

// The refusal is the same whether or not there's such a plan.
pub fn member(db: State, user: User, plan_id: Str) -> Member {
  claim succeeds == (db.teams.row(plan_id) is some(team) and team.member_ids.has(user.id))
  claim if succeeds {
    result.id == user.id and result.plan_id == plan_id and result.reader.owner == plan_id
  }

  if not db.is_on_team(plan_id, user.id) {
    fail calls.not_found("You aren't on this plan's team.").with_code("not_on_team")
  }

  Member { id: user.id, plan_id, reader: private_rows.read_as(plan_id) }
}

pub fn lead(db: State, user: User, plan_id: Str) -> Member {
  found = member(db, user, plan_id)
  if not found.is_lead(db) { fail calls.forbidden("Only the plan's lead can do that.") }
  found
}

pub fn Member.is_lead(self, db: State) -> Bool { db.is_lead(@plan_id, @id) }

// The plans whose teams the user is on, newest first.
pub fn plan_ids(db: State, user: User) -> List<Text> {
  claim every plan_id: Text { result.has(plan_id) == db.is_on_team(plan_id, user.id) }

  db.teams.all_with_key(it => it.member, user.id).reversed().keys()
}

fn Member.open<T: Copy + Owned>(self, row: Private<T>) -> T {
  row.read(@reader) else panic("a row belongs to the plan that it's saved under")
}

pub fn Member.plan(self, db: State) -> Plan {
  @open(db.plans.get(@plan_id) else panic("a team is saved with its plan"))
}

pub fn Member.team(self, db: State) -> Team {
  db.teams.get(@plan_id) else panic("a team is never removed")
}

pub fn Member.team_to_remove_from(self, db: State, person_id: Str) -> Team {
  if person_id != @id and not @is_lead(db) {
    fail calls.forbidden("Only the plan's lead can remove someone else.")
  }

  @team(db)
}

// The id and the email address of everyone who is asking to join. Only the lead sees any.
pub fn Member.requests(self, db: State) -> List<(Text, Text)> {
  if not @is_lead(db) { return [] }
  db.requests.all().under(@plan_id).map(row => (row.key().1, @open(row.value())))
}

// Each comes with its number.
pub fn Member.cases(self, db: State) -> List<(Int, Case)> {
  db.cases.all().under(@plan_id).to_list().map(((key, row)) => (key.1, @open(row)))
}

pub fn Member.case(self, db: State, number: Int) -> Case {
  row = db.cases.get((@plan_id, number)) else fail calls.not_found("That case has been withdrawn.")
  @open(row)
}

pub fn Member.owns(self, case: Case) -> Bool { case.owner_id == @id }

pub fn Member.own_case(self, db: State, number: Int) -> Case {
  case = @case(db, number)
  if not @owns(case) { fail calls.forbidden("Only its owner can alter a case.") }
  case
}

// Each comes with its number.
pub fn Member.impossibilities(self, db: State) -> List<(Int, Impossibility)> {
  db.impossibilities.all().under(@plan_id).to_list().map(((key, row)) => (key.1, @open(row)))
}

pub fn Member.impossibility(self, db: State, number: Int) -> Impossibility {
  row = db.impossibilities.get((@plan_id, number))
    else fail calls.not_found("That impossibility has been withdrawn.")
  @open(row)
}

pub fn Member.wrote(self, entry: Impossibility) -> Bool { entry.author_id == @id }

pub fn Member.own_impossibility(self, db: State, number: Int) -> Impossibility {
  entry = @impossibility(db, number)
  if not @wrote(entry) {
    fail calls.forbidden("Only its author can alter an impossibility.")
  }

  entry
}

// The marks that an entry has now, or none if the plan has no such entry.
pub fn Member.marks_of(self, db: State, entry: Entry) -> Pattern? {
  match entry {
    :case(number) => @open(try db.cases.get((@plan_id, number))).scope.pattern
    :impossibility(number) => @open(try db.impossibilities.get((@plan_id, number))).argument.pattern
  }
}

// The newest come first, each with its id.
pub fn Member.events(self, db: State, cursor: Str, count: Size) -> store.Page<(Text, Event)> {
  db.events.all().under(@plan_id).reversed().page(cursor, count, (key, row) => (key.1, @open(row)))
}
