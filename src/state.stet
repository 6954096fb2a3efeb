// What the server saves. rules.stet has the rules that every change has to follow.
part circles
part lookups
part rules

import graph
import server/members
import server/private_rows { Private }
import server/saved_state
import server/store
import ../share/entries { Argument, Citation, Reason, Scope, Verdict }
import ../share/patterns { Pattern, Slot, max_properties }
import ../share/plan { Heading, Property, marks_only }
import ./distinct { are_distinct }
import ./roles { Role }

pub type UserName = Text
  where not it.is_blank() and it.char_count() <= 100, "Enter a name of up to 100 characters."

// The lead is one of the members.
pub data Team { lead_id: Text, member_ids: List<Text> } where member_ids.has(lead_id)

pub data TeamIndexes { member: store.Index<Text> }

pub TeamIndexes is store.Indexes<Text, Team> {
  fn add_keys(edit self, _plan_id: Text, team: Team) {
    claim every id: Text {
      @member.has(id) == ((old @member).has(id) or team.member_ids.has(id))
    }

    for id in team.member_ids { @member.add(id) }
  }
}

pub data Plan { heading: Heading, properties: List<Property> = [], is_archived: Bool = false }
  where properties.size <= max_properties

// A case that has an `objection` has been set aside by the lead. Its proved mark stays as its owner
// left it, but no longer counts.
pub data Case { owner_id: Text, scope: Scope, is_proved: Bool = false, objection: Reason? = none }

// Such a case counts as proved if its citations are in order.
pub fn Case.is_marked(self) -> Bool { @is_proved and @objection is none }

pub fn Case.with_pattern(self, pattern: Pattern) -> Case {
  Case { ..self, scope: Scope { ..@scope, pattern } }
}

pub data Impossibility { author_id: Text, argument: Argument, verdict: Verdict = :pending }

pub data Event { at: Moment, actor_id: Text, deed: Text }

// The last numbers that a plan has given out. People cite these, so none is used twice.
pub data Numbers { case: Int = 0, impossibility: Int = 0 }

// Unpublished mathematics is private. Such a row's owner is its plan's id, and access.stet only
// opens it for that plan's team.
pub type State {
  // By user id. Show these to others, and not email addresses.
  pub names: store.Table<Text, UserName> = store.Table(),

  // By plan id.
  pub teams: store.Table<Text, Team, store.InMemory, TeamIndexes> = store.Table(),
  pub plans: store.Table<Text, Private<Plan>> = store.Table(),
  numbers: store.Table<Text, Numbers> = store.Table(),

  // By plan id and number.
  pub cases: store.Table<(Text, Int), Private<Case>> = store.Table(),
  pub impossibilities: store.Table<(Text, Int), Private<Impossibility>> = store.Table(),

  // The email address of each person who is asking to join, by plan id and user id.
  pub requests: store.Table<(Text, Text), Private<Text>> = store.Table(),

  // By plan id, and an id that sorts by time.
  pub events: store.Table<(Text, Text), Private<Event>> = store.Table(),
}

pub State is store.Tables

pub const database = saved_state.Database<State>.new()

// Users sign in with an email address that they've shown is theirs. Their session is in a cookie.
pub const store_options: saved_state.Options = saved_state.Options {
  members: members.Options {
    token_transport: :cookie,
    names: :confirmed_emails,
    // So that an admin who leaves can be removed by another. Any admin can then demote or disable
    // the rest, so say that in your README.
    top_role: Role.admin.rank(),
  },
}

// The code, the rules and the claims all use these two, so each has a claim of its own.
pub fn State.is_on_team(self, plan_id: Str, user_id: Str) -> Bool {
  claim result
    == (@teams.row(plan_id) is some(team) and any id in team.member_ids { id == user_id })

  @teams.get(plan_id) is some(team) and team.member_ids.has(user_id)
}

pub fn State.is_lead(self, plan_id: Str, user_id: Str) -> Bool {
  claim result == (@teams.row(plan_id)?.lead_id == user_id)

  @teams.get(plan_id) is some(team) and team.lead_id == user_id
}

pub fn State.put_plan(edit self, plan_id: Str, take row: Plan) {
  @plans.put(plan_id, Private(plan_id, row))
}

pub fn State.next_case_number(edit self, plan_id: Str) -> Int {
  var last = @numbers.get(plan_id) else Numbers {}
  last.case += 1
  @numbers.put(plan_id, last)
  last.case
}

pub fn State.add_case(edit self, plan_id: Str, number: Int, take row: Case) {
  @cases.insert((plan_id, number), Private(plan_id, row))
}

pub fn State.put_case(edit self, plan_id: Str, number: Int, take row: Case) {
  @cases.put((plan_id, number), Private(plan_id, row))
}

pub fn State.next_impossibility_number(edit self, plan_id: Str) -> Int {
  var last = @numbers.get(plan_id) else Numbers {}
  last.impossibility += 1
  @numbers.put(plan_id, last)
  last.impossibility
}

pub fn State.add_impossibility(edit self, plan_id: Str, number: Int, take row: Impossibility) {
  @impossibilities.insert((plan_id, number), Private(plan_id, row))
}

pub fn State.put_impossibility(edit self, plan_id: Str, number: Int, take row: Impossibility) {
  @impossibilities.put((plan_id, number), Private(plan_id, row))
}
