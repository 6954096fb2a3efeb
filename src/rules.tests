// These tests break each rule on purpose. The mutations never do, so nothing else would notice if
// one were weakened.

import ../share/entries { Entry }
import ../share/patterns { spelled }
import ../share/plan { Meaning }

// Lea leads the plan "p", and Ann and Bo are on its team. Cy has asked to join. Ann has proved
// Case 1, and Lea has accepted the first of Bo's two impossibilities. Case 2 and Impossibility 3
// have been withdrawn.
fn sample_state() -> State {
  var db = State {}
  put_team(edit db, "lea", ["lea", "ann", "bo"])
  db.put_plan("p", sample_plan)
  db.put_case("p", 1, case_of("ann", "TF", is_proved: true))
  db.put_impossibility("p", 1, entry_of("bo", "F-T", :accepted))
  db.put_impossibility("p", 2, entry_of("bo", "FF", :pending))
  db.numbers.put("p", Numbers { case: 2, impossibility: 3 })
  db.requests.put(("p", "cy"), Private("p", "cy@example.com"))
  db.events.put(("p", "1"), Private("p", Event {
    at: Moment.epoch(),
    actor_id: "lea",
    deed: "started the plan",
  }))

  db
}

const sample_plan = Plan {
  heading: Heading { title: "Odd order", theorem: "G is solvable." },
  properties: [
    property(0, "abelian"), property(1, "simple"), property(2, "odd"), property(3, "perfect"),
  ],
}

fn property(slot: Int, name: Str) -> Property {
  Property { slot, meaning: Meaning { name, definition: "" } }
}

fn case_of(owner_id: Str, letters: Str, is_proved: Bool = false) -> Case {
  Case { owner_id, scope: Scope { pattern: spelled(letters), note: "" }, is_proved }
}

fn entry_of(author_id: Str, letters: Str, verdict: Verdict) -> Impossibility {
  Impossibility {
    author_id,
    argument: Argument { pattern: spelled(letters), reason: "By Sylow." },
    verdict,
  }
}

fn put_team(edit db: State, lead_id: Str, member_ids: List<Text>) {
  db.teams.put("p", Team { lead_id, member_ids })
}

fn add_case(edit db: State, case: Case) {
  number = db.next_case_number("p")
  db.add_case("p", number, case)
}

fn add_entry(edit db: State, entry: Impossibility) {
  number = db.next_impossibility_number("p")
  db.add_impossibility("p", number, entry)
}

fn add_event(edit db: State, plan_id: Str, actor_id: Str, at: Moment = Moment.epoch()) {
  db.events.insert((plan_id, "2"), Private(plan_id, Event { at, actor_id, deed: "did something" }))
}

// Returns whether the rules let `user_id` make this edit to the sample.
fn is_allowed(user_id: Str, role: Int = 0, make_edit: fn(edit State)) -> Bool {
  is_allowed_on(sample_state(), user_id, role, make_edit)
}

fn is_allowed_on(before: State, user_id: Str, role: Int = 0, make_edit: fn(edit State)) -> Bool {
  var after = copy before, tx = saved_state.fake_tx(user_id, Moment.epoch(), role)
  make_edit(edit after)
  saved_state.run_rules(before, after, edit tx)
  tx.broken_rule is none
}

test "only staff can set someone else's name" {
  expect is_allowed("ann", db => db.names.put("ann", "Ann"))
  expect not is_allowed("bo", db => db.names.put("ann", "Ann"))
  expect is_allowed("bo", Role.staff.rank(), db => db.names.put("ann", "Ann"))
}

test "a new team has only the person who starts it" {
  alone = Team { lead_id: "ann", member_ids: ["ann"] }
  expect is_allowed("ann", db => db.teams.put("q", alone))
  expect not is_allowed("bo", db => db.teams.put("q", alone))
  expect not is_allowed("ann", db => db.teams.put("q", Team { ..alone, member_ids: ["ann", "bo"] }))
}

test "only the lead can remove someone else, or hand on the lead" {
  user = each("lea", "ann", "mal")
  expect is_allowed(user, db => put_team(edit db, "lea", ["lea", "ann"])) == (user == "lea")
  expect is_allowed(user, db => put_team(edit db, "ann", ["lea", "ann", "bo"])) == (user == "lea")
}

test "only the lead can let someone in, and only if they've asked" {
  (user, newcomer) = (each("lea", "ann", "cy"), each("cy", "di"))
  expect is_allowed(user, db => put_team(edit db, "lea", ["lea", "ann", "bo", newcomer]))
    == (user == "lea" and newcomer == "cy")
}

test "the lead isn't handed to a disabled account, but a disabled lead's team can still leave" {
  (is_disabled, is_lead_already) = (each(true, false), each(true, false))
  var tx = saved_state.fake_tx("lea", Moment.epoch()), before = sample_state()
  di = members.add_account(edit tx, "di", members.no_password(), database).id
  if is_disabled {
    members.disable(edit tx, di, members.allowed_by_app(), database)
  }

  put_team(edit before, if is_lead_already { di } else { "lea" }, ["lea", di])
  var after = copy before
  put_team(edit after, di, [di])
  saved_state.run_rules(before, after, edit tx)
  expect (tx.broken_rule is none) == (is_lead_already or not is_disabled)
}

test "a researcher can leave" {
  expect is_allowed("bo", db => put_team(edit db, "lea", ["lea", "ann"]))
}

test "people ask to join for themselves, and the lead answers" {
  user = each("lea", "ann", "di")
  expect is_allowed(user, db => db.requests.put(("p", "di"), Private("p", "di@example.com")))
    == (user == "di")
  expect is_allowed(user, db => db.requests.remove(("p", "cy"))) == (user == "lea")
}

test "only the lead can change the plan" {
  user = each("lea", "ann", "mal")
  var renamed = sample_plan
  renamed.heading.title = "Even order"
  expect is_allowed(user, db => db.put_plan("p", renamed)) == (user == "lea")
}

test "neither a plan nor its team is ever removed" {
  expect not is_allowed("lea", db => db.plans.remove("p"))

  // Anyone could then start a team under the same id, and read the plan.
  expect not is_allowed("lea", db => db.teams.remove("p"))
}

test "someone who has left can't touch what they wrote, or add to the history" {
  var without_them = sample_state()
  put_team(edit without_them, "lea", ["lea"])
  expect not is_allowed_on(without_them, "ann", db => db.cases.remove(("p", 1)))
  expect not is_allowed_on(without_them, "bo", db => db.impossibilities.remove(("p", 1)))
  expect not is_allowed_on(without_them, "bo", db => add_event(edit db, "p", "bo"))
}

test "only its owner can alter a case" {
  user = each("ann", "bo", "lea", "")
  expect is_allowed(user, db => db.put_case("p", 1, case_of("ann", "TFT"))) == (user == "ann")
  expect is_allowed(user, db => db.put_case("p", 1, case_of(user, "TF"))) == (user == "ann")
  expect is_allowed(user, db => add_case(edit db, case_of("ann", "F"))) == (user == "ann")
  expect is_allowed(user, Role.admin.rank(), db => db.cases.remove(("p", 1))) == (user == "ann")
}

test "a case can't be given away, or claimed from outside the team" {
  expect not is_allowed("ann", db => db.put_case("p", 1, case_of("bo", "TF")))
  expect not is_allowed("cy", db => add_case(edit db, case_of("cy", "F")))
}

const proved_case = case_of("ann", "TF", is_proved: true)
const set_aside_case = Case { ..proved_case, objection: "No." }

// The sample with this as Ann's Case 1, whether or not she's still on the team.
fn sample_with(case: Case, has_ann: Bool) -> State {
  var db = sample_state()
  db.put_case("p", 1, case)
  if not has_ann { put_team(edit db, "lea", ["lea", "bo"]) }
  db
}

test "only the lead sets a case aside, and only a proved one whose owner is off the team" {
  (user, has_ann, is_proved) = (each("lea", "ann", "bo", ""), each(true, false), each(true, false))
  case = case_of("ann", "TF", is_proved)
  is_saved = is_allowed_on(sample_with(case, has_ann), user, Role.admin.rank(), db => {
    db.put_case("p", 1, Case { ..case, objection: "No." })
  })

  expect is_saved == (user == "lea" and not has_ann and is_proved)
  expect not is_allowed("ann", db => add_case(edit db, Case { ..set_aside_case, is_proved: false }))
}

test "a case isn't set aside in the change that removes its owner, or that lets them in" {
  has_ann = each(true, false)
  var before = sample_with(proved_case, has_ann)
  before.requests.put(("p", "ann"), Private("p", "ann@example.com"))
  expect not is_allowed_on(before, "lea", db => {
    put_team(edit db, "lea", if has_ann { ["lea", "bo"] } else { ["lea", "bo", "ann"] })
    db.put_case("p", 1, set_aside_case)
  })
}

test "setting a case aside alters nothing else of it" {
  altered = each(
    Case { ..set_aside_case, owner_id: "lea" },
    Case { ..set_aside_case, is_proved: false },
    Case { ..set_aside_case, scope: Scope { ..proved_case.scope, pattern: spelled("TFT") } },
    Case { ..set_aside_case, scope: Scope { ..proved_case.scope, note: "Wrong." } },
    Case { ..set_aside_case, scope: case_citing(:impossibility(1), "F-T").scope },
  )
  expect not is_allowed_on(
    sample_with(proved_case, false),
    "lea",
    db => db.put_case("p", 1, altered),
  )
}

test "a case that's set aside can only be taken up unproved or withdrawn, and only by its owner" {
  (user, has_ann) = (each("lea", "ann", "bo"), each(true, false))
  (before, is_owner_back) = (sample_with(set_aside_case, has_ann), user == "ann" and has_ann)
  expect is_allowed_on(before, user, db => db.put_case("p", 1, case_of("ann", "TF")))
    == is_owner_back
  expect is_allowed_on(before, user, db => db.cases.remove(("p", 1))) == is_owner_back
  for altered in [
    proved_case,
    case_of("ann", "TFT"),
    Case { ..set_aside_case, is_proved: false },
    Case { ..set_aside_case, objection: "On second thoughts." },
    Case { ..case_of("ann", "TFT", is_proved: true), objection: "No." },
  ] {
    expect not is_allowed_on(before, user, db => db.put_case("p", 1, altered))
  }
}

test "widening a case clears its proved mark" {
  wider = each("T", "TT", "FFT")
  expect not is_allowed("ann", db => db.put_case("p", 1, case_of("ann", wider, is_proved: true)))
  expect is_allowed("ann", db => db.put_case("p", 1, case_of("ann", wider)))
  expect is_allowed("ann", db => db.put_case("p", 1, case_of("ann", "TFT", is_proved: true)))
  expect not is_allowed("ann", db => add_case(edit db, case_of("ann", "F", is_proved: true)))
}

// Ann's case, citing one entry with these marks.
fn case_citing(entry: Entry, letters: Str, is_proved: Bool = false) -> Case {
  var case = case_of("ann", "TF", is_proved)
  case.scope.citations = [Citation { entry, pattern: spelled(letters) }]
  case
}

test "a new citation has its entry's present marks, and an old one may stay as it is" {
  entry: Entry = each(:case(1), :case(2), :impossibility(1), :impossibility(3))
  letters = each("TF", "F-T", "FFT")
  is_current =
    (entry == :case(1) and letters == "TF") or (entry == :impossibility(1) and letters == "F-T")
  expect is_allowed("ann", db => add_case(edit db, case_citing(entry, letters))) == is_current

  var before = sample_state()
  add_case(edit before, case_citing(entry, letters))
  expect is_allowed_on(before, "ann", db => db.put_case("p", 3, case_citing(entry, letters, true)))
}

test "dropping a citation or renewing a broken one clears the proved mark" {
  (letters, is_proved) = (each("FFT", "F--", "T-T"), each(true, false))
  before = sample_with(case_citing(:impossibility(1), letters, true), has_ann: true)
  renewed = case_citing(:impossibility(1), "F-T", is_proved)
  expect is_allowed_on(before, "ann", db => db.put_case("p", 1, renewed))
    == (not is_proved or letters == "FFT")
  dropped = each(case_of("ann", "TF", is_proved), case_citing(:impossibility(2), "FF", is_proved))
  expect is_allowed_on(before, "ann", db => db.put_case("p", 1, dropped)) != is_proved
}

// Neither could be claimed afresh: one is proved, and the other cites a withdrawn case.
const inheritances: List<Case> = [proved_case, case_citing(:case(2), "FT")]

// Whether Ann may turn her Case 1 from `whole` into `kept`, and add a case in the same change.
fn is_split_allowed(whole: Case, kept: Case, added: Case) -> Bool {
  is_allowed_on(sample_with(whole, has_ann: true), "ann", db => {
    db.put_case("p", 1, kept)
    add_case(edit db, added)
  })
}

test "a new case only inherits a proved mark or an old citation as the other half of a case" {
  whole = inheritances[each(0, 1)]
  (kept, added) = (each("TFT", "TFTT", "TF"), each("TFF", "TFFT", "TFT", "TF", "T-F", "FFF"))
  expect is_split_allowed(
    whole,
    whole.with_pattern(spelled(kept)),
    whole.with_pattern(spelled(added)),
  ) == (kept == "TFT" and added == "TFF")
}

test "a half has no proved mark or old citation that the whole lacked, and sheds no citation" {
  whole = each(case_of("ann", "TF"), case_citing(:impossibility(2), "FF", is_proved: true))
  added = inheritances[each(0, 1)].with_pattern(spelled("TFF"))
  expect not is_split_allowed(whole, whole.with_pattern(spelled("TFT")), added)
}

test "a case isn't split into another plan" {
  var before = sample_state()
  before.teams.put("q", Team { lead_id: "ann", member_ids: ["ann"] })
  before.put_plan("q", sample_plan)
  plan_id = each("p", "q")
  is_saved = is_allowed_on(before, "ann", db => {
    db.put_case("p", 1, case_of("ann", "TFT", is_proved: true))
    number = db.next_case_number(plan_id)
    db.add_case(plan_id, number, case_of("ann", "TFF", is_proved: true))
  })

  expect is_saved == (plan_id == "p")
}

test "no case relies on itself, directly or through others" {
  var before = sample_state()
  for cited in [1, 3] { add_case(edit before, case_citing(:case(cited), "TF")) }
  add_case(edit before, case_of("ann", "TF"))
  cited = each(1, 3, 4, 5)
  expect is_allowed_on(before, "ann", db => db.put_case("p", 1, case_citing(:case(cited), "TF")))
    == (cited == 5)
}

test "a property that only a citation marks isn't removed" {
  before = sample_with(case_citing(:case(2), "---T"), has_ann: true)
  shortened = Plan { ..sample_plan, properties: sample_plan.properties[..3] }
  expect not is_allowed_on(before, "lea", db => db.put_plan("p", shortened))
}

test "only the plan's own properties are marked" {
  expect not is_allowed("ann", db => add_case(edit db, case_of("ann", "----T")))
  expect not is_allowed("bo", db => add_entry(edit db, entry_of("bo", "----T", :pending)))
}

test "only its author can alter an impossibility" {
  (user, number) = (each("ann", "bo", "lea"), each(1, 2))
  expect is_allowed(user, db => add_entry(edit db, entry_of("bo", "F", :pending))) == (user == "bo")
  expect is_allowed(user, db => db.put_impossibility("p", number, entry_of("bo", "F", :pending)))
    == (user == "bo")
  expect is_allowed(user, db => db.put_impossibility("p", 2, entry_of(user, "FF", :pending)))
    == (user == "bo")
  expect is_allowed(user, db => db.impossibilities.remove(("p", 1))) == (user == "bo")
}

test "only the lead gives a verdict" {
  user = each("ann", "bo", "lea")
  expect is_allowed(user, db => db.put_impossibility("p", 2, entry_of("bo", "FF", :accepted)))
    == (user == "lea")
  expect is_allowed(
    user,
    db => db.put_impossibility("p", 1, entry_of("bo", "F-T", :rejected("No."))),
  ) == (user == "lea")
}

test "a new or edited impossibility isn't accepted" {
  accepted = entry_of("bo", "F", :accepted)
  expect not is_allowed("bo", db => add_entry(edit db, accepted))
  expect not is_allowed("bo", db => db.put_impossibility("p", 1, accepted))
}

test "a property that a case or an impossibility marks is neither reworded nor removed" {
  at = each(0..4)
  var reworded = sample_plan, shortened = sample_plan
  reworded.properties[at].meaning.definition = "Something else."
  _ = shortened.properties.remove(at)
  expect is_allowed("lea", db => db.put_plan("p", reworded)) == (at == 3)
  expect is_allowed("lea", db => db.put_plan("p", shortened)) == (at == 3)
}

test "no two properties share a slot or a name, but capitals make another name" {
  (slot, name) = (each(0, 3, 4), each("abelian", "perfect", " odd\u{a0}", "Odd"))
  longer = Plan { ..sample_plan, properties: sample_plan.properties + [property(slot, name)] }
  expect is_allowed("lea", db => db.put_plan("p", longer)) == (slot == 4 and name == "Odd")
}

test "one proved case or accepted impossibility is enough to fix the theorem" {
  is_proved = each(true, false)
  verdict: Verdict = each(:accepted, :pending, :rejected("No."))
  var before = sample_state(), reworded = sample_plan
  before.put_case("p", 1, case_of("ann", "TF", is_proved))
  before.put_impossibility("p", 1, entry_of("bo", "F-T", verdict))
  reworded.heading.theorem = "G is nilpotent."
  has_results = is_proved or verdict is :accepted
  expect is_allowed_on(before, "lea", db => db.put_plan("p", reworded)) != has_results
}

test "a new case takes a number that's never been used, and that's counted" {
  (number, last) = (each(2, 3), each(2, 3))
  is_saved = is_allowed("ann", db => {
    db.numbers.put("p", Numbers { case: last, impossibility: 3 })
    db.add_case("p", number, case_of("ann", "F"))
  })

  expect is_saved == (number == 3 and last == 3)
}

test "a new impossibility takes a number that's never been used, and that's counted" {
  (number, last) = (each(3, 4), each(3, 4))
  is_saved = is_allowed("bo", db => {
    db.numbers.put("p", Numbers { case: 2, impossibility: last })
    db.add_impossibility("p", number, entry_of("bo", "F", :pending))
  })

  expect is_saved == (number == 4 and last == 4)
}

test "a plan's numbering is never wound back" {
  expect not is_allowed("lea", db => db.numbers.put("p", Numbers { case: 1, impossibility: 3 }))
  expect not is_allowed("lea", db => db.numbers.put("p", Numbers { case: 2, impossibility: 2 }))
  expect not is_allowed("lea", db => db.numbers.remove("p"))
}

test "the history is never rewritten" {
  forged = Private("p", Event { at: Moment.epoch(), actor_id: "lea", deed: "proved it all" })
  expect not is_allowed("lea", db => db.events.put(("p", "1"), forged))
  expect not is_allowed("lea", db => db.events.remove(("p", "1")))
}

test "only someone on the team adds to the history, and only in their own name" {
  (user, actor) = (each("lea", "ann", "cy", "mal", ""), each("ann", "cy", "mal", ""))
  expect is_allowed(user, Role.admin.rank(), db => add_event(edit db, "p", actor))
    == (user == "ann" and actor == "ann")
}

test "being on one team doesn't let someone add to another plan's history" {
  plan_id = each("p", "q")
  is_saved = is_allowed("mal", db => {
    db.teams.put("q", Team { lead_id: "mal", member_ids: ["mal"] })
    add_event(edit db, plan_id, "mal")
  })

  expect is_saved == (plan_id == "q")
}

test "someone who leaves can record that as they go" {
  expect is_allowed("bo", db => {
    put_team(edit db, "lea", ["lea", "ann"])
    add_event(edit db, "p", "bo")
  })
}

test "an entry in the history has the time at which it's made" {
  at = Moment.epoch() + Duration.from_ms(each(-1, 1))
  expect not is_allowed("ann", db => add_event(edit db, "p", "ann", at))
}
