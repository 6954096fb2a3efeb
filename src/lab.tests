// The people and the plan that the scenes share.
import calls { Edit, ExportCall, Seen }
import test_tabs { BrowserTab }
import server/scenarios { TestClient }
import ../share/board { Board, Case, Impossibility }
import ../share/entries { Argument, Citation, Entry, Scope }
import ../share/narrowing
import ../share/patterns { Slot, spelled }
import ../share/plan { Heading, Meaning }
import ./account { joined, signed_in }
import ./boards
import ./cases
import ./history
import ./impossibilities
import ./people
import ./plans
import ./properties
import ./teams

// Someone who is signed in, and the plan that a scene is about.
pub data Colleague { client: TestClient, plan_id: Text }

// Someone new starts a plan that has these properties.
pub fn lead_of(names: [Str] = ["abelian", "simple", "odd"], called: Str = "Lea") -> Colleague {
  client = joined(called)
  plan_id =
    client.send(Server.plans.start(Heading { title: "Odd order", theorem: "G is solvable." }))
  lea = Colleague { client, plan_id }
  for name in names { lea.add_property(name) }
  lea
}

// Someone new who has been sent the plan's link.
pub fn Colleague.outsider(self, name: Str) -> Colleague {
  Colleague { client: joined(name), plan_id: @plan_id }
}

// Someone new asks to join, and this lead lets them in.
pub fn Colleague.let_in(self, name: Str) -> Colleague {
  newcomer = @outsider(name)
  @admit(newcomer)
  newcomer
}

pub fn Colleague.admit(self, newcomer: Colleague) {
  newcomer.client.send(Server.teams.ask_to_join(@plan_id))
  asking = @client.send(Server.teams.applicants(@plan_id))
  @client.send(Server.teams.let_in(@plan_id, asking[0].id))
}

pub fn Colleague.leave(self) { @client.send(Server.teams.remove(@plan_id, @id())) }

pub fn Colleague.hand_lead_to(self, other: Colleague) {
  @client.send(Server.teams.hand_on_lead(@plan_id, other.id()))
}

// An admin disables someone's account, or enables it again.
pub fn set_disabled(person_id: Str, is_disabled: Bool) {
  signed_in("admin").send(Server.people.set_disabled(person_id, is_disabled))
}

// Opens one of the plan's screens, such as "/team".
pub fn Colleague.open(self, screen: Str = "") -> BrowserTab {
  @client.open_tab("/plans/{@plan_id}{screen}")
}

pub fn Colleague.id(self) -> Text { @board().me.id }

pub fn Colleague.board(self) -> Board { @client.send(Server.boards.one(@plan_id)) }

// The history's newest page, oldest first.
pub fn Colleague.deeds(self) -> List<Text> {
  found = @client.send(Server.history.page(@plan_id, none))
  found.happenings.reversed().map(it => "{it.actor} {it.deed}")
}

pub fn Colleague.set_heading(self, title: Str, theorem: Str) {
  change = Edit.of(@board().heading, Heading { title, theorem })
  _ = @client.send(Server.plans.reword(@plan_id, change))
}

pub fn Colleague.add_property(self, name: Str) {
  @client.send(Server.properties.add(@plan_id, Meaning { name, definition: "" }))
}

pub fn Colleague.rename_property(self, at: Size, name: Str, definition: Str = "") {
  seen = copy @board().properties[at]
  change = Edit.of(seen.meaning, Meaning { name, definition })
  _ = @client.send(Server.properties.reword(@plan_id, seen.slot, change))
}

pub fn Colleague.remove_property(self, at: Size) {
  @client.send(Server.properties.remove(@plan_id, Seen.of(@board().properties[at])))
}

// ## Cases

pub fn Colleague.case(self, number: Int) -> Case {
  copy (@board().case(number) else panic("no such case"))
}

// A name that ends in "ing" gives the call that their page would make if it were drawn now.
pub fn Colleague.claiming(
  self,
  letters: Str,
  note: Str = "",
  cited: [Entry] = [],
) -> ExportCall<Int> {
  shown = @board()
  scope = Scope { pattern: spelled(letters), note, citations: cited.map(it => cited_on(shown, it)) }
  Server.cases.add(@plan_id, Seen.of(shown.terms()), scope)
}

pub fn Colleague.editing(self, number: Int, scope: Scope) -> ExportCall<Scope> {
  (shown, change) = (@board(), Edit.of(@case(number).scope, scope))
  warned_of = narrowing.uncovered_by(shown, number, scope.pattern)
  Server.cases.revise(@plan_id, number, Seen.of(shown.terms()), warned_of, change)
}

pub fn Colleague.revising(self, number: Int, letters: Str) -> ExportCall<Scope> {
  @editing(number, Scope { ..@case(number).scope, pattern: spelled(letters) })
}

pub fn Colleague.splitting(self, number: Int, slot: Slot) -> ExportCall<Int> {
  Server.cases.split(@plan_id, Seen.of(@board().terms()), Seen.of(@case(number).as_marked()), slot)
}

pub fn Colleague.proving(self, number: Int, is_proved: Bool = true) -> ExportCall<()> {
  Server.cases.set_proved(
    @plan_id,
    Seen.of(@board().terms()),
    Seen.of(@case(number).as_marked()),
    is_proved,
  )
}

pub fn Colleague.withdrawing(self, number: Int) -> ExportCall<()> {
  Server.cases.withdraw(
    @plan_id,
    Seen.of(@case(number).as_marked()),
    narrowing.uncovered_by(@board(), number, none),
  )
}

pub fn Colleague.setting_aside(self, number: Int) -> ExportCall<()> {
  (shown, seen) = (@board(), Seen.of(@case(number).as_marked()))
  warned_of = narrowing.uncovered_by(shown, number, none)
  Server.cases.set_aside(@plan_id, Seen.of(shown.terms()), seen, warned_of, "Lemma 3 is false.")
}

pub fn Colleague.taking_up(self, number: Int) -> ExportCall<()> {
  Server.cases.take_up(@plan_id, Seen.of(@board().terms()), Seen.of(@case(number).as_marked()))
}

pub fn Colleague.add_case(self, letters: Str, note: Str = "", cited: [Entry] = []) {
  _ = @client.send(@claiming(letters, note, cited))
}

pub fn Colleague.revise_case(self, number: Int, letters: Str) {
  _ = @client.send(@revising(number, letters))
}

pub fn Colleague.split_case(self, number: Int, slot: Slot) {
  _ = @client.send(@splitting(number, slot))
}

pub fn Colleague.prove_case(self, number: Int) { @client.send(@proving(number)) }
pub fn Colleague.withdraw_case(self, number: Int) { @client.send(@withdrawing(number)) }
pub fn Colleague.set_aside(self, number: Int) { @client.send(@setting_aside(number)) }
pub fn Colleague.take_up(self, number: Int) { @client.send(@taking_up(number)) }

// ## Impossibilities

pub fn Colleague.impossibility(self, number: Int) -> Impossibility {
  copy (@board().impossibility(number) else panic("no such entry"))
}

pub fn Colleague.arguing(self, letters: Str, reason: Str = "By Sylow.") -> ExportCall<Int> {
  argument = Argument { pattern: spelled(letters), reason }
  Server.impossibilities.add(@plan_id, Seen.of(@board().terms()), argument)
}

pub fn Colleague.add_impossibility(self, letters: Str, reason: Str = "By Sylow.") {
  _ = @client.send(@arguing(letters, reason))
}

pub fn Colleague.rearguing(
  self,
  number: Int,
  letters: Str,
  reason: Str = "By Sylow.",
) -> ExportCall<Argument> {
  change = Edit.of(@impossibility(number).argument, Argument { pattern: spelled(letters), reason })
  Server.impossibilities.revise(@plan_id, number, Seen.of(@board().terms()), change)
}

pub fn Colleague.revise_impossibility(self, number: Int, letters: Str, reason: Str = "By Sylow.") {
  _ = @client.send(@rearguing(number, letters, reason))
}

pub fn Colleague.withdraw_impossibility(self, number: Int) {
  @client.send(Server.impossibilities.withdraw(@plan_id, Seen.of(@impossibility(number))))
}

pub fn Colleague.accepting(self, number: Int) -> ExportCall<()> {
  Server.impossibilities.accept(
    @plan_id,
    Seen.of(@board().terms()),
    Seen.of(@impossibility(number)),
  )
}

pub fn Colleague.accept(self, number: Int) { @client.send(@accepting(number)) }

pub fn Colleague.rejecting(self, number: Int, objection: Str = "Consider A5.") -> ExportCall<()> {
  (terms, seen) = (Seen.of(@board().terms()), Seen.of(@impossibility(number)))
  Server.impossibilities.reject(@plan_id, terms, seen, objection)
}

pub fn Colleague.reject(self, number: Int, objection: Str = "Consider A5.") {
  @client.send(@rejecting(number, objection))
}

// ## Citations

// An entry that isn't there is cited as if it had no marks.
fn cited_on(shown: Board, entry: Entry) -> Citation {
  Citation { entry, pattern: shown.marks_of(entry) else spelled("") }
}

pub fn Colleague.citation_of(self, entry: Entry) -> Citation { cited_on(@board(), entry) }

// This renews the citation if the case already has one of that entry.
pub fn Colleague.citing(self, number: Int, entry: Entry) -> ExportCall<Scope> {
  seen = @case(number).scope
  citations = seen.citations.filter(it => it.entry != entry) + [@citation_of(entry)]
  @editing(number, Scope { ..seen, citations })
}

pub fn Colleague.dropping(self, number: Int, entry: Entry) -> ExportCall<Scope> {
  seen = @case(number).scope
  @editing(number, Scope { ..seen, citations: seen.citations.filter(it => it.entry != entry) })
}

pub fn Colleague.cite(self, number: Int, entry: Entry) { _ = @client.send(@citing(number, entry)) }

pub fn Colleague.drop(self, number: Int, entry: Entry) {
  _ = @client.send(@dropping(number, entry))
}

// Sends a call that has to be refused, and checks that the plan and its history are as they were.
pub fn expect_refusal<T: Copy + Owned>(
  lea: Colleague,
  sender: Colleague,
  call: ExportCall<T>,
  why: Str,
) {
  (shown, told) = (lea.board(), lea.deeds())
  expect sender.client.send(call) fails e and e.message.contains(why)
  expect lea.board() == shown and lea.deeds() == told
}

// ## A plan that's under way

pub data Lab { lea: Colleague, ann: Colleague, bo: Colleague }

// Lea leads, Ann and Bo are on the team, and nothing has been claimed.
pub fn lab_of_three(names: [Str] = ["abelian", "simple", "odd"]) -> Lab {
  lea = lead_of(names)
  Lab { lea, ann: lea.let_in("Ann"), bo: lea.let_in("Bo") }
}

// The page's tests work their answers out from this grid:
//
//                     abelian                  not abelian
//              simple        not simple    simple        not simple
//   odd        Ann and Bo    Ann           accepted      rejected
//   not odd    Ann and Bo    Ann           Bo, proved    pending
pub fn under_way() -> Lab {
  Lab { lea, ann, bo } = lab_of_three()
  ann.add_case("T--", "By the structure theorem.")
  bo.add_case("-T-")
  bo.prove_case(2)
  ann.add_impossibility("FTT", "By Feit and Thompson.")
  lea.accept(1)
  bo.add_impossibility("FFF")
  bo.add_impossibility("FFT")
  lea.reject(3, "There's one of order 21.")
  Lab { lea, ann, bo }
}

// The slots of the properties that a plan has by default.
pub const abelian: Slot = 0
pub const simple: Slot = 1
pub const odd: Slot = 2

// Ann's Case 1 (abelian) is in progress, and Lea's Case 2 (not abelian) is proved.
pub fn half_proved() -> Lab {
  Lab { lea, ann, bo } = lab_of_three()
  ann.add_case("T--", "By induction.")
  lea.add_case("F--")
  lea.prove_case(2)
  Lab { lea, ann, bo }
}

// Bo's Case 1 (abelian) and Ann's Case 2 (not abelian) are both proved, and Bo has left the team.
pub fn left_behind() -> Lab {
  Lab { lea, ann, bo } = lab_of_three(["abelian", "simple"])
  bo.add_case("T-", "By Lemma 3.")
  bo.prove_case(1)
  ann.add_case("F-")
  ann.prove_case(2)
  bo.leave()
  Lab { lea, ann, bo }
}

// Ann's Case 1 (abelian) and Bo's Case 2 (simple) are in progress, and overlap. Lea's Case 3 (not
// abelian, not simple) is proved.
pub fn overlapping() -> Lab {
  Lab { lea, ann, bo } = lab_of_three(["abelian", "simple"])
  ann.add_case("T-")
  bo.add_case("-T")
  lea.add_case("FF")
  lea.prove_case(3)
  Lab { lea, ann, bo }
}

// The same, once Case 2 cites Case 1 and both are proved.
pub fn leaning() -> Lab {
  people = overlapping()
  people.bo.cite(2, :case(1))
  people.bo.prove_case(2)
  people.ann.prove_case(1)
  people
}
