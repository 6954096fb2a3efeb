// The people and the plan that the scenes share.
import calls { Edit, Seen }
import server/scenarios { TestClient }
import ../share/board { Board }
import ../share/plan { Heading, Meaning }
import ./account { joined }
import ./boards
import ./plans
import ./properties
import ./teams

// Someone who is signed in, and the plan that a scene is about.
pub data Colleague { client: TestClient, plan_id: Text }

// Someone new starts a plan that has these properties.
pub fn lead_of(names: [Str] = ["abelian", "simple", "odd"], called: Str = "Lea") -> Colleague {
  client = joined(called)
  plan_id =
    client.send(Server.plans.start(Heading { title: "Odd order", theorem: "G is solvable." }))
  lea = Colleague { client, plan_id }
  for name in names { lea.add_property(name) }
  lea
}

// Someone new who has been sent the plan's link.
pub fn Colleague.outsider(self, name: Str) -> Colleague {
  Colleague { client: joined(name), plan_id: @plan_id }
}

// Someone new asks to join, and this lead lets them in.
pub fn Colleague.let_in(self, name: Str) -> Colleague {
  newcomer = @outsider(name)
  newcomer.client.send(Server.teams.ask_to_join(@plan_id))
  asking = @client.send(Server.teams.applicants(@plan_id))
  @client.send(Server.teams.let_in(@plan_id, asking[0].id))
  newcomer
}

pub fn Colleague.id(self) -> Text { @board().me.id }

pub fn Colleague.board(self) -> Board { @client.send(Server.boards.one(@plan_id)) }

pub fn Colleague.add_property(self, name: Str) {
  @client.send(Server.properties.add(@plan_id, Meaning { name, definition: "" }))
}

pub fn Colleague.rename_property(self, at: Size, name: Str) {
  seen = copy @board().properties[at]
  change = Edit.of(seen.meaning, Meaning { name, definition: "" })
  _ = @client.send(Server.properties.reword(@plan_id, seen.slot, change))
}

pub fn Colleague.remove_property(self, at: Size) {
  @client.send(Server.properties.remove(@plan_id, Seen.of(@board().properties[at])))
}
