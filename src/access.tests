import calls { Edit, Seen }
import server/access_test { Customer }
import server/request_search
import server/scenarios { Call, TestClient, anonymous }
import server/two_worlds
import ./account { joined, signed_in }
import ./impossibilities
import ./lab { Colleague, lead_of }
import ./main { play }
import ./people { invited }
import ./plans
import ./properties
import ./teams

// This fails if a user can see or change what's another's, or use what's only for staff. It finds
// each export by itself. If the app is meant to share something, list that here.
test "each route keeps users apart" with scenarios {
  set_time_limit(5m)
  access_test.run(play, set_up_users, [
    :shared("/_calls/account/join"),
    :shared("/_calls/reset/*"),

    // A plan's link is meant to show who leads it, and to let anyone ask to join.
    :shared("/_calls/teams/door"),
    :shared("/_calls/teams/ask_to_join"),
  ])
}

// The test above lets a `:shared` route send anything. This one plays a scene twice, changing only
// a secret, and fails if any route then sends an outsider something different.
test "only staff can tell what a member's email address is" with scenarios {
  set_time_limit(5m)
  two_worlds.run(play, worlds => {
    (admin, (bo, _)) = (signed_in("admin"), invited("bo"))
    _ = worlds.secretly_either(
      owner: admin,
      outsiders: [bo, anonymous()],
      () => admin.post_call(Server.people.invite("Ann", "ann@example.com", :member)),
      () => admin.post_call(Server.people.invite("Ann", "amy@example.com", :member)),
    )
  })
}

test "nobody outside the team can tell how a proof is going, not even an admin" with scenarios {
  set_time_limit(5m)
  two_worlds.run(play, worlds => {
    lea = lead_of()
    asking = lea.outsider("Mal").client
    asking.send(Server.teams.ask_to_join(lea.plan_id))
    _ = worlds.secretly(
      owner: lea.client,
      outsiders: [asking, signed_in("admin"), anonymous()],
      () => {
        lea.add_case("T--", "An unpublished idea")
        lea.prove_case(1)
        lea.add_impossibility("F--")
        lea.client.post_call(lea.accepting(1))
      },
    )
  })
}

// The lead changes all that she can in one world, and nothing in the other. So the calls from a
// former member's old screen are right guesses in just one of them, and no refusal may show which.
test "no outsider can tell what has changed in a plan, not even its last lead" with scenarios {
  set_time_limit(5m)
  two_worlds.run(play, worlds => {
    former = lead_of(called: "Flo")
    (lea, ann) = (former.let_in("Lea"), former.let_in("Ann"))
    (asking, newcomer, plan_id) =
      (lea.outsider("Mal").client, lea.outsider("Cy").client, lea.plan_id)
    asking.send(Server.teams.ask_to_join(plan_id))
    former.add_case("T--")
    former.add_impossibility("F--")
    former.client.send(Server.teams.hand_on_lead(plan_id, lea.id()))
    outsiders = [copy former.client, asking, signed_in("admin"), anonymous()]
    guesses = outsiders.flat_map(client => every_write(client, former, ann.id()))
    lea.client.send(Server.teams.remove(plan_id, former.id()))

    _ = worlds.secretly(owner: lea.client, outsiders: outsiders, () => {
      lea.set_heading("A secret title", "G is secretly cyclic.")
      lea.rename_property(1, "sporadic", definition: "A secret definition")
      lea.remove_property(2)
      for name in ["perfect", "nilpotent"] { lea.add_property(name) }
      lea.add_case("T--", "An unpublished idea")
      lea.prove_case(2)
      lea.add_impossibility("F--")
      lea.accept(2)
      lea.reject(1, "A secret objection")
      newcomer.send(Server.teams.ask_to_join(plan_id))
      lea.client.send(Server.teams.remove(plan_id, ann.id()))
      lea.client.post_call(Server.plans.set_archived(plan_id, true))
    })

    for guess in guesses { _ = guess.send() }
  })
}

// Each write to a plan that the member's screen could make now, for `sender` to send later.
fn every_write(sender: TestClient, member: Colleague, person_id: Str) -> List<Call> {
  (plan_id, shown) = (member.plan_id, member.board())
  (reworded, removed) = (shown.properties[1], shown.properties[2])
  [
    sender.new_call(Server.plans.reword(plan_id, Edit.of(shown.heading, shown.heading))),
    sender.new_call(Server.plans.set_archived(plan_id, true)),
    sender.new_call(Server.properties.add(plan_id, removed.meaning)),
    sender.new_call(
      Server.properties.reword(plan_id, reworded.slot, Edit.of(reworded.meaning, removed.meaning))
    ),
    sender.new_call(Server.properties.remove(plan_id, Seen.of(removed))),
    sender.new_call(Server.properties.move(plan_id, 3, none)),
    sender.new_call(member.claiming("TTT")),
    sender.new_call(member.revising(1, "TT-")),
    sender.new_call(member.citing(1, :impossibility(1))),
    sender.new_call(member.splitting(1, removed.slot)),
    sender.new_call(member.proving(1)),
    sender.new_call(member.withdrawing(1)),
    sender.new_call(member.setting_aside(1)),
    sender.new_call(member.taking_up(1)),
    sender.new_call(member.arguing("FFF")),
    sender.new_call(member.rearguing(1, "FF-")),
    sender.new_call(member.accepting(1)),
    sender.new_call(member.rejecting(1)),
    sender.new_call(Server.impossibilities.withdraw(plan_id, Seen.of(member.impossibility(1)))),
    sender.new_call(Server.teams.let_in(plan_id, person_id)),
    sender.new_call(Server.teams.turn_away(plan_id, person_id)),
    sender.new_call(Server.teams.remove(plan_id, person_id)),
    sender.new_call(Server.teams.hand_on_lead(plan_id, person_id)),
  ]
}

test "only the present lead can tell the email address of someone who asks to join" with scenarios {
  set_time_limit(5m)
  two_worlds.run(play, worlds => {
    last_lead = lead_of([], called: "Flo")
    (lea, former) = (last_lead.let_in("Lea"), last_lead.let_in("Ann"))
    last_lead.client.send(Server.teams.hand_on_lead(lea.plan_id, lea.id()))
    former.client.send(Server.teams.remove(lea.plan_id, former.id()))
    (mal, cy, dorothea) = (joined("Mal"), joined("Cy"), joined("Dorothea"))
    asking = Server.teams.ask_to_join(lea.plan_id)
    mal.send(asking)
    _ = worlds.secretly_either(
      owner: lea.client,
      outsiders: [last_lead.client, former.client, mal, signed_in("admin"), anonymous()],
      () => cy.post_call(asking),
      () => dorothea.post_call(asking),
    )
  })
}

// List what a lower role may use after `except`, so that a route that's added later is refused too.
const only_for_admins = """
  /_calls/people/* except /_calls/people/list /_calls/people/invite /_calls/people/withdraw
  /_calls/people/set_disabled
  """

// This is called for each of two users, on one server. If the test can't make an export work, it
// prints a line to add here, and a release waits for that.
fn set_up_users(name: Str) -> Customer {
  lead = lead_of(["{name}-a", "{name}-b", "{name}-c", "{name}-d"], called: name)
  (researcher, removed) = (lead.let_in("peer-{name}"), lead.let_in("gone-{name}"))
  (signed_out, admin) = (joined("old-{name}"), signed_in("admin"))
  expect signed_out.post("/_calls/sign_out", "").status() == 204
  ((clerk, _), (leaver, leaver_id)) =
    (invited("clerk-{name}", :staff), invited("left-{name}", :staff))
  use_every_route(lead, researcher, name)
  Customer {
    people: [lead.client, researcher.client],
    staff: [copy admin, copy clerk],  // They may see every user's data.
    staff_only: ["/_calls/people/*"],
    refused: [(signed_out, "/_calls/account/my_name"), (clerk, only_for_admins)],
    leavers: [
      (leaver, admin.new_call(Server.people.set_disabled(leaver_id, true))),
      (removed.client, lead.client.new_call(Server.teams.remove(lead.plan_id, removed.id()))),
    ],
  }
}

// The test copies these requests, which it couldn't make up by itself.
fn use_every_route(lead: Colleague, researcher: Colleague, name: Str) {
  plan_id = lead.plan_id
  lead.client.send(Server.properties.move(plan_id, 1, 2))
  lead.rename_property(2, "reworded")
  lead.remove_property(3)

  for letters in ["TT", "TF", "FT"] { researcher.add_case(letters, "{name}'s note") }
  researcher.revise_case(1, "T")
  researcher.prove_case(2)
  researcher.withdraw_case(3)

  researcher.prove_case(1)
  researcher.leave()
  lead.set_aside(1)
  lead.admit(researcher)
  researcher.take_up(1)

  for _ in 1..=4 { researcher.add_impossibility("FF", "{name}'s reason") }
  researcher.revise_impossibility(1, "F", "{name}'s better reason")
  lead.accept(2)
  lead.reject(3, "{name}'s objection")
  researcher.withdraw_impossibility(4)

  researcher.add_case("-F", "{name}'s corollary", cited: [:case(1), :impossibility(2)])
  researcher.cite(2, :case(4))
  researcher.split_case(4, 0)

  lead.outsider("asks-{name}").client.send(Server.teams.ask_to_join(plan_id))
  lead.client.send(Server.teams.hand_on_lead(plan_id, researcher.id()))
  researcher.client.send(Server.teams.hand_on_lead(plan_id, lead.id()))
}

// The rules are proved, so this is mostly a search for panics. Each seed takes a minute or two.
test "no request panics or breaks a rule" with scenarios {
  set_time_limit(20m)
  request_search.run(play, each(1, 2), set_up_users)
}
