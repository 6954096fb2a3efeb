import server/access_test { Customer }
import server/request_search
import server/scenarios { anonymous }
import server/two_worlds
import ./account { joined, signed_in }
import ./lab { Colleague, lead_of }
import ./main { play }
import ./people { invited }
import ./properties
import ./teams

// This fails if a user can see or change what's another's, or use what's only for staff. It finds
// each export by itself. If the app is meant to share something, list that here.
test "each route keeps users apart" with scenarios {
  set_time_limit(5m)
  access_test.run(play, set_up_users, [
    :shared("/_calls/account/join"),
    :shared("/_calls/reset/*"),

    // A plan's link is meant to show who leads it, and to let anyone ask to join.
    :shared("/_calls/teams/door"),
    :shared("/_calls/teams/ask_to_join"),
  ])
}

// The test above lets a `:shared` route send anything. This one plays a scene twice, changing only
// a secret, and fails if any route then sends an outsider something different.
test "only staff can tell what a member's email address is" with scenarios {
  set_time_limit(5m)
  two_worlds.run(play, worlds => {
    (admin, (bo, _)) = (signed_in("admin"), invited("bo"))
    _ = worlds.secretly_either(
      owner: admin,
      outsiders: [bo, anonymous()],
      () => admin.post_call(Server.people.invite("Ann", "ann@example.com", :member)),
      () => admin.post_call(Server.people.invite("Ann", "amy@example.com", :member)),
    )
  })
}

test "nobody outside the team can tell how a proof is going, not even an admin" with scenarios {
  set_time_limit(5m)
  two_worlds.run(play, worlds => {
    lea = lead_of()
    asking = lea.outsider("Mal").client
    asking.send(Server.teams.ask_to_join(lea.plan_id))
    _ = worlds.secretly(
      owner: lea.client,
      outsiders: [asking, signed_in("admin"), anonymous()],
      () => {
        lea.add_case("T--", "An unpublished idea")
        lea.prove_case(1)
        lea.add_impossibility("F--")
        lea.client.post_call(lea.accepting(1))
      },
    )
  })
}

// List what a lower role may use after `except`, so that a route that's added later is refused too.
const only_for_admins = """
  /_calls/people/* except /_calls/people/list /_calls/people/invite /_calls/people/withdraw
  /_calls/people/set_disabled
  """

// This is called for each of two users, on one server. If the test can't make an export work, it
// prints a line to add here, and a release waits for that.
fn set_up_users(name: Str) -> Customer {
  lead = lead_of(["{name}-a", "{name}-b", "{name}-c", "{name}-d"], called: name)
  (researcher, removed) = (lead.let_in("peer-{name}"), lead.let_in("gone-{name}"))
  (signed_out, admin) = (joined("old-{name}"), signed_in("admin"))
  expect signed_out.post("/_calls/sign_out", "").status() == 204
  ((clerk, _), (leaver, leaver_id)) =
    (invited("clerk-{name}", :staff), invited("left-{name}", :staff))
  use_every_route(lead, researcher, name)
  Customer {
    people: [lead.client, researcher.client],
    staff: [copy admin, copy clerk],  // They may see every user's data.
    staff_only: ["/_calls/people/*"],
    refused: [(signed_out, "/_calls/account/my_name"), (clerk, only_for_admins)],
    leavers: [
      (leaver, admin.new_call(Server.people.set_disabled(leaver_id, true))),
      (removed.client, lead.client.new_call(Server.teams.remove(lead.plan_id, removed.id()))),
    ],
  }
}

// The test copies these requests, which it couldn't make up by itself.
fn use_every_route(lead: Colleague, researcher: Colleague, name: Str) {
  plan_id = lead.plan_id
  lead.client.send(Server.properties.move(plan_id, 1, 2))
  lead.rename_property(2, "reworded")
  lead.remove_property(3)

  for letters in ["TT", "TF", "FT"] { researcher.add_case(letters, "{name}'s note") }
  researcher.revise_case(1, "T")
  researcher.prove_case(2)
  researcher.withdraw_case(3)

  for _ in 1..=4 { researcher.add_impossibility("FF", "{name}'s reason") }
  researcher.revise_impossibility(1, "F", "{name}'s better reason")
  lead.accept(2)
  lead.reject(3, "{name}'s objection")
  researcher.withdraw_impossibility(4)

  lead.outsider("asks-{name}").client.send(Server.teams.ask_to_join(plan_id))
  lead.client.send(Server.teams.hand_on_lead(plan_id, researcher.id()))
  researcher.client.send(Server.teams.hand_on_lead(plan_id, lead.id()))
}

// The rules are proved, so this is mostly a search for panics. Each seed takes most of a minute.
test "no request panics or breaks a rule" with scenarios {
  set_time_limit(5m)
  request_search.run(play, each(1, 2), set_up_users)
}
