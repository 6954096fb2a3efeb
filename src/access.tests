import server/access_test { Customer }
import server/scenarios { anonymous }
import server/two_worlds
import ./account { joined, signed_in }
import ./lab { Colleague, lead_of }
import ./main { play }
import ./people { invited }
import ./teams
import ./properties

// This fails if a user can see or change what's another's, or use what's only for staff. It finds
// each export by itself. If the app is meant to share something, list that here.
test "each route keeps users apart" with scenarios {
  set_time_limit(5m)
  access_test.run(play, set_up_users, [
    :shared("/_calls/account/join"),
    :shared("/_calls/reset/*"),

    // A plan's link is meant to show who leads it, and to let anyone ask to join.
    :shared("/_calls/teams/door"),
    :shared("/_calls/teams/ask_to_join"),
  ])
}

// The test above lets a `:shared` route send anything. This one plays a scene twice, changing only
// a secret, and fails if any route then sends an outsider something different. Copy it for each
// thing that your app hides, such as a private title or a bid.
test "only staff can tell what a member's email address is" with scenarios {
  set_time_limit(5m)
  two_worlds.run(play, worlds => {
    (admin, (bo, _)) = (signed_in("admin"), invited("bo"))
    _ = worlds.secretly_either(
      owner: admin,
      outsiders: [bo, anonymous()],
      () => admin.post_call(Server.people.invite("Ann", "ann@example.com", :member)),
      () => admin.post_call(Server.people.invite("Ann", "amy@example.com", :member)),
    )
  })
}

// List what a lower role may use after `except`, so that a route that's added later is refused too.
const only_for_admins = """
  /_calls/people/* except /_calls/people/list /_calls/people/invite /_calls/people/withdraw
  /_calls/people/set_disabled
  """

// This is called for each of two users, on one server. If the test can't make an export work, it
// prints a line to add here, and a release waits for that.
fn set_up_users(name: Str) -> Customer {
  lead = lead_of(["{name}-a", "{name}-b", "{name}-c", "{name}-d"], called: name)
  (researcher, removed) = (lead.let_in("peer-{name}"), lead.let_in("gone-{name}"))
  use_every_route(lead, researcher, name)

  (signed_out, admin) = (joined("old-{name}"), signed_in("admin"))
  expect signed_out.post("/_calls/sign_out", "").status() == 204
  ((clerk, _), (leaver, leaver_id)) =
    (invited("clerk-{name}", :staff), invited("left-{name}", :staff))
  Customer {
    people: [lead.client, researcher.client],
    staff: [copy admin, copy clerk],  // They may see every user's data.
    staff_only: ["/_calls/people/*"],
    refused: [(signed_out, "/_calls/account/my_name"), (clerk, only_for_admins)],
    leavers: [
      (leaver, admin.new_call(Server.people.set_disabled(leaver_id, true))),
      (removed.client, lead.client.new_call(Server.teams.remove(lead.plan_id, removed.id()))),
    ],
  }
}

// The test copies these requests, which it couldn't make up by itself.
fn use_every_route(lead: Colleague, researcher: Colleague, name: Str) {
  plan_id = lead.plan_id
  lead.client.send(Server.properties.move(plan_id, 1, 2))
  lead.rename_property(2, "{name}-e")
  lead.remove_property(3)

  lead.outsider("asks-{name}").client.send(Server.teams.ask_to_join(plan_id))
  lead.client.send(Server.teams.hand_on_lead(plan_id, researcher.id()))
  researcher.client.send(Server.teams.hand_on_lead(plan_id, lead.id()))
}
