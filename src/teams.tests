import test_tabs { css }
import server/scenarios { becomes_true }
import ./boards
import ./lab { Lab, lead_of, set_disabled, under_way }
import ./main { play }
import ./plans
import ./properties
import ./impossibilities

with scenarios

test "an outsider sees only who leads a plan, until the lead lets them in" {
  play(() => {
    lea = lead_of()
    (ann, cy, plan_id) = (lea.let_in("Ann"), lea.outsider("Cy"), lea.plan_id)
    expect cy.client.send(Server.teams.door(plan_id))
      == Door { lead_name: "Lea", admission: :not_asked }
    cy.client.send(Server.teams.ask_to_join(plan_id))
    expect cy.client.send(Server.teams.door(plan_id)).admission is :waiting
    expect cy.board() fails e and e.message == "You aren't on this plan's team."

    expect ann.client.send(Server.teams.applicants(plan_id)).is_empty()
    letting_in =
      Server.teams.let_in(plan_id, lea.client.send(Server.teams.applicants(plan_id))[0].id)
    expect cy.client.send(letting_in) fails e and e.kind is :not_found
    expect ann.client.send(letting_in) fails e and e.kind is :forbidden
    lea.client.send(letting_in)
    expect cy.board().team.map(it => it.name) == ["Lea", "Ann", "Cy"]
  })
}

test "someone who has been turned away isn't let in from a screen that's out of date" {
  play(() => {
    lea = lead_of()
    lea.outsider("Cy").client.send(Server.teams.ask_to_join(lea.plan_id))
    id = copy lea.client.send(Server.teams.applicants(lea.plan_id))[0].id
    lea.client.send(Server.teams.turn_away(lea.plan_id, id))
    expect lea.client.send(Server.teams.let_in(lea.plan_id, id)) fails e
      and e.message == "They aren't asking to join."
  })
}

test "a researcher can't do the lead's jobs" {
  play(() => {
    lea = lead_of()
    (ann, bo, plan_id) = (lea.let_in("Ann"), lea.let_in("Bo"), lea.plan_id)
    heading = ann.board().heading
    expect ann.add_property("cyclic") fails e and e.message == "Only the plan's lead can do that."
    expect ann.rename_property(0, "cyclic") fails e and e.kind is :forbidden
    expect ann.remove_property(0) fails e and e.kind is :forbidden
    expect ann.client.send(Server.plans.reword(plan_id, calls.Edit.of(heading, heading))) fails e
      and e.kind is :forbidden
    for call in [
      Server.properties.move(plan_id, 0, none),
      Server.plans.set_archived(plan_id, true),
      Server.teams.turn_away(plan_id, bo.id()),
      Server.teams.remove(plan_id, bo.id()),
      Server.teams.hand_on_lead(plan_id, ann.id()),
    ] {
      expect ann.client.send(call) fails e and e.kind is :forbidden
    }
  })
}

test "the lead can leave once they've handed on the lead" {
  play(() => {
    lea = lead_of()
    (ann, leaving) = (lea.let_in("Ann"), Server.teams.remove(lea.plan_id, lea.id()))
    expect lea.client.send(leaving) fails e and e.message == "Hand on the lead before you leave."
    lea.client.send(Server.teams.hand_on_lead(lea.plan_id, ann.id()))
    expect lea.add_property("cyclic") fails e and e.kind is :forbidden
    ann.add_property("cyclic")
    lea.client.send(leaving)
    expect lea.board() fails e and e.kind is :not_found
    expect lea.client.send(Server.boards.mine()).is_empty()
  })
}

test "handing the lead to oneself changes nothing, and adds no history" {
  play(() => {
    lea = lead_of()
    (shown, told) = (lea.board(), lea.deeds())
    lea.client.send(Server.teams.hand_on_lead(lea.plan_id, lea.id()))
    expect lea.board() == shown and lea.deeds() == told
  })
}

test "the lead isn't handed to a disabled account, until it's enabled" {
  play(() => {
    lea = lead_of()
    ann_id = lea.let_in("Ann").id()
    handing_on = Server.teams.hand_on_lead(lea.plan_id, ann_id)
    set_disabled(ann_id, true)
    expect lea.client.send(handing_on) fails e
      and e.message == "Ann's account is disabled, so they can't be made the lead."
    expect lea.board().is_led_by_me
    set_disabled(ann_id, false)
    lea.client.send(handing_on)
    expect lea.board().lead.name == "Ann"
  })
}

test "someone who has been removed can do nothing more to the plan" {
  play(() => {
    Lab { lea, ann, bo } = under_way()
    (plan_id, terms, seen) =
      (lea.plan_id, calls.Seen.of(bo.board().terms()), calls.Seen.of(bo.impossibility(2)))
    lea.client.send(Server.teams.remove(plan_id, bo.id()))
    for call in [
      Server.impossibilities.withdraw(plan_id, seen),
      Server.impossibilities.accept(plan_id, terms, seen),
      Server.impossibilities.reject(plan_id, terms, seen, "No."),
      Server.teams.let_in(plan_id, ann.id()),
      Server.teams.turn_away(plan_id, ann.id()),
      Server.teams.hand_on_lead(plan_id, ann.id()),
    ] {
      expect bo.client.send(call) fails e and e.message == "You aren't on this plan's team."
    }
  })
}

// ## Through the page

test "a colleague follows the link, asks to join, and sees the plan once they're let in"
    with test_tabs {
  play(() => {
    lea = lead_of()
    lea.add_case("T--")
    lea.add_case("F--")
    lea.prove_case(1)
    (leas, cys) = (lea.open("/team"), lea.outsider("Cy").open("/team"))
    expect cys.is_visible("Lea leads this plan") and not cys.has_text(css("body"), "Odd order")
    cys.click("Ask to join")
    expect becomes_true(5s, () => leas.is_visible("1 asking"))
    leas.click("Let Cy in")
    expect becomes_true(5s, () => cys.is_visible("Odd order"))
    expect cys.texts(css(".team small")) == ["2 cases, 1 proved", "0 cases, 0 proved"]

    cys.click("Leave")
    cys.click("Leave the team")
    expect cys.is_visible("You have no plans yet")
    cys.visit("/plans/mistyped/team")
    expect cys.is_visible("There's no such plan. Check the link.")
  })
}

test "an open screen loses the plan when its reader is removed" with test_tabs {
  play(() => {
    lea = lead_of()
    (anns, leas) = (lea.let_in("Ann").open("/team"), lea.open("/team"))
    leas.click("Make Ann the lead")
    leas.click("Hand on the lead")
    expect becomes_true(5s, () => anns.is_visible("Remove Lea"))
    anns.click("Remove Lea")
    anns.click("Remove them")
    expect becomes_true(5s, () => leas.is_visible("Ann leads this plan"))
    expect not leas.has_text(css("body"), "Odd order")
  })
}

test "the Team screen shows a disabled account, which is only made the lead once it's enabled"
    with test_tabs {
  play(() => {
    lea = lead_of(["abelian", "simple"])
    ann = lea.let_in("Ann")
    ann.add_case("--")
    if each(true, false) { ann.prove_case(1) }
    (ann_id, tab, grid) = (ann.id(), lea.open("/team"), lea.open())
    banner = grid.texts(css(".plan-status"))
    set_disabled(ann_id, true)
    expect becomes_true(5s, () => tab.is_visible("Account disabled"))
    expect tab.texts(css(".team li:nth-child(2) .badge")) == ["Account disabled"]
    for button in ["Make Ann the lead", "Hand on the lead"] { tab.click(button) }
    expect tab.is_visible("Ann's account is disabled, so they can't be made the lead.")
    expect tab.texts(css(".team li:nth-child(1) .badge")) == ["Lead"]
    expect grid.texts(css(".plan-status")) == banner

    set_disabled(ann_id, false)
    expect becomes_true(5s, () => not tab.is_visible("Account disabled"))
    for button in ["Make Ann the lead", "Hand on the lead"] { tab.click(button) }
    expect tab.texts(css(".team li:nth-child(2) .badge")) == ["Lead"]
  })
}

test "a team is told of its own disabled accounts, even its lead's, and of no others"
    with test_tabs {
  play(() => {
    lea = lead_of()
    (ann, bo) = (lea.let_in("Ann"), lea.let_in("Bo"))
    (lea_id, bo_id) = (lea.id(), bo.id())
    bo.client.send(Server.teams.remove(lea.plan_id, bo_id))
    asking = Server.teams.disabled_members(lea.plan_id)
    expect bo.client.send(asking) fails e and e.message == "You aren't on this plan's team."
    for id in [lea_id, bo_id] { set_disabled(id, true) }
    expect ann.client.send(asking) == [lea_id]
    expect ann.open("/team").texts(css(".team .badge")) == ["Account disabled", "Lead"]
  })
}
