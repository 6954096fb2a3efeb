import test_tabs { BrowserTab, css }
import server/scenarios
import ../../share/coverage
import ../lab { lead_of, left_behind, set_disabled }
import ../main { play }
import ../teams

with scenarios, test_tabs

// Goes as far as the question that the lead has to confirm.
fn begin_setting_aside(tab: BrowserTab) {
  tab.click("Set aside")
  tab.type("Your reason", "Lemma 3 is false.")
  tab.click("Continue")
}

test "the lead can stop a former member's wrong proof from counting" {
  play(() => {
    tab = left_behind().lea.open("/cases/1")
    begin_setting_aside(tab)
    tab.click("Set it aside")
    tab.click("Grid")
    expect tab.texts(css(".plan-status h2")) == ["Not complete"]
  })
}

type Leftover = unproved_case | proved_case | pending_impossibility | accepted_impossibility

test "whatever a colleague leaves behind, the lead can uncover it and correct the theorem" {
  play(() => {
    bo = lead_of(["abelian"], called: "Bo")
    lea = bo.let_in("Lea")
    (plan_id, bo_id) = (lea.plan_id, bo.id())
    leftover = Leftover.all[each(0..Leftover.all.size)]
    match leftover {
      :unproved_case | :proved_case => bo.add_case("-")
      :pending_impossibility | :accepted_impossibility => bo.add_impossibility("-")
    }

    if leftover is :proved_case { bo.prove_case(1) }
    if leftover is :accepted_impossibility { bo.accept(1) }
    bo.client.send(Server.teams.hand_on_lead(plan_id, lea.id()))
    if each(true, false) {
      bo.leave()
    } else {
      set_disabled(bo_id, each(true, false))
      lea.client.send(Server.teams.remove(plan_id, bo_id))
    }

    // She takes whichever remedy the entry's screen offers.
    tab = lea.open(if lea.board().cases.is_empty() { "/impossibilities/1" } else { "/cases/1" })
    if tab.is_visible("Reject") {
      tab.click("Reject")
      tab.type("Your objection", "Lemma 3 is false.")
      tab.click("Reject it")
    } else if tab.is_visible("Set aside") {
      begin_setting_aside(tab)
      tab.click("Set it aside")
    }

    expect coverage.gaps(lea.board()) == [0, 1]
    lea.set_heading("Odd order", "G is cyclic.")
  })
}
