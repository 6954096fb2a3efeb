import test_tabs { css }
import server/scenarios { becomes_true, kill, start, wait }
import ../../share/coverage
import ../lab { Lab, lead_of, left_behind, set_disabled }
import ../main { play }
import ./helpers { banner, begin_setting_aside }
import ../teams

with scenarios, test_tabs

test "the lead can stop a former member's wrong proof from counting" {
  play(() => {
    tab = left_behind().lea.open("/cases/1")
    begin_setting_aside(tab)
    tab.click("Set it aside")
    tab.click("Grid")
    expect banner(tab).first() == "Not complete"
  })
}

test "the lead is told the cost first, and the whole team then sees the case set aside, for good" {
  play(() => {
    Lab { lea, ann, bo: _ } = left_behind()
    leas = lea.open("/cases/1")
    begin_setting_aside(leas)
    expect leas.is_visible("That will uncover 2 combinations (abelian). You can't undo it.")
    expect lea.case(1).progress is :proved
    leas.click("Set it aside")
    expect leas.texts(css("aside .badge")) == ["Set aside"] and leas.count(css("aside button")) == 0
    leas.close()
    if each(true, false) {
      kill()
      start([])
    }

    two_gaps = "Still uncovered: 2 of the 4 combinations."
    anns = ann.open()
    expect banner(anns) == ["Not complete", two_gaps]
    expect anns.texts(css(".cell")) == ["gap", "2 Ann ✓", "gap", "2 Ann ✓"]
    anns.click("Cases")
    expect anns.texts(css("tbody tr"))
      == ["Case 1 abelian By Lemma 3. Bo 2 0 Set aside", "Case 2 not abelian Ann 2 2 Proved"]
    anns.click("Case 1")
    expect anns.texts(css("aside :is(.badge, .assumptions, .math)"))
      == ["Set aside", "abelian", "By Lemma 3.", "Lemma 3 is false."]
    expect anns.has_text(css("aside"), "Bo") and anns.count(css("aside button, .narrowings")) == 0
    anns.click("Outline")
    expect anns.texts(css(".step")) == ["Case 2 (not abelian). Proved by Ann."]
    anns.click("History")
    expect anns.texts(css(".history p")).first()
      == "Lea set Case 1 aside, uncovering 2 combinations: “Lemma 3 is false.”"
    anns.visit("/")
    expect anns.texts(css(".plan-card :is(p, .badge)")) == [two_gaps, "Not complete"]
  })
}

test "only the lead is offered it, and only for a former member's proved case" {
  play(() => {
    Lab { lea, ann, bo } = left_behind()
    expect not ann.open("/cases/1").is_visible("Set aside")
    expect not lea.open("/cases/2").is_visible("Set aside")
    lea.admit(bo)
    bo.add_case("TT")
    expect not lea.open("/cases/1").is_visible("Set aside")
    bo.leave()
    expect not lea.open("/cases/3").is_visible("Set aside")
  })
}

test "a blank reason is refused" {
  play(() => {
    lea = left_behind().lea
    tab = lea.open("/cases/1")
    begin_setting_aside(tab, each("", " \n"))
    expect not tab.is_visible("Set it aside") and tab.has_text(css("form"), "Give a reason")
    expect lea.case(1).progress is :proved
  })
}

test "the lead has to look again if a colleague withdraws before she confirms" {
  play(() => {
    Lab { lea, ann, bo: _ } = left_behind()
    ann.add_case("TT")
    tab = lea.open("/cases/1")
    begin_setting_aside(tab)
    expect tab.is_visible(
      "That will uncover 1 combination (abelian, not simple). You can't undo it."
    )
    ann.withdraw_case(3)
    wait(5s)
    tab.click("Set it aside")
    expect tab.has_text(css("form"), "would now uncover more than you were shown")
    expect lea.case(1).progress is :proved

    tab.click("Continue")
    expect tab.is_visible("That will uncover 2 combinations (abelian). You can't undo it.")
    tab.click("Set it aside")
    expect lea.case(1).progress == :set_aside("Lemma 3 is false.")
  })
}

test "the question goes if the owner is let in again before it's answered" {
  play(() => {
    Lab { lea, ann: _, bo } = left_behind()
    tab = lea.open("/cases/1")
    begin_setting_aside(tab)
    lea.admit(bo)
    expect becomes_true(5s, () => not tab.is_visible("Set it aside"))
    expect lea.case(1).progress is :proved
  })
}

test "an owner who rejoins takes the case up again, and has to prove it afresh" {
  play(() => {
    Lab { lea, ann, bo } = left_behind()
    lea.set_aside(1)
    lea.admit(bo)
    (grid, team, bos) = (ann.open(), ann.open("/team"), bo.open("/cases/1"))
    expect banner(grid).first() == "Not complete"
    expect team.texts(css(".team li:last-child small")) == ["1 case, 0 proved"]
    expect bos.texts(css("aside button")) == ["Withdraw", "Take it up again"]
    for other in [lea, ann] {
      expect other.open("/cases/1").count(css("aside button")) == 0
    }

    bos.click("Take it up again")
    expect bos.texts(css("aside .badge")) == ["In progress"]
    wait(5s)
    expect banner(grid)
      == ["Complete", "Everything is covered, with 2 combinations still to prove."]
    expect lea.deeds().last() == "Bo took Case 1 up again"

    bos.click("Mark as proved")
    wait(5s)
    expect banner(grid).first() == "Complete and proved"
  })
}

test "an owner who rejoins can withdraw the case instead" {
  play(() => {
    Lab { lea, ann: _, bo } = left_behind()
    lea.set_aside(1)
    lea.admit(bo)
    tab = bo.open("/cases/1")
    for button in ["Withdraw", "Withdraw it"] { tab.click(button) }
    expect lea.board().cases.map(it => it.number) == [2]
  })
}

type Leftover = unproved_case | proved_case | pending_impossibility | accepted_impossibility

test "whatever a colleague leaves behind, the lead can uncover it and correct the theorem" {
  play(() => {
    bo = lead_of(["abelian"], called: "Bo")
    lea = bo.let_in("Lea")
    (plan_id, bo_id) = (lea.plan_id, bo.id())
    leftover = Leftover.all[each(0..Leftover.all.size)]
    match leftover {
      :unproved_case | :proved_case => bo.add_case("-")
      :pending_impossibility | :accepted_impossibility => bo.add_impossibility("-")
    }

    if leftover is :proved_case { bo.prove_case(1) }
    if leftover is :accepted_impossibility { bo.accept(1) }
    bo.client.send(Server.teams.hand_on_lead(plan_id, lea.id()))
    if each(true, false) {
      bo.leave()
    } else {
      set_disabled(bo_id, each(true, false))
      lea.client.send(Server.teams.remove(plan_id, bo_id))
    }

    // She takes whichever remedy the entry's screen offers.
    tab = lea.open(if lea.board().cases.is_empty() { "/impossibilities/1" } else { "/cases/1" })
    if tab.is_visible("Reject") {
      tab.click("Reject")
      tab.type("Your objection", "Lemma 3 is false.")
      tab.click("Reject it")
    } else if tab.is_visible("Set aside") {
      begin_setting_aside(tab)
      tab.click("Set it aside")
    }

    expect coverage.gaps(lea.board()) == [0, 1]
    lea.set_heading("Odd order", "G is cyclic.")
  })
}
