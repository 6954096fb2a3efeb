import test_tabs { css, open_tab }
import server/scenarios { becomes_true }
import ./account { join_by_form, joined }
import ./lab { Colleague, lead_of, under_way }
import ./main { play }
import ./properties
import ./teams

test "a newcomer starts two plans, which only they see, newest first" with scenarios, test_tabs {
  play(() => {
    tab = open_tab("/")
    join_by_form(tab, "lea")
    expect tab.is_visible("You have no plans yet")
    for title in ["Odd order", "Burnside"] {
      tab.click("Start a plan")
      tab.type("Title", title)
      tab.click("Start")
      tab.visit("/")
    }

    expect tab.texts(css(".plan-card h2")) == ["Burnside", "Odd order"]
    expect joined("mal").open_tab("/").is_visible("You have no plans yet")
  })
}

test "the theorem is fixed once something is proved or accepted, but the title isn't"
    with scenarios {
  play(() => {
    lea = lead_of()
    lea.add_case("T--")
    lea.add_impossibility("F--")
    lea.set_heading("Odd order", "G is nilpotent.")
    if each(true, false) { lea.prove_case(1) } else { lea.accept(1) }
    expect lea.set_heading("Odd order", "G is cyclic.") fails e
      and e.message.starts_with("The theorem can't be reworded")
    lea.set_heading("Nilpotence", "G is nilpotent.")
  })
}

// What the lead may do while a screen is open, and whether that changes what the screen is about.
table Change       | alters_terms: Bool {
  theorem          | true
  property_name    | true
  definition       | true
  added_property   | true
  removed_property | true
  order            | true
  title            | false
}

test "a screen that shows another theorem, or other properties, can't claim, edit or decide"
    with scenarios {
  play(() => {
    lea = lead_of()
    for _ in 1..=2 { lea.add_case("T--") }
    for _ in 1..=3 { lea.add_impossibility("F--") }
    from_old_screen = [
      lea.client.new_call(lea.claiming("TT-")),
      lea.client.new_call(lea.revising(1, "TT-")),
      lea.client.new_call(lea.proving(2)),
      lea.client.new_call(lea.arguing("FF-")),
      lea.client.new_call(lea.rearguing(1, "FF-")),
      lea.client.new_call(lea.accepting(2)),
      lea.client.new_call(lea.rejecting(3)),
    ]

    change = Change.all[each(0..Change.all.size)]
    match change {
      :theorem => lea.set_heading("Odd order", "G is cyclic.")
      :property_name => lea.rename_property(2, "even")
      :definition => lea.rename_property(2, "odd", definition: "It has an odd number of classes.")
      :added_property => lea.add_property("perfect")
      :removed_property => lea.remove_property(2)
      :order => lea.client.send(Server.properties.move(lea.plan_id, 0, none))
      :title => lea.set_heading("Burnside", "G is solvable.")
    }

    shown = lea.board()
    for call in from_old_screen {
      reply = call.send()
      if change.alters_terms {
        expect reply.contains("The lead has just changed the theorem or its properties.")
        expect lea.board() == shown
      } else {
        expect reply.status() == 200
      }
    }
  })
}

test "a plan's card says how it stands, and what's left for its reader" with scenarios, test_tabs {
  play(() => {
    people = under_way()
    (anns, bos) = (people.ann.client.open_tab("/"), people.bo.client.open_tab("/"))
    expect anns.texts(css(".plan-card :is(p, small, .badge)")) == [
      "Still uncovered: 2 of the 8 combinations.",
      "Led by Lea · 3 people",
      "Not complete",
      "You have 1 case to prove",
    ]
    tones = ["impossible", "gap", "proved", "doubted"]
    for at, tone in tones {
      expect anns.count(
        css(".thumbnail div:nth-child({at / 2 + 1}) .tone-{tone}:nth-child({at % 2 + 3})")
      ) == 1
    }

    expect bos.texts(css(".plan-card .badge")) == ["Not complete"]
  })
}

// Checks the banner above the grid, the outline's conclusion and the plan's card.
fn expect_status(reader: Colleague, label: Str, tone: Str, sentence: Str) {
  tab = reader.open()
  expect tab.texts(css(".plan-status.{tone} :is(h2, p)")) == [label, sentence]
  tab.click("Outline")
  expect tab.texts(css(".conclusion > p")) == ["Conclusion. {sentence}"]
  tab.visit("/")
  expect tab.texts(css(".plan-card :is(p, .badge.{tone})")) == [sentence, label]
  tab.close()
}

test "the banner, the outline and the card agree as a case's owner leaves and comes back"
    with scenarios, test_tabs {
  play(() => {
    lea = lead_of(["abelian", "simple"])
    ann = lea.let_in("Ann")
    (plan_id, ann_id) = (lea.plan_id, ann.id())
    lead_of(called: "Other").add_case("---")
    ann.add_case("T-")
    ann.add_case("FT")
    ann.prove_case(1)
    ann.add_impossibility("FF")
    one_gap = "Still uncovered: 1 of the 4 combinations."
    expect_status(lea, "Not complete", "danger", one_gap)

    lea.accept(1)
    lea.client.send(Server.teams.remove(plan_id, ann_id))
    expect_status(lea, "Not complete", "danger", one_gap)

    ann.client.send(Server.teams.ask_to_join(plan_id))
    expect_status(lea, "Not complete", "danger", one_gap)
    lea.client.send(Server.teams.let_in(plan_id, ann_id))
    expect_status(
      lea,
      "Complete",
      "primary",
      "Everything is covered, with 1 combination still to prove.",
    )

    ann.prove_case(2)
    lea.client.send(Server.teams.remove(plan_id, ann_id))
    expect_status(
      lea,
      "Complete and proved",
      "success",
      "Every combination is proved or ruled out. ∎",
    )
  })
}

test "the lead renames a plan, and archives it" with scenarios, test_tabs {
  play(() => {
    tab = lead_of().open("/setup")
    tab.type("Title", "Burnside")
    for button in ["Save", "Archive plan"] { tab.click(button) }
    tab.visit("/")
    expect not tab.is_visible("Burnside")
    tab.click("Archived (1)")
    expect tab.is_visible("Burnside")
  })
}

test "an archived plan can still be worked on, and the lead restores it" with scenarios, test_tabs {
  play(() => {
    lea = lead_of()
    ann = lea.let_in("Ann")
    (setup, anns) = (lea.open("/setup"), ann.open())
    setup.click("Archive plan")
    for button in ["Claim a case", "abelian: True", "Claim this case"] { anns.click(button) }
    anns.visit("/")
    expect anns.is_visible("Archived (1)") and not anns.is_visible("Odd order")
    setup.click("Restore from archive")
    expect becomes_true(5s, () => anns.is_visible("Odd order"))
    expect not anns.is_visible("Archived (1)")
    told = lea.deeds()
    expect told[told.size - 3..]
      == ["Lea archived the plan", "Ann claimed Case 1 (abelian)", "Lea restored the plan"]
  })
}
