import test_tabs { css, open_tab }
import server/scenarios
import ./account { join_by_form, joined }
import ./lab { Colleague, lead_of, under_way }
import ./main { play }

test "a newcomer starts two plans, which only they see, newest first" with scenarios, test_tabs {
  play(() => {
    tab = open_tab("/")
    join_by_form(tab, "lea")
    expect tab.is_visible("You have no plans yet")
    for title in ["Odd order", "Burnside"] {
      tab.click("Start a plan")
      tab.type("Title", title)
      tab.click("Start")
      tab.visit("/")
    }

    expect tab.texts(css(".plan-card h2")) == ["Burnside", "Odd order"]
    expect joined("mal").open_tab("/").is_visible("You have no plans yet")
  })
}

fn set_heading(lea: Colleague, title: Str, theorem: Str) {
  _ = lea.client.send(Server.plans.reword(lea.plan_id, Edit.of(lea.board().heading, Heading {
    title,
    theorem,
  })))
}

test "the theorem is fixed once something is proved or accepted, but the title isn't"
    with scenarios {
  play(() => {
    lea = lead_of()
    lea.add_case("T--")
    lea.add_impossibility("F--")
    set_heading(lea, "Odd order", "G is nilpotent.")
    if each(true, false) { lea.prove_case(1) } else { lea.accept(1) }
    expect set_heading(lea, "Odd order", "G is cyclic.") fails e
      and e.message.starts_with("The theorem can't be reworded")
    set_heading(lea, "Nilpotence", "G is nilpotent.")
  })
}

test "a plan's card says how it stands, and what's left for its reader" with scenarios, test_tabs {
  play(() => {
    people = under_way()
    (anns, bos) = (people.ann.client.open_tab("/"), people.bo.client.open_tab("/"))
    expect anns.texts(css(".plan-card :is(p, small, .badge)")) == [
      "Still uncovered: 2 of the 8 combinations.",
      "Led by Lea · 3 people",
      "Not complete",
      "You have 1 case to prove",
    ]
    tones = ["impossible", "gap", "proved", "doubted"]
    for at, tone in tones {
      expect anns.count(
        css(".thumbnail div:nth-child({at / 2 + 1}) .tone-{tone}:nth-child({at % 2 + 3})")
      ) == 1
    }

    expect bos.texts(css(".plan-card .badge")) == ["Not complete"]
  })
}

test "the lead renames a plan, and archives it" with scenarios, test_tabs {
  play(() => {
    tab = lead_of().open("/setup")
    tab.type("Title", "Burnside")
    for button in ["Save", "Archive plan"] { tab.click(button) }
    tab.visit("/")
    expect not tab.is_visible("Burnside")
    tab.click("Archived (1)")
    expect tab.is_visible("Burnside")
  })
}
