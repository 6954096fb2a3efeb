import test_tabs { css, open_tab }
import server/scenarios
import ../account { join_by_form }
import ../main { play }
import ./helpers { banner }

with scenarios, test_tabs

test "a newcomer follows the example in README.md" {
  play(() => {
    tab = open_tab("/")
    join_by_form(tab, "lea")
    tab.click("Start a plan")
    tab.type("Title", "Odd order")
    tab.click("Start")
    for name in ["abelian", "simple"] {
      tab.type("Short name", name)
      tab.click("Add property")
    }

    tab.click("Grid")
    expect banner(tab) == ["Not complete", "Still uncovered: 4 of the 4 combinations."]

    for button in ["Claim a case", "abelian: True", "Claim this case"] { tab.click(button) }
    expect tab.count(css(".cell", text: "gap")) == 2
    expect tab.texts(css(".unclaimed :is(h3, .assumptions)")) == ["Nobody has taken", "not abelian"]
    expect banner(tab) == ["Not complete", "Still uncovered: 2 of the 4 combinations."]

    for button in ["Take not abelian", "Claim this case"] { tab.click(button) }
    expect banner(tab) == ["Complete", "Everything is covered, with 4 combinations still to prove."]

    for case in ["Case 1", "Case 2"] {
      tab.click(css(".my-cases a", text: case))
      for step in ["Mark as proved", "Grid"] { tab.click(step) }
    }

    expect banner(tab) == ["Complete and proved", "Every combination is proved or ruled out. ∎"]
  })
}
