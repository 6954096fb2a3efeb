import test_tabs { css, open_tab }
import server/scenarios
import ./account { join_by_form, joined }
import ./main { play }

test "a newcomer starts two plans, which only they see, newest first" with scenarios, test_tabs {
  play(() => {
    tab = open_tab("/")
    join_by_form(tab, "lea")
    expect tab.is_visible("You have no plans yet")
    for title in ["Odd order", "Burnside"] {
      tab.click("Start a plan")
      tab.type("Title", title)
      tab.click("Start")
      tab.visit("/")
    }

    expect tab.texts(css(".plan-card h2")) == ["Burnside", "Odd order"]
    expect joined("mal").open_tab("/").is_visible("You have no plans yet")
  })
}
