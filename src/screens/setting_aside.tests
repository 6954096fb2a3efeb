import test_tabs { BrowserTab, css }
import server/scenarios
import ../lab { left_behind }
import ../main { play }

with scenarios, test_tabs

// Goes as far as the question that the lead has to confirm.
fn begin_setting_aside(tab: BrowserTab) {
  tab.click("Set aside")
  tab.type("Your reason", "Lemma 3 is false.")
  tab.click("Continue")
}

test "the lead can stop a former member's wrong proof from counting" {
  play(() => {
    tab = left_behind().lea.open("/cases/1")
    begin_setting_aside(tab)
    tab.click("Set it aside")
    tab.click("Grid")
    expect tab.texts(css(".plan-status h2")) == ["Not complete"]
  })
}
