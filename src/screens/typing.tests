// What someone has written beside the grid stays until it's saved.
import test_tabs
import server/scenarios
import ../lab { lead_of }
import ../main { play }

with scenarios, test_tabs

test "a reason is still there after a look at the other tab" {
  play(() => {
    tab = lead_of().open()
    tab.click("Record an impossibility")
    tab.type("Reason", "By Feit and Thompson.")
    for button in ["I'll take it", "It's impossible"] { tab.click(button) }
    expect tab.value("Reason") == "By Feit and Thompson."
  })
}

test "Escape doesn't erase a note" {
  play(() => {
    tab = lead_of().open()
    tab.click("Claim a case")
    tab.type("Note", "By induction.")
    tab.press_in("Note", "escape")
    tab.click("Claim a case")
    expect tab.value("Note") == "By induction."
  })
}
