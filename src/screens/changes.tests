// An open screen follows other people's changes, but its user may not have noticed one.
import test_tabs
import server/scenarios { wait }
import ../lab { lead_of }
import ../main { play }

with scenarios, test_tabs

test "a case that's been widened on another device isn't marked as proved at the first press" {
  play(() => {
    lea = lead_of()
    lea.add_case("TT-")
    tab = lea.open("/cases/1")
    lea.revise_case(1, "---")
    wait(5s)
    tab.click("Mark as proved")
    expect lea.case(1).progress is :working
    tab.click("Mark as proved")
    expect lea.case(1).progress is :proved
  })
}

test "trying out a narrowing doesn't let a proved mark past a reworded theorem" {
  play(() => {
    lea = lead_of()
    ann = lea.let_in("Ann")
    ann.add_case("T--")
    tab = ann.open("/cases/1")
    lea.set_heading("Odd order", "G is cyclic.")
    wait(5s)
    for button in ["Try odd", "Discard changes", "Mark as proved"] { tab.click(button) }
    expect ann.case(1).progress is :working
  })
}
