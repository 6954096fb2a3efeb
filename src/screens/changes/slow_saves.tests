// A change that's made while a save is on its way stops the next press, and the save stops none.
import test_tabs { css }
import server/scenarios { wait }
import ../../lab { lead_of }
import ../../main { play }
import ../helpers { progress }
import ./errands { take_step, try_saving }

with scenarios, test_tabs

test "an impossibility that's widened while it's being accepted isn't accepted again at one press" {
  play(() => {
    lea = lead_of()
    ann = lea.let_in("Ann")
    ann.add_impossibility("TT-")
    tab = lea.open("/impossibilities/1")
    tab.set_network(:late_reply(8s))
    tab.click("Accept")
    wait(2s)
    ann.revise_impossibility(1, "---")
    wait(15s)
    tab.click("Accept")
    expect lea.impossibility(1).verdict is :pending
    tab.click("Accept")
    expect lea.impossibility(1).verdict is :accepted
  })
}

// A screen, a save there, and then another.
const one_after_another: List<(Text, List<Text>, List<Text>)> = [
  ("", ["odd", "Claim this case"], ["Claim a case", "Claim this case"]),
  (
    "",
    ["odd", "It's impossible", "Reason", "Record as impossible"],
    ["odd", "Reason", "Record as impossible"],
  ),
  ("/cases/1", ["Note", "simple: Either", "Save changes"], ["Mark as proved"]),
  ("/cases/1", ["Mark as proved"], ["Split by odd", "Split it"]),
  ("/cases/1", ["Split by odd", "Split it"], ["Mark as proved"]),
  ("/impossibilities/1", ["Accept"], ["Reject", "Your objection", "Reject it"]),
  ("/impossibilities/1", ["Reject", "Your objection", "Reject it"], ["Accept"]),
  ("/impossibilities/1", ["Edit", "Reason", "Save changes"], ["Accept"]),
]

type Meanwhile = new_title | new_property | widening

test "a change that comes with a slow reply stops one press, and the save itself stops none" {
  play(() => {
    ((screen, first, second), meanwhile) = (each(one_after_another), each(Meanwhile.all))
    lea = lead_of()
    lea.add_case("TT-")
    lea.add_impossibility("FF-")
    tab = lea.open(screen)
    tab.set_network(:late_reply(8s))
    for step in first { take_step(tab, step) }
    wait(2s)
    match meanwhile {
      :new_title => lea.set_heading("Burnside", "G is solvable.")
      :new_property => lea.add_property("perfect")
      :widening => {
        lea.revise_case(1, "---")
        lea.revise_impossibility(1, "---")
      }
    }

    wait(15s)
    is_relevant = meanwhile is :new_property or (meanwhile is :widening and screen != "")
    expect (try_saving(lea, tab, second) is :stopped_once) == is_relevant
  })
}

test "a change that gets a slow save refused doesn't stop the next press as well" {
  play(() => {
    lea = lead_of()
    lea.add_impossibility("FF-")
    tab = lea.open("/impossibilities/1")
    tab.set_network(:late_request(8s))
    tab.click("Accept")
    if each(true, false) { lea.add_property("perfect") } else { lea.revise_impossibility(1, "F--") }
    wait(15s)
    expect lea.impossibility(1).verdict is :pending
    tab.click("Accept")
    expect lea.impossibility(1).verdict is :accepted
  })
}

test "a claim that waits behind a slow one is stopped just once by a change in between" {
  play(() => {
    lea = lead_of()
    tab = lea.open()
    tab.set_network(:late_reply(8s))
    for step in ["Claim a case", "Claim this case", "Clear the selection"] { tab.click(step) }
    lea.add_property("perfect")
    for step in ["odd", "Claim this case"] { tab.click(step) }
    wait(15s)
    expect lea.board().cases.size == 1
    tab.click("Claim this case")
    expect lea.board().cases.size == 2
  })
}

test "a save whose reply comes while its tab is hidden doesn't stop the next" {
  play(() => {
    lea = lead_of()
    lea.add_case("TT-")
    tab = lea.open("/cases/1")
    tab.set_network(:late_reply(8s))
    for step in ["Note", "Save changes"] { take_step(tab, step) }
    tab.hide()
    wait(15s)
    tab.show()
    tab.click("Mark as proved")
    expect lea.case(1).progress is :proved
  })
}

test "a save whose reply comes on another case's screen doesn't stop a press there" {
  play(() => {
    lea = lead_of()
    lea.add_case("T--")
    lea.add_case("F--", cited: [:case(1)])
    tab = lea.open("/cases/2")
    tab.set_network(:late_reply(3s))
    for step in ["Mark as proved", "Case 1"] { tab.click(step) }
    wait(10s)
    expect tab.texts(css("#entry-title")) == ["Case 1"]
    tab.set_network(:late_reply(3s))
    tab.click("Mark as proved")
    wait(10s)
    expect progress(tab) == ["Proved"] and progress(lea.open("/cases/2")) == ["Proved"]
  })
}
