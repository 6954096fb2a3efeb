// An edit is saved whole, whichever of its fields have changed. The claims start from what the page
// sends, so these start from the form.
import test_tabs { css }
import server/scenarios
import ../../share/entries { Argument, Scope }
import ../../share/patterns { spelled }
import ../../share/plan { Heading, Meaning }
import ../lab { lead_of }
import ../main { play }

with scenarios, test_tabs

test "a colleague sees both the marks and the note that one edit changed" {
  play(() => {
    lea = lead_of(["abelian", "simple"])
    ann = lea.let_in("Ann")
    ann.add_case("T-", "By induction.")
    tab = ann.open("/cases/1")
    tab.click("simple: True")
    tab.type("Note", "Cyclic of prime order.")
    for button in ["Save changes", "Save anyway"] { tab.click(button) }
    expect lea.open("/cases").texts(css("tbody tr"))
      == ["Case 1 abelian, simple Cyclic of prime order. Ann 1 1 In progress"]
  })
}

test "a case's edit is saved whole, whether it keeps, narrows, widens or moves the case" {
  play(() => {
    lea = lead_of(["abelian", "simple"])
    lea.add_case("T-", "By induction.")
    lea.add_case("--")  // So that no edit uncovers anything.
    if each(true, false) { lea.prove_case(1) }
    (button, letters) = each(
      ("abelian: True", "T-"),
      ("simple: True", "TT"),
      ("abelian: Either", "--"),
      ("abelian: False", "F-"),
    )
    note = each("Cyclic of prime order.", "")
    tab = lea.open("/cases/1")
    tab.click(button)
    tab.type("Note", note)
    tab.click("Save changes")
    expect lea.case(1).scope == Scope { pattern: spelled(letters), note }
  })
}

test "an impossibility's edit is saved whole" {
  play(() => {
    lea = lead_of(["abelian", "simple"])
    lea.add_impossibility("F-", "By Sylow.")
    (button, letters) = each(("simple: Either", "F-"), ("simple: True", "FT"))
    reason = each("By Sylow.", "By Burnside.")
    tab = lea.open("/impossibilities/1")
    for step in ["Edit", button] { tab.click(step) }
    tab.type("Reason", reason)
    tab.click("Save changes")
    expect lea.impossibility(1).argument == Argument { pattern: spelled(letters), reason }
  })
}

test "an edit of the title and the theorem is saved whole" {
  play(() => {
    lea = lead_of()
    (title, theorem) = (each("Odd order", "Burnside"), each("G is solvable.", "G is cyclic.", ""))
    tab = lea.open("/setup")
    tab.type("Title", title)
    tab.type("Theorem", theorem)
    tab.click("Save")
    expect lea.board().heading == Heading { title, theorem }
  })
}

test "a property's edit is saved whole" {
  play(() => {
    lea = lead_of()
    lea.rename_property(1, "simple", definition: "It has no quotients.")
    (name, definition) = (each("simple", "perfect"), each("It has no quotients.", "G = G′.", ""))
    tab = lea.open("/setup")
    tab.click("Edit simple")
    tab.type("New name", name)
    tab.type("New definition", definition)
    tab.click("Save property")
    expect lea.board().properties[1].meaning == Meaning { name, definition }
  })
}
