// An open screen follows other people's changes, but its user may not have noticed one.
import test_tabs { css }
import server/scenarios { becomes_true, wait }
import ../../../share/patterns { spelled }
import ../../lab { Colleague, Lab, lead_of, leaning, left_behind }
import ../../main { play }
import ./errands { Errand, Outcome, run_errand, setting_aside, take_step }

with scenarios, test_tabs

test "a case that's been widened on another device isn't marked as proved at the first press" {
  play(() => {
    lea = lead_of()
    lea.add_case("TT-")
    tab = lea.open("/cases/1")
    lea.revise_case(1, "---")
    wait(5s)
    tab.click("Mark as proved")
    expect lea.case(1).progress is :working
    tab.click("Mark as proved")
    expect lea.case(1).progress is :proved
  })
}

test "a press is stopped once if the theorem has been reworded above it" {
  play(() => {
    lea = lead_of()
    lea.add_case("T--")
    lea.add_impossibility("F--")
    (screen, button) = each(("/cases/1", "Mark as proved"), ("/impossibilities/1", "Accept"))
    tab = lea.open(screen)
    lea.set_heading("Odd order", "G is cyclic.")
    expect becomes_true(5s, () => tab.is_visible("G is cyclic."))
    tab.click(button)
    expect not lea.board().has_results()
    tab.click(button)
    expect lea.board().has_results()
  })
}

test "a claim is stopped once if the lead has changed the properties under it" {
  play(() => {
    lea = lead_of()
    tab = lea.let_in("Ann").open()
    tab.click(css("#cell-0-0"))
    lea.remove_property(1)
    expect becomes_true(5s, () => not tab.is_visible("simple: True"))
    tab.click("Claim this case")
    expect tab.has_text(css("form"), "changed") and lea.board().cases.is_empty()
    tab.click("Claim this case")
    expect lea.case(1).scope.pattern == spelled("T-T")
  })
}

test "trying out a narrowing doesn't let a proved mark past a reworded theorem" {
  play(() => {
    lea = lead_of()
    ann = lea.let_in("Ann")
    ann.add_case("T--")
    tab = ann.open("/cases/1")
    lea.set_heading("Odd order", "G is cyclic.")
    wait(5s)
    for button in ["Try odd", "Discard changes", "Mark as proved"] { tab.click(button) }
    expect ann.case(1).progress is :working
  })
}

test "a case's turning conditional doesn't stop its owner's next press" {
  play(() => {
    Lab { lea: _, ann, bo } = leaning()
    tab = bo.open("/cases/2")
    ann.revise_case(1, "TF")
    wait(5s)
    expect tab.is_visible("Conditional")
    tab.click("Mark as not proved")
    expect bo.case(2).progress is :working
  })
}

test "a new theorem stops neither a withdrawal nor the removal of a property" {
  play(() => {
    lea = lead_of()
    ann = lea.let_in("Ann")
    ann.add_case("T--")
    ann.add_impossibility("F--")
    (anns, setup) = ([ann.open("/cases/1"), ann.open("/impossibilities/1")], lea.open("/setup"))
    lea.set_heading("Odd order", "G is cyclic.")
    wait(5s)
    for tab in anns {
      expect tab.is_visible("G is cyclic.")
      for button in ["Withdraw", "Withdraw it"] { tab.click(button) }
    }

    expect lea.board().cases.is_empty() and lea.board().impossibilities.is_empty()
    setup.click("Remove odd")
    expect lea.board().properties.map(it => Text(it.meaning.name)) == ["abelian", "simple"]
  })
}

// ## Each way of saving, with the change before each of its steps

const proving: List<Errand> = [
  Errand { screen: "/cases/1", steps: ["Mark as proved"] },
  Errand { screen: "/cases/1", steps: ["Try odd", "Discard changes", "Mark as proved"] },
]

const splitting: List<Errand> = [
  Errand { screen: "/cases/1", steps: ["Split by odd", "Split it"] },
  Errand { screen: "/cases/1", steps: ["Try odd", "Discard changes", "Split by odd", "Split it"] },
]

const withdrawing: List<Errand> = [
  Errand { screen: "/cases/1", steps: ["Try odd", "Discard changes", "Withdraw", "Withdraw it"] },
  Errand { screen: "/impossibilities/1", steps: ["Edit", "Cancel", "Withdraw", "Withdraw it"] },
]

const deciding: List<Errand> = [
  Errand { screen: "/impossibilities/1", steps: ["Reject", "Cancel", "Accept"] },
  Errand { screen: "/impossibilities/1", steps: ["Reject", "Your objection", "Reject it"] },
]

const writing: List<Errand> = [
  Errand { screen: "", steps: ["Claim a case", "Clear the selection", "odd", "Claim this case"] },
  Errand { screen: "", steps: ["odd", "It's impossible", "Reason", "Record as impossible"] },
  Errand { screen: "/cases/1", steps: ["Note", "Save changes"] },
  Errand { screen: "/cases/1", steps: ["Cite", "Save changes"] },
  Errand { screen: "/impossibilities/1", steps: ["Edit", "Reason", "Save changes"] },
]

// Lea runs one of the errands on her own Case 1 and Impossibility 1.
fn run_any(errands: [Errand], change: fn(Colleague)) -> Outcome {
  lea = lead_of()
  lea.add_case("TT-")
  lea.add_impossibility("FF-")
  run_errand(lea, errands[each(0..errands.size)], :before_any_step, () => change(lea))
}

test "nothing is claimed, edited, marked, split or decided past a new theorem, whenever that came" {
  play(() => {
    errands = writing + proving + splitting + deciding
    expect run_any(errands, lea => lea.set_heading("Odd order", "G is cyclic.")) is :stopped_once
  })
}

test "nothing is marked, split, withdrawn or decided after it's been widened, whenever that was" {
  play(() => {
    outcome = run_any(proving + splitting + withdrawing + deciding, lea => {
      lea.revise_case(1, "T--")
      lea.revise_impossibility(1, "F--")
    })

    expect outcome is :stopped_once
  })
}

test "a colleague's new case, or a new title, stops none of those" {
  play(() => {
    outcome = run_any(writing + proving + splitting + withdrawing + deciding, lea => {
      lea.let_in("Ann").add_case("FT-")
      lea.set_heading("Burnside", "G is solvable.")
    })

    expect outcome is :saved
  })
}

test "setting a case aside is stopped by a change to the properties, but not by a new title" {
  play(() => {
    (lea, alters_terms) = (left_behind().lea, each(true, false))
    outcome = run_errand(lea, setting_aside, :before_any_step, () => {
      if alters_terms {
        lea.add_property("odd")
      } else {
        lea.set_heading("Burnside", "G is solvable.")
      }
    })

    expect (outcome is :stopped_once) == alters_terms
  })
}

test "a case isn't set aside at the first try if its owner has been back and narrowed it" {
  play(() => {
    people = left_behind()
    tab = people.lea.open("/cases/1")
    people.lea.admit(people.bo)
    people.bo.revise_case(1, "TT")
    people.bo.leave()
    wait(5s)
    for step in setting_aside.steps { take_step(tab, step) }
    expect people.lea.case(1).progress is :proved
  })
}

test "a split that asks first is stopped by a change to the properties or the case, but no other" {
  play(() => {
    (people, change) = (leaning(), each("property", "citation", "title"))
    errand = Errand { screen: "/cases/1", steps: ["Split by simple", "Split it", "Split anyway"] }
    outcome = run_errand(people.ann, errand, :before_any_step, () => match change {
      "property" => people.lea.add_property("odd")
      "citation" => people.ann.cite(1, :case(3))
      else => people.lea.set_heading("Burnside", "G is solvable.")
    })

    expect (outcome is :saved) == (change == "title")
  })
}

test "taking a case up again is stopped by a new theorem, but not by a new title" {
  play(() => {
    (people, theorem) = (left_behind(), each("G is solvable.", "G is cyclic."))
    people.lea.set_aside(1)
    people.lea.admit(people.bo)
    people.ann.withdraw_case(2)
    errand = Errand { screen: "/cases/1", steps: ["Take it up again"] }
    outcome = run_errand(people.bo, errand, :before_any_step, () => {
      people.lea.set_heading("Burnside", theorem)
    })

    expect (outcome is :saved) == (theorem == "G is solvable.")
  })
}

test "someone's own change on the screen doesn't stop their next" {
  play(() => {
    lea = lead_of()
    lea.add_case("TT-")
    tab = lea.open("/cases/1")
    tab.click("simple: Either")
    expect not tab.is_visible("Mark as proved")
    for button in ["Save changes", "Mark as proved"] { tab.click(button) }
    expect lea.case(1).progress is :proved
  })
}
