// An open screen follows other people's changes, but its user may not have noticed one.
import test_tabs { BrowserTab }
import server/scenarios { wait }
import ../lab { Colleague, Lab, lab_of_three, lead_of, leaning, left_behind }
import ../main { play }
import ./helpers { choose, while_offline }

with scenarios, test_tabs

test "a case that's been widened on another device isn't marked as proved at the first press" {
  play(() => {
    lea = lead_of()
    lea.add_case("TT-")
    tab = lea.open("/cases/1")
    lea.revise_case(1, "---")
    wait(5s)
    tab.click("Mark as proved")
    expect lea.case(1).progress is :working
    tab.click("Mark as proved")
    expect lea.case(1).progress is :proved
  })
}

test "trying out a narrowing doesn't let a proved mark past a reworded theorem" {
  play(() => {
    lea = lead_of()
    ann = lea.let_in("Ann")
    ann.add_case("T--")
    tab = ann.open("/cases/1")
    lea.set_heading("Odd order", "G is cyclic.")
    wait(5s)
    for button in ["Try odd", "Discard changes", "Mark as proved"] { tab.click(button) }
    expect ann.case(1).progress is :working
  })
}

// Where someone is, and what they do there. Only the last step saves anything.
data Errand { screen: Text, steps: List<Text> }

const proving: List<Errand> = [
  Errand { screen: "/cases/1", steps: ["Mark as proved"] },
  Errand { screen: "/cases/1", steps: ["Try odd", "Discard changes", "Mark as proved"] },
]

const splitting: List<Errand> = [
  Errand { screen: "/cases/1", steps: ["Split by odd", "Split it"] },
  Errand { screen: "/cases/1", steps: ["Try odd", "Discard changes", "Split by odd", "Split it"] },
]

const withdrawing: List<Errand> = [
  Errand { screen: "/cases/1", steps: ["Try odd", "Discard changes", "Withdraw", "Withdraw it"] },
  Errand { screen: "/impossibilities/1", steps: ["Edit", "Cancel", "Withdraw", "Withdraw it"] },
]

const deciding: List<Errand> = [
  Errand { screen: "/impossibilities/1", steps: ["Reject", "Cancel", "Accept"] },
  Errand { screen: "/impossibilities/1", steps: ["Reject", "Your objection", "Reject it"] },
]

const writing: List<Errand> = [
  Errand { screen: "", steps: ["Claim a case", "Clear the selection", "odd", "Claim this case"] },
  Errand { screen: "", steps: ["odd", "It's impossible", "Reason", "Record as impossible"] },
  Errand { screen: "/cases/1", steps: ["Note", "Save changes"] },
  Errand { screen: "/cases/1", steps: ["Cite", "Save changes"] },
  Errand { screen: "/impossibilities/1", steps: ["Edit", "Reason", "Save changes"] },
]

fn take_step(tab: BrowserTab, label: Str) {
  if label is "Note" | "Reason" | "Your objection" | "Your reason" {
    tab.type(label, "See Gorenstein.")
  } else if label == "Cite" {
    choose(tab, "Impossibility 1")
  } else {
    tab.click(label)
  }
}

// Runs one of the errands, with `change` made before one of its steps. Returns whether it saved.
fn gets_past(errands: [Errand], change: fn(Colleague)) -> Bool {
  lea = lead_of()
  lea.add_case("TT-")
  lea.add_impossibility("FF-")
  is_saved_after(lea, errands[each(0..errands.size)], () => change(lea))
}

fn is_saved_after(user: Colleague, errand: Errand, change: fn()) -> Bool {
  changed_at = each(0..errand.steps.size)
  tab = user.open(errand.screen)
  for step in errand.steps[..changed_at] { take_step(tab, step) }
  change()
  wait(5s)
  changed = user.board()
  for step in errand.steps[changed_at..] { take_step(tab, step) }
  user.board() != changed
}

test "nothing is claimed, edited, marked, split or decided past a new theorem, whenever that came" {
  play(() => {
    errands = writing + proving + splitting + deciding
    expect not gets_past(errands, lea => lea.set_heading("Odd order", "G is cyclic."))
  })
}

test "nothing is marked, split, withdrawn or decided after it's been widened, whenever that was" {
  play(() => {
    expect not gets_past(proving + splitting + withdrawing + deciding, lea => {
      lea.revise_case(1, "T--")
      lea.revise_impossibility(1, "F--")
    })
  })
}

test "a colleague's new case, or a new title, stops none of those" {
  play(() => {
    expect gets_past(writing + proving + splitting + withdrawing + deciding, lea => {
      lea.let_in("Ann").add_case("FT-")
      lea.set_heading("Burnside", "G is solvable.")
    })
  })
}

const setting_aside = Errand {
  screen: "/cases/1",
  steps: ["Set aside", "Your reason", "Continue", "Set it aside"],
}

test "setting a case aside is stopped by a change to the properties, but not by a new title" {
  play(() => {
    (lea, alters_terms) = (left_behind().lea, each(true, false))
    is_saved = is_saved_after(lea, setting_aside, () => {
      if alters_terms {
        lea.add_property("odd")
      } else {
        lea.set_heading("Burnside", "G is solvable.")
      }
    })

    expect is_saved != alters_terms
  })
}

test "a case isn't set aside at the first try if its owner has been back and narrowed it" {
  play(() => {
    people = left_behind()
    tab = people.lea.open("/cases/1")
    people.lea.admit(people.bo)
    people.bo.revise_case(1, "TT")
    people.bo.leave()
    wait(5s)
    for step in setting_aside.steps { take_step(tab, step) }
    expect people.lea.case(1).progress is :proved
  })
}

test "a split that asks first is stopped by a change to the properties or the case, but no other" {
  play(() => {
    (people, change) = (leaning(), each("property", "citation", "title"))
    errand = Errand { screen: "/cases/1", steps: ["Split by simple", "Split it", "Split anyway"] }
    is_saved = is_saved_after(people.ann, errand, () => match change {
      "property" => people.lea.add_property("odd")
      "citation" => people.ann.cite(1, :case(3))
      else => people.lea.set_heading("Burnside", "G is solvable.")
    })

    expect is_saved == (change == "title")
  })
}

test "taking a case up again is stopped by a new theorem, but not by a new title" {
  play(() => {
    (people, theorem) = (left_behind(), each("G is solvable.", "G is cyclic."))
    people.lea.set_aside(1)
    people.lea.admit(people.bo)
    people.ann.withdraw_case(2)
    errand = Errand { screen: "/cases/1", steps: ["Take it up again"] }
    expect is_saved_after(people.bo, errand, () => people.lea.set_heading("Burnside", theorem))
      == (theorem == "G is solvable.")
  })
}

test "someone's own change on the screen doesn't stop their next" {
  play(() => {
    lea = lead_of()
    lea.add_case("TT-")
    tab = lea.open("/cases/1")
    tab.click("simple: Either")
    expect not tab.is_visible("Mark as proved")
    for button in ["Save changes", "Mark as proved"] { tab.click(button) }
    expect lea.case(1).progress is :proved
  })
}

// ## Whichever buttons were showing before

// All of `change` reaches the screen at once, so it may bring the errand's buttons with it.
fn expect_one_stop(user: Colleague, errand: Errand, change: fn()) {
  tab = user.open(errand.screen)
  while_offline(tab, change)
  expect_second_try_saves(user, tab, errand.steps)
}

fn expect_second_try_saves(user: Colleague, tab: BrowserTab, steps: [Text]) {
  changed = user.board()
  for step in steps { take_step(tab, step) }
  expect user.board() == changed and tab.screen().contains("this has changed")

  // A dialog has closed by now, and has to be opened again.
  last_steps = if steps.last() is some("Withdraw it" | "Set it aside") { 2 } else { 1 }
  for step in steps[steps.size - last_steps..] { take_step(tab, step) }
  expect user.board() != changed
}

type Ruling = unrecorded | pending | accepted | rejected

// Ann records or rewrites Impossibility 1, and Lea rules on it.
fn argue(people: Lab, letters: Str, ruling: Ruling) {
  if ruling is :unrecorded { return }
  if people.ann.board().impossibilities.is_empty() {
    people.ann.add_impossibility(letters)
  } else {
    people.ann.revise_impossibility(1, letters)
  }

  if ruling is :accepted { people.lea.accept(1) }
  if ruling is :rejected { people.lea.reject(1) }
}

test "a verdict is stopped once, whatever the verdict was and whoever led the plan before" {
  play(() => {
    (people, before) = (lab_of_three(), each(Ruling.all))
    (after, steps): (Ruling, List<Text>) = each(
      (:pending, ["Accept"]),
      (:rejected, ["Accept"]),
      (:accepted, ["Reject", "Your objection", "Reject it"]),
    )
    decider = if each(true, false) { people.lea } else { people.bo }
    argue(people, "TT-", before)
    expect_one_stop(decider, Errand { screen: "/impossibilities/1", steps }, () => {
      if before is :unrecorded or each(true, false) { people.lea.add_property("perfect") }
      argue(people, "T--", after)
      people.lea.hand_lead_to(decider)
    })
  })
}

type Stage = unclaimed | working | proved | set_aside

// Bo claims or rewrites Case 1, and it gets this far. He ends up on the team.
fn work(people: Lab, letters: Str, stage: Stage) {
  if stage is :unclaimed { return }
  Lab { lea, bo, .. } = people
  if bo.board().cases.is_empty() { bo.add_case(letters) }
  if bo.case(1).progress is :set_aside(_) { bo.take_up(1) }
  bo.revise_case(1, letters)
  if stage is :working { return }
  bo.prove_case(1)
  if stage is :proved { return }
  bo.leave()
  lea.set_aside(1)
  lea.admit(bo)
}

test "an owner is stopped once, whatever had become of their case before" {
  play(() => {
    (people, before, alters_terms) = (lab_of_three(), each(Stage.all), each(true, false))
    (after, steps): (Stage, List<Text>) = each(
      (:working, ["Mark as proved"]),
      (:working, ["Split by odd", "Split it"]),
      (:working, ["Note", "Save changes"]),
      (:working, ["Withdraw", "Withdraw it"]),
      (:proved, ["Mark as not proved"]),
      (:set_aside, ["Take it up again"]),
      (:set_aside, ["Withdraw", "Withdraw it"]),
    )

    // A withdrawal only depends on the case, and an edit begun after the change only on the terms.
    is_case_changed = before is not :unclaimed and steps[0] != "Note"
    if not (is_case_changed or (alters_terms and steps[0] != "Withdraw")) { return }

    work(people, "TTT", before)
    expect_one_stop(people.bo, Errand { screen: "/cases/1", steps }, () => {
      if alters_terms { people.lea.add_property("perfect") }
      work(people, "T--", after)
    })
  })
}

test "setting aside is stopped once, whatever had become of the case before" {
  play(() => {
    (people, before) = (lab_of_three(), each(Stage.all))
    work(people, "TTT", before)
    expect_one_stop(people.lea, setting_aside, () => {
      if before is :unclaimed or each(true, false) { people.lea.add_property("perfect") }
      work(people, "T--", :proved)
      people.bo.leave()
    })
  })
}

test "a claim is stopped once if the grid itself came with the change" {
  play(() => {
    lea = lead_of([])
    errand = Errand { screen: "", steps: ["Claim a case", "Claim this case"] }
    expect_one_stop(lea.let_in("Ann"), errand, () => lea.add_property("odd"))
  })
}

test "a property's editor closes when its user is no longer the lead" {
  play(() => {
    Lab { lea, bo, .. } = lab_of_three()
    tab = lea.open("/setup")
    tab.click("Edit odd")
    lea.hand_lead_to(bo)
    wait(5s)
    expect not tab.is_visible("Save property") and not tab.is_visible("Remove odd")
    tab.click("Team")
    expect tab.is_visible("On the team")
  })
}

test "removing a reworded property is stopped once, even if it couldn't be removed before" {
  play(() => {
    (people, name) = (lab_of_three(), each("odd", "even"))
    remover = if each(true, false) { people.lea } else { people.bo }
    people.ann.add_case(each("--T", "---"))
    expect_one_stop(remover, Errand { screen: "/setup", steps: ["Remove {name}"] }, () => {
      people.ann.withdraw_case(1)
      people.lea.rename_property(2, name, definition: "Of its order.")
      people.lea.hand_lead_to(remover)
    })
  })
}

// ## While a save is on its way

// A screen, a save there, and then another.
const one_after_another: List<(Text, List<Text>, List<Text>)> = [
  ("", ["odd", "Claim this case"], ["Claim a case", "Claim this case"]),
  (
    "",
    ["odd", "It's impossible", "Reason", "Record as impossible"],
    ["odd", "Reason", "Record as impossible"],
  ),
  ("/cases/1", ["Note", "simple: Either", "Save changes"], ["Mark as proved"]),
  ("/cases/1", ["Mark as proved"], ["Split by odd", "Split it"]),
  ("/cases/1", ["Split by odd", "Split it"], ["Mark as proved"]),
  ("/impossibilities/1", ["Accept"], ["Reject", "Your objection", "Reject it"]),
  ("/impossibilities/1", ["Reject", "Your objection", "Reject it"], ["Accept"]),
  ("/impossibilities/1", ["Edit", "Reason", "Save changes"], ["Accept"]),
]

type Meanwhile = new_title | new_property | widening

test "a change that comes with a slow reply stops one press, and the save itself stops none" {
  play(() => {
    ((screen, first, second), meanwhile) = (each(one_after_another), each(Meanwhile.all))
    lea = lead_of()
    lea.add_case("TT-")
    lea.add_impossibility("FF-")
    tab = lea.open(screen)
    tab.set_network(:late_reply(8s))
    for step in first { take_step(tab, step) }
    wait(2s)
    match meanwhile {
      :new_title => lea.set_heading("Burnside", "G is solvable.")
      :new_property => lea.add_property("perfect")
      :widening => {
        lea.revise_case(1, "---")
        lea.revise_impossibility(1, "---")
      }
    }

    wait(15s)
    if meanwhile is :new_property or (meanwhile is :widening and screen != "") {
      expect_second_try_saves(lea, tab, second)
    } else {
      changed = lea.board()
      for step in second { take_step(tab, step) }
      expect lea.board() != changed
    }
  })
}

test "a change that gets a slow save refused doesn't stop the next press as well" {
  play(() => {
    lea = lead_of()
    lea.add_impossibility("FF-")
    tab = lea.open("/impossibilities/1")
    tab.set_network(:late_request(8s))
    tab.click("Accept")
    if each(true, false) { lea.add_property("perfect") } else { lea.revise_impossibility(1, "F--") }
    wait(15s)
    expect lea.impossibility(1).verdict is :pending
    tab.click("Accept")
    expect lea.impossibility(1).verdict is :accepted
  })
}

test "a claim that waits behind a slow one is stopped just once by a change in between" {
  play(() => {
    lea = lead_of()
    tab = lea.open()
    tab.set_network(:late_reply(8s))
    for step in ["Claim a case", "Claim this case", "Clear the selection"] { tab.click(step) }
    lea.add_property("perfect")
    for step in ["odd", "Claim this case"] { tab.click(step) }
    wait(15s)
    expect lea.board().cases.size == 1
    tab.click("Claim this case")
    expect lea.board().cases.size == 2
  })
}

test "a save whose reply comes while its tab is hidden doesn't stop the next" {
  play(() => {
    lea = lead_of()
    lea.add_case("TT-")
    tab = lea.open("/cases/1")
    tab.set_network(:late_reply(8s))
    for step in ["Note", "Save changes"] { take_step(tab, step) }
    tab.hide()
    wait(15s)
    tab.show()
    tab.click("Mark as proved")
    expect lea.case(1).progress is :proved
  })
}
