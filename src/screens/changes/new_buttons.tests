// A change stops the next press even if the button only came with that change.
import test_tabs
import server/scenarios { wait }
import ../../lab { Colleague, Lab, lab_of_three, lead_of }
import ../../main { play }
import ../helpers { banner, progress, while_offline }
import ./errands { Errand, run_errand, setting_aside }

with scenarios, test_tabs

// Lea has accepted Ann's Impossibility 1 (abelian, simple), the plan's only entry.
fn accepted() -> (Colleague, Colleague) {
  lea = lead_of()
  ann = lea.let_in("Ann")
  ann.add_impossibility("TT-")
  lea.accept(1)
  (lea, ann)
}

test "an accepted impossibility that's been widened isn't accepted again at the first press" {
  play(() => {
    (lea, ann) = accepted()
    tab = lea.open("/impossibilities/1")
    ann.revise_impossibility(1, "---")
    wait(5s)
    tab.click("Accept")
    expect tab.screen().contains("this has changed") and progress(tab) == ["Awaiting the lead"]
    expect banner(lea.open()).first() == "Not complete"
    tab.click("Accept")
    expect progress(tab) == ["Accepted"] and banner(lea.open()).first() == "Complete and proved"
  })
}

test "nor is one that comes back to the lead together with a new theorem" {
  play(() => {
    (lea, ann) = accepted()
    tab = lea.open("/impossibilities/1")
    while_offline(tab, () => {
      ann.revise_impossibility(1, "TT-", "By Burnside.")
      lea.set_heading("Odd order", "G is cyclic.")
    })

    expect tab.is_visible("By Burnside.") and tab.is_visible("G is cyclic.")
    tab.click("Accept")
    expect lea.impossibility(1).verdict is :pending
    tab.click("Accept")
    expect lea.impossibility(1).verdict is :accepted
  })
}

type Ruling = unrecorded | pending | accepted | rejected

// Ann records or rewrites Impossibility 1, and Lea rules on it.
fn argue(people: Lab, letters: Str, ruling: Ruling) {
  if ruling is :unrecorded { return }
  if people.ann.board().impossibilities.is_empty() {
    people.ann.add_impossibility(letters)
  } else {
    people.ann.revise_impossibility(1, letters)
  }

  if ruling is :accepted { people.lea.accept(1) }
  if ruling is :rejected { people.lea.reject(1) }
}

test "a verdict is stopped once, whatever the verdict was and whoever led the plan before" {
  play(() => {
    (people, before) = (lab_of_three(), each(Ruling.all))
    (after, steps): (Ruling, List<Text>) = each(
      (:pending, ["Accept"]),
      (:rejected, ["Accept"]),
      (:accepted, ["Reject", "Your objection", "Reject it"]),
    )
    decider = if each(true, false) { people.lea } else { people.bo }
    argue(people, "TT-", before)
    errand = Errand { screen: "/impossibilities/1", steps }
    outcome = run_errand(decider, errand, :all_at_once, () => {
      if before is :unrecorded or each(true, false) { people.lea.add_property("perfect") }
      argue(people, "T--", after)
      people.lea.hand_lead_to(decider)
    })

    expect outcome is :stopped_once
  })
}

type Stage = unclaimed | working | proved | set_aside

// Bo claims or rewrites Case 1, and it gets this far. He ends up on the team.
fn work(people: Lab, letters: Str, stage: Stage) {
  if stage is :unclaimed { return }
  Lab { lea, bo, .. } = people
  if bo.board().cases.is_empty() { bo.add_case(letters) }
  if bo.case(1).progress is :set_aside(_) { bo.take_up(1) }
  bo.revise_case(1, letters)
  if stage is :working { return }
  bo.prove_case(1)
  if stage is :proved { return }
  bo.leave()
  lea.set_aside(1)
  lea.admit(bo)
}

test "an owner is stopped once, whatever had become of their case before" {
  play(() => {
    (people, before, alters_terms) = (lab_of_three(), each(Stage.all), each(true, false))
    (after, steps): (Stage, List<Text>) = each(
      (:working, ["Mark as proved"]),
      (:working, ["Split by odd", "Split it"]),
      (:working, ["Note", "Save changes"]),
      (:working, ["Withdraw", "Withdraw it"]),
      (:proved, ["Mark as not proved"]),
      (:set_aside, ["Take it up again"]),
      (:set_aside, ["Withdraw", "Withdraw it"]),
    )

    // A withdrawal only depends on the case, and an edit begun after the change only on the terms.
    is_case_changed = before is not :unclaimed and steps[0] != "Note"
    if not (is_case_changed or (alters_terms and steps[0] != "Withdraw")) { return }

    work(people, "TTT", before)
    errand = Errand { screen: "/cases/1", steps }
    outcome = run_errand(people.bo, errand, :all_at_once, () => {
      if alters_terms { people.lea.add_property("perfect") }
      work(people, "T--", after)
    })

    expect outcome is :stopped_once
  })
}

test "setting aside is stopped once, whatever had become of the case before" {
  play(() => {
    (people, before) = (lab_of_three(), each(Stage.all))
    work(people, "TTT", before)
    outcome = run_errand(people.lea, setting_aside, :all_at_once, () => {
      if before is :unclaimed or each(true, false) { people.lea.add_property("perfect") }
      work(people, "T--", :proved)
      people.bo.leave()
    })

    expect outcome is :stopped_once
  })
}

test "a claim is stopped once if the grid itself came with the change" {
  play(() => {
    lea = lead_of([])
    errand = Errand { screen: "", steps: ["Claim a case", "Claim this case"] }
    outcome = run_errand(lea.let_in("Ann"), errand, :all_at_once, () => lea.add_property("odd"))
    expect outcome is :stopped_once
  })
}

test "a property's editor closes when its user is no longer the lead" {
  play(() => {
    Lab { lea, bo, .. } = lab_of_three()
    tab = lea.open("/setup")
    tab.click("Edit odd")
    lea.hand_lead_to(bo)
    wait(5s)
    expect not tab.is_visible("Save property") and not tab.is_visible("Remove odd")
    tab.click("Team")
    expect tab.is_visible("On the team")
  })
}

test "removing a reworded property is stopped once, even if it couldn't be removed before" {
  play(() => {
    (people, name) = (lab_of_three(), each("odd", "even"))
    remover = if each(true, false) { people.lea } else { people.bo }
    people.ann.add_case(each("--T", "---"))
    errand = Errand { screen: "/setup", steps: ["Remove {name}"] }
    outcome = run_errand(remover, errand, :all_at_once, () => {
      people.ann.withdraw_case(1)
      people.lea.rename_property(2, name, definition: "Of its order.")
      people.lea.hand_lead_to(remover)
    })

    expect outcome is :stopped_once
  })
}
