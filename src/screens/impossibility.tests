import test_tabs { css }
import server/scenarios { becomes_true, wait }
import ../lab { Colleague, lead_of, under_way }
import ../main { play }
import ./helpers { banner, progress, while_offline }

with scenarios, test_tabs

test "the lead objects, the author answers, and the lead accepts" {
  play(() => {
    people = under_way()
    (leas, bos) = (people.lea.open("/impossibilities/2"), people.bo.open("/impossibilities/2"))
    expect not bos.is_visible("Accept") and not leas.is_visible("Edit")
    expect leas.is_visible("Said not to occur (1 combination)")
    leas.click("Reject")
    leas.type("Your objection", "Consider S3.")
    leas.click("Reject it")
    expect becomes_true(5s, () => bos.is_visible("Consider S3."))

    bos.click("Edit")
    bos.type("Reason", "S3 fails the hypothesis.")
    bos.click("Save changes")
    expect bos.texts(css("aside .badge")) == ["Awaiting the lead"]

    // The argument has changed under the lead's eyes, so their first press is stopped.
    expect becomes_true(5s, () => leas.is_visible("S3 fails the hypothesis."))
    leas.click("Accept")
    expect leas.texts(css("#cell-1-3")) == ["∅?"]
    leas.click("Accept")
    expect leas.texts(css("#cell-1-3")) == ["∅"]
  })
}

test "withdrawing an accepted impossibility opens its gap again" {
  play(() => {
    people = under_way()
    people.lea.accept(2)
    tab = people.bo.open("/impossibilities/2")
    for button in ["Withdraw", "Withdraw it"] { tab.click(button) }
    expect tab.is_visible("Still uncovered: 2 of the 8 combinations.")
  })
}

// Lea has accepted Ann's Impossibility 1 (abelian, simple), the plan's only entry.
fn accepted() -> (Colleague, Colleague) {
  lea = lead_of()
  ann = lea.let_in("Ann")
  ann.add_impossibility("TT-")
  lea.accept(1)
  (lea, ann)
}

test "an accepted impossibility that's been widened isn't accepted again at the first press" {
  play(() => {
    (lea, ann) = accepted()
    tab = lea.open("/impossibilities/1")
    ann.revise_impossibility(1, "---")
    wait(5s)
    tab.click("Accept")
    expect tab.screen().contains("this has changed") and progress(tab) == ["Awaiting the lead"]
    expect banner(lea.open()).first() == "Not complete"
    tab.click("Accept")
    expect progress(tab) == ["Accepted"] and banner(lea.open()).first() == "Complete and proved"
  })
}

test "nor is one that comes back to the lead together with a new theorem" {
  play(() => {
    (lea, ann) = accepted()
    tab = lea.open("/impossibilities/1")
    while_offline(tab, () => {
      ann.revise_impossibility(1, "TT-", "By Burnside.")
      lea.set_heading("Odd order", "G is cyclic.")
    })

    expect tab.is_visible("By Burnside.") and tab.is_visible("G is cyclic.")
    tab.click("Accept")
    expect lea.impossibility(1).verdict is :pending
    tab.click("Accept")
    expect lea.impossibility(1).verdict is :accepted
  })
}

test "nor is one that was widened while the reply to accepting it was on its way" {
  play(() => {
    lea = lead_of()
    ann = lea.let_in("Ann")
    ann.add_impossibility("TT-")
    tab = lea.open("/impossibilities/1")
    tab.set_network(:late_reply(8s))
    tab.click("Accept")
    wait(2s)
    ann.revise_impossibility(1, "---")
    wait(15s)
    tab.click("Accept")
    expect lea.impossibility(1).verdict is :pending
    tab.click("Accept")
    expect lea.impossibility(1).verdict is :accepted
  })
}
