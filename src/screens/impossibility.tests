import test_tabs { css }
import server/scenarios { becomes_true }
import ../lab { lead_of, under_way }
import ../main { play }
import ./helpers { progress, question }

with scenarios, test_tabs

test "the lead objects, the author answers, and the lead accepts" {
  play(() => {
    people = under_way()
    (leas, bos) = (people.lea.open("/impossibilities/2"), people.bo.open("/impossibilities/2"))
    expect not bos.is_visible("Accept") and not leas.is_visible("Edit")
    expect leas.is_visible("Said not to occur (1 combination)")
    leas.click("Reject")
    leas.type("Your objection", "Consider S3.")
    leas.click("Reject it")
    expect becomes_true(5s, () => bos.is_visible("Consider S3."))

    bos.click("Edit")
    bos.type("Reason", "S3 fails the hypothesis.")
    bos.click("Save changes")
    expect bos.texts(css("aside .badge")) == ["Awaiting the lead"]

    // The argument has changed under the lead's eyes, so their first press is stopped.
    expect becomes_true(5s, () => leas.is_visible("S3 fails the hypothesis."))
    leas.click("Accept")
    expect leas.texts(css("#cell-1-3")) == ["∅?"]
    leas.click("Accept")
    expect leas.texts(css("#cell-1-3")) == ["∅"]
  })
}

test "withdrawing an accepted impossibility opens its gap again" {
  play(() => {
    people = under_way()
    people.lea.accept(2)
    tab = people.bo.open("/impossibilities/2")
    for button in ["Withdraw", "Withdraw it"] { tab.click(button) }
    expect tab.is_visible("Still uncovered: 2 of the 8 combinations.")
  })
}

test "an author is asked before a withdrawal, which can leave both tables empty" {
  play(() => {
    lea = lead_of()
    ann = lea.let_in("Ann")
    ann.add_impossibility("F--")
    lea.accept(1)
    tab = ann.open("/impossibilities/1")
    tab.click("Withdraw")
    expect question(tab)
      == ["Withdraw Impossibility 1?", "Whatever only it covers will be a gap again."]
    tab.press("escape")
    expect progress(tab) == ["Accepted"] and lea.impossibility(1).verdict is :accepted

    for button in ["Withdraw", "Withdraw it"] { tab.click(button) }
    tab.visit("/plans/{ann.plan_id}/impossibilities/1")
    expect tab.is_visible("There's no Impossibility 1")
    tab.click("Impossibilities")
    expect tab.is_visible("Nothing has been called impossible yet.")
    tab.click("Cases")
    expect tab.is_visible("Nobody has claimed a case yet. Pick one on the grid.")
  })
}
