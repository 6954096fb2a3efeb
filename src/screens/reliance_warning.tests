// Whoever would stop other cases counting as proved is told of them first.
import test_tabs { BrowserTab, css }
import server/scenarios { wait }
import ../../share/coverage
import ../lab { Lab, leaning, overlapping }
import ../main { play }
import ./helpers { banner, begin_setting_aside, choose, progress, question }

with scenarios, test_tabs

fn narrow_case_1(anns: BrowserTab) {
  for button in ["simple: False", "Save changes"] { anns.click(button) }
  expect question(anns) == ["Save these changes?", "Case 2 would stop counting as proved."]
  anns.click("Save anyway")
}

test "a narrowing breaks a citation, and renewing that clears the mark" {
  play(() => {
    Lab { lea, ann, bo } = leaning()
    anns = ann.open("/cases/1")
    narrow_case_1(anns)
    expect progress(anns) == ["Proved"]
    bos = bo.open()
    expect bos.texts(css(".broken li div")) == ["Case 2's citation of Case 1 is broken."]
    expect banner(bos) == ["Complete", "Everything is covered, with 2 combinations still to prove."]

    bos.click(css(".broken a"))
    expect progress(bos) == ["Conditional"]
    for button in ["Renew Case 1", "Save changes"] { bos.click(button) }
    expect progress(bos) == ["In progress"]
    expect lea.open("/history").texts(css(".history p")).first()
      == "Bo renewed Case 2's citation of Case 1, which cleared its proved mark"
    bos.click("Mark as proved")
    expect banner(lea.open())[0] == "Complete and proved"
  })
}

test "a citation mends by itself, but one of a withdrawn case can only be dropped" {
  play(() => {
    Lab { lea, ann, bo } = leaning()
    (anns, saved) = (ann.open("/cases/1"), bo.case(2))
    narrow_case_1(anns)
    for button in ["simple: Either", "Save changes"] { anns.click(button) }
    expect progress(anns) == ["In progress"]
    expect lea.open("/cases/2").texts(css(".citations li")) == ["Case 1 Waiting on it abelian"]
    anns.click("Mark as proved")
    expect banner(lea.open())[0] == "Complete and proved" and bo.case(2) == saved

    anns.click("Withdraw")
    expect question(anns) == [
      "Withdraw Case 1?",
      "That will uncover 1 combination (abelian, not simple). Case 2 would stop counting as proved.",
    ]
    anns.click("Withdraw it")
    bos = bo.open("/cases/2")
    expect progress(bos) == ["Conditional"] and not bos.is_visible("Renew Case 1")
    for button in ["Drop Case 1", "Save changes"] { bos.click(button) }
    expect progress(bos) == ["In progress"]
  })
}

// Lea's Case 3 cites Ann's Impossibility 1, which she has accepted.
fn ruled_out() -> Lab {
  people = overlapping()
  people.ann.add_impossibility("FT")
  people.lea.accept(1)
  people.lea.cite(3, :impossibility(1))
  people
}

test "editing a cited impossibility makes a case wait until the lead accepts it again" {
  play(() => {
    Lab { lea, ann, bo } = ruled_out()
    (anns, watching) = (ann.open("/impossibilities/1"), bo.open("/cases/3"))
    expect progress(watching) == ["Proved"]
    for button in ["Edit", "Save changes"] { anns.click(button) }
    expect question(anns).is_empty()

    anns.click("Edit")
    anns.type("Reason", "By Burnside.")
    anns.click("Save changes")
    expect question(anns) == ["Send it back to the lead?", "Case 3 would stop counting as proved."]
    anns.click("Save anyway")
    wait(5s)
    expect progress(watching) == ["Conditional"]
    expect watching.texts(css(".citations .badge")) == ["Waiting on it"]
    lea.accept(1)
    wait(5s)
    expect progress(watching) == ["Proved"]
  })
}

test "rejecting or withdrawing a cited impossibility asks first, and goes by the answer" {
  play(() => {
    Lab { lea, ann, bo: _ } = ruled_out()
    (is_rejecting, goes_on) = (each(true, false), each(true, false))
    tab = (if is_rejecting { lea } else { ann }).open("/impossibilities/1")
    if is_rejecting {
      tab.click("Reject")
      tab.type("Your objection", "Consider A5.")
    }

    tab.click(if is_rejecting { "Reject it" } else { "Withdraw" })
    expect question(tab)[1].ends_with("Case 3 would stop counting as proved.")
    if goes_on { tab.click(css("dialog.confirm .danger")) } else { tab.press("escape") }
    expect (lea.case(3).progress is :conditional) == goes_on
  })
}

test "unmarking, widening, dropping and citing an unproved case each ask first" {
  play(() => {
    Lab { lea, ann, bo } = leaning()
    lea.cite(3, :case(2))
    ann.add_case("TT")
    tab = bo.open("/cases/2")
    step = each("Mark as not proved", "simple: Either", "Drop Case 1", "Case 4")
    if step == "Case 4" { choose(tab, step) } else { tab.click(step) }
    if step != "Mark as not proved" { tab.click("Save changes") }
    expect question(tab)[1] == "Case 3 would stop counting as proved."
    expect lea.case(3).progress is :proved
    tab.click(css("dialog.confirm .primary"))
    expect lea.case(3).progress is :conditional
  })
}

test "an edit that stops no other case asks nothing" {
  play(() => {
    ann = leaning().ann
    tab = ann.open("/cases/1")
    tab.type("Note", "By induction.")
    choose(tab, "Case 3")
    tab.click("Save changes")
    expect ann.case(1).scope.cited_cases() == [3] and ann.case(2).progress is :proved
  })
}

test "a split that breaks a citation asks first, and goes by the answer" {
  play(() => {
    (Lab { lea, ann, bo: _ }, goes_on) = (leaning(), each(true, false))
    lea.cite(3, :case(2))
    tab = ann.open("/cases/1")
    for button in ["Split by simple", "Split it"] { tab.click(button) }
    expect question(tab) == ["Split Case 1?", "Cases 2 and 3 would stop counting as proved."]
    if goes_on { tab.click("Split anyway") } else { tab.press("escape") }
    expect tab.is_visible("The other half is now Case 4.") == goes_on
    expect lea.open("/cases").texts(css("tbody .badge"))
      == if goes_on {
        ["Proved", "Conditional", "Conditional", "Proved"]
      } else {
        ["Proved", "Proved", "Proved"]
      }

    expect lea.open().is_visible("Taken twice") == goes_on
  })
}

test "a split asks nothing if the case keeps all that it was cited for" {
  play(() => {
    Lab { lea, ann, bo } = overlapping()
    cited_for = each("TT", "TF")
    ann.revise_case(1, cited_for)
    lea.cite(3, :case(1))
    ann.revise_case(1, "T-")
    ann.prove_case(1)
    tab = ann.open("/cases/1")
    for button in ["Split by simple", "Split it"] { tab.click(button) }
    expect question(tab).is_empty() == (cited_for == "TT")
    expect bo.case(3).progress is :proved
  })
}

test "the lead is told of every case that rests on the one that she sets aside" {
  play(() => {
    Lab { lea, ann, bo } = leaning()
    lea.cite(3, :case(2))
    ann.leave()
    expect banner(lea.open())[0] == "Complete and proved"
    tab = lea.open("/cases/1")
    begin_setting_aside(tab)
    expect question(tab)[1]
      == "That will uncover 1 combination (abelian, not simple). You can't undo it. "
        + "Cases 2 and 3 would stop counting as proved."
    for button in ["Set it aside", "Cases"] { tab.click(button) }
    expect tab.texts(css("tbody .badge")) == ["Set aside", "Conditional", "Conditional"]
    expect banner(lea.open())[0] == "Not complete"
    expect lea.set_heading("Odd order", "G is cyclic.") fails e
      and e.message.starts_with("The theorem can't be reworded")

    bo.leave()
    expect coverage.gaps(lea.board()) == [0b01]
    lea.set_aside(2)
  })
}

test "a case that comes to rely on it while the question is open is asked about too" {
  play(() => {
    Lab { lea, ann, bo: _ } = leaning()
    tab = ann.open("/cases/1")
    tab.click("Mark as not proved")
    lea.cite(3, :case(1))
    wait(5s)
    tab.click("Unmark it")
    expect question(tab)[1] == "Cases 2 and 3 would stop counting as proved."
    expect ann.case(1).progress is :proved
    tab.click("Unmark it")
    expect ann.case(1).progress is :working
  })
}

test "a change isn't refused for a case that came to rely on it while it was on its way" {
  play(() => {
    Lab { lea, ann, bo: _ } = leaning()
    unmarking = ann.proving(1, is_proved: false)
    lea.cite(3, :case(1))
    ann.client.send(unmarking)
    expect lea.case(3).progress is :conditional
  })
}
