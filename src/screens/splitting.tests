// Splitting a case from its screen.
import test_tabs { BrowserTab, css }
import server/scenarios { becomes_true, kill, start, wait }
import ../../share/wording { describe }
import ../lab { Colleague, Lab, half_proved, left_behind, simple }
import ../main { play }
import ./helpers { banner, choose, progress }

with scenarios, test_tabs

fn offered(tab: BrowserTab) -> List<Text> { tab.texts(css(".splitting [aria-pressed]")) }

fn split_by(tab: BrowserTab, name: Str) {
  for button in ["Split by {name}", "Split it"] { tab.click(button) }
}

fn summary(colleague: Colleague) -> List<Text> {
  shown = colleague.board()
  shown.cases.map(case => {
    marks = describe(shown.properties, case.scope.pattern)
    "{case.number} ({marks}) {case.owner.name}, {case.progress.label()}. {case.scope.note}".trim()
  })
}

fn complete_with(left: Int) -> List<Text> {
  ["Complete", "Everything is covered, with {left} combinations still to prove."]
}

test "an owner sees the halves, splits her case with no gap, and is linked to the new one" {
  play(() => {
    Lab { lea, ann, bo: _ } = half_proved()
    (tab, told) = (ann.open("/cases/1"), lea.deeds())
    expect offered(tab) == ["simple", "odd"] and not tab.is_visible("Split it")
    tab.click("Split by simple")
    expect tab.texts(css(".splitting :is(dt, dd)"))
      == ["Case 1", "abelian, simple", "A new case", "abelian, not simple"]
    expect tab.count(css(".report, .at-risk")) == 0 and lea.deeds() == told

    tab.click("Split it")
    expect tab.count(css(".report, .at-risk, dialog.confirm")) == 0
    expect tab.texts(css("#entry-title")) == ["Case 1"] and offered(tab) == ["odd"]
    expect tab.is_visible("The other half is now Case 3.") and tab.is_focused("Case 3")
    expect not tab.is_visible("Save changes") and not tab.is_visible("Split it")
    tab.type("Note", "Not saved yet.")
    tab.click("Case 3")
    expect tab.texts(css("#entry-title")) == ["Case 3"] and tab.value("Note") == "By induction."
    expect tab.count(css(".other-half")) == 0

    if each(true, false) {
      kill()
      start([])
    }

    expect summary(lea) == [
      "1 (abelian, simple) Ann, In progress. By induction.",
      "2 (not abelian) Lea, Proved.",
      "3 (abelian, not simple) Ann, In progress. By induction.",
    ]
    expect banner(lea.open()) == complete_with(4)
    expect lea.deeds()
      == told + ["Ann split Case 1 into Case 1 (abelian, simple) and Case 3 (abelian, not simple)"]
    expect lea.remove_property(1) fails e and e.message.starts_with("“simple” can't be changed")
  })
}

test "each half is edited and marked by itself, and a single combination isn't offered a split" {
  play(() => {
    ann = half_proved().ann
    first = ann.open("/cases/1")
    split_by(first, "simple")
    second = ann.open("/cases/3")
    second.type("Note", "By Sylow.")
    for button in ["Save changes", "Mark as proved"] { second.click(button) }
    expect banner(ann.open()) == complete_with(2)

    split_by(first, "odd")
    expect summary(ann) == [
      "1 (abelian, simple, odd) Ann, In progress. By induction.",
      "2 (not abelian) Lea, Proved.",
      "3 (abelian, not simple) Ann, Proved. By Sylow.",
      "4 (abelian, simple, not odd) Ann, In progress. By induction.",
    ]
    expect first.count(css(".splitting")) == 0
    first.click("Mark as proved")
    expect progress(first) == ["Proved"]
    first.click("Case 4")
    expect progress(first) == ["In progress"] and first.count(css(".splitting")) == 0
  })
}

test "both halves of a proved case are proved, until one is unmarked" {
  play(() => {
    Lab { lea, ann, bo: _ } = half_proved()
    ann.prove_case(1)
    tab = lea.open("/cases/2")
    split_by(tab, "odd")
    expect summary(lea)[1..]
      == ["2 (not abelian, odd) Lea, Proved.", "3 (not abelian, not odd) Lea, Proved."]
    expect progress(tab) == ["Proved"] and banner(ann.open())[0] == "Complete and proved"
    for button in ["Case 3", "Mark as not proved"] { tab.click(button) }
    expect progress(tab) == ["In progress"] and progress(lea.open("/cases/2")) == ["Proved"]
    expect banner(ann.open()) == complete_with(2)
  })
}

test "both halves cite what the case did, and follow it in the outline" {
  play(() => {
    ann = half_proved().ann
    tab = ann.open("/cases/1")
    choose(tab, "Case 2")
    for button in ["Save changes", "Mark as proved"] { tab.click(button) }
    split_by(tab, "simple")
    for half in [tab, ann.open("/cases/3")] {
      expect half.texts(css(".citations a")) == ["Case 2"] and progress(half) == ["Proved"]
    }

    expect ann.open("/cases/2").texts(css(".cited-by a")) == ["Case 1", "Case 3"]
    expect ann.open("/outline").texts(css(".step strong")) == ["Case 2", "Case 1", "Case 3"]
  })
}

test "a split can be canceled, and isn't offered while there are unsaved changes" {
  play(() => {
    ann = half_proved().ann
    (tab, saved) = (ann.open("/cases/1"), ann.board())
    tab.click("Split by odd")
    match each(0..3) {
      0 => tab.type("Note", "By Sylow.")
      1 => tab.click("simple: True")
      else => choose(tab, "Case 2")
    }

    expect not tab.is_visible("Split by odd") and not tab.is_visible("Split it")
    for button in ["Discard changes", "Cancel"] { tab.click(button) }
    expect tab.is_visible("Split by odd") and not tab.is_visible("Split it")
    expect ann.board() == saved
  })
}

test "a split isn't offered of someone else's case, or of one that's set aside" {
  play(() => {
    Lab { lea, ann: _, bo } = left_behind()
    lea.set_aside(1)
    lea.admit(bo)
    expect offered(lea.open("/cases/2")).is_empty()
    tab = bo.open("/cases/1")
    expect offered(tab).is_empty()
    tab.click("Take it up again")
    expect offered(tab) == ["simple"]
  })
}

test "a split by a property that has just been removed is refused, and she's told why" {
  play(() => {
    Lab { lea, ann, bo: _ } = half_proved()
    (tab, saved) = (ann.open("/cases/1"), ann.board().cases)
    tab.set_network(:late_request(2s))
    split_by(tab, "odd")
    lea.remove_property(2)
    expect becomes_true(10s, () => tab.screen().contains("The lead has just changed"))
    expect becomes_true(10s, () => offered(tab) == ["simple"])
    expect tab.screen().contains("The lead has just changed") and ann.board().cases == saved
  })
}

test "a choice doesn't pass to a new property that takes the same slot" {
  play(() => {
    Lab { lea, ann, bo: _ } = half_proved()
    tab = ann.open("/cases/1")
    tab.click("Split by odd")
    lea.remove_property(2)
    lea.add_property("perfect")
    wait(5s)
    expect offered(tab) == ["simple", "perfect"] and not tab.is_visible("Split it")
  })
}

test "a split whose reply is lost is made once, and still links to the new half" {
  play(() => {
    ann = half_proved().ann
    tab = ann.open("/cases/1")
    tab.set_network(:lost_reply(1))
    split_by(tab, "odd")
    expect becomes_true(30s, () => tab.is_visible("The other half is now Case 3."))
    expect ann.board().cases.size == 3
  })
}

test "an edit that was begun in another window doesn't silently undo a split" {
  play(() => {
    ann = half_proved().ann
    tab = ann.open("/cases/1")
    tab.type("Note", "By Sylow.")
    ann.split_case(1, simple)
    wait(5s)
    tab.click("Save changes")
    expect summary(ann)[0].starts_with("1 (abelian, simple) Ann")
  })
}
