// A screen that has been out of touch gets several changes at once.
import test_tabs { BrowserTab, css }
import server/scenarios { wait }
import ../../share/entries { Argument, Scope }
import ../../share/patterns { spelled }
import ../lab { Colleague, lead_of, odd }
import ../main { play }
import ./helpers { marks_shown, progress, while_offline }

with scenarios, test_tabs

test "an untouched case follows an edit that comes with the removal of a property it had marked" {
  play(() => {
    lea = lead_of()
    ann = lea.let_in("Ann")
    ann.add_case("T-T")
    tab = ann.open("/cases/1")
    while_offline(tab, () => {
      ann.revise_case(1, "TT-")
      ann.prove_case(1)
      lea.remove_property(odd)
    })

    expect marks_shown(tab) == ["True", "True"] and progress(tab) == ["Proved"]
    expect tab.is_visible("Mark as not proved") and not tab.is_visible("Save changes")

    // The new properties stop her first press.
    tab.type("Note", "By induction.")
    tab.click("Save changes")
    expect tab.screen().contains("this has changed") and not tab.is_visible("Keep mine")
    tab.click("Save changes")
    expect ann.case(1).scope == Scope { pattern: spelled("TT-"), note: "By induction." }
    expect ann.case(1).progress is :proved
  })
}

test "so does an impossibility's open editor" {
  play(() => {
    lea = lead_of()
    ann = lea.let_in("Ann")
    ann.add_impossibility("T-T")
    tab = ann.open("/impossibilities/1")
    tab.click("Edit")
    while_offline(tab, () => {
      ann.revise_impossibility(1, "TT-")
      lea.remove_property(odd)
    })

    expect marks_shown(tab) == ["True", "True"]
  })
}

// ## Every screen that has marks to pick

type Picker = own_case | colleagues_case | impossibility

// Ann has a case and an impossibility with these marks. Returns Lea, Ann and the picker's tab.
fn open_picker(picker: Picker, letters: Str) -> (Colleague, Colleague, BrowserTab) {
  lea = lead_of()
  ann = lea.let_in("Ann")
  ann.add_case(letters)
  ann.add_impossibility(letters)
  tab = match picker {
    :own_case => ann.open("/cases/1")
    :colleagues_case => lea.open("/cases/1")
    :impossibility => ann.open("/impossibilities/1")
  }

  if picker is :impossibility { tab.click("Edit") }
  (lea, ann, tab)
}

fn revise_both(ann: Colleague, letters: Str) {
  ann.revise_case(1, letters)
  ann.revise_impossibility(1, letters)
}

test "a screen with no marks changed shows the saved ones, whatever it missed, and however" {
  play(() => {
    (picker, before, after) = (each(Picker.all), each("T-T", "--F", "FT-"), each("TT-", "F--"))
    (lea, ann, tab) = open_picker(picker, before)
    how = each("in step", "hidden", "offline", "offline, with a new property", "tried and undone")
    if how == "tried and undone" and before == "FT-" { return }
    if how == "tried and undone" {
      for mark in ["simple: False", "simple: Either"] { tab.click(mark) }
    }

    if how == "hidden" { tab.hide() } else if how != "in step" { tab.set_network(:offline) }
    revise_both(ann, after)
    wait(2s)
    lea.remove_property(odd)
    if how == "offline, with a new property" { lea.add_property("perfect") }
    tab.show()
    tab.set_network(:ok)
    wait(5s)

    saved = lea.board().properties.map(it => Text(spelled(after).marks[it.slot].label))
    expect marks_shown(tab) == saved
    if picker is :impossibility {
      told = ann.deeds()
      for _ in 0..2 {
        if tab.is_visible("Save changes") { tab.click("Save changes") }
      }

      expect ann.deeds() == told
    }

    expect not tab.is_visible("Save changes")
  })
}

test "the marks and the words that were changed there are kept, less a mark with no property" {
  play(() => {
    (picker, picks) = (each(Picker.own_case, :impossibility), each(true, false))
    (lea, ann, tab) = open_picker(picker, "T-T")
    lea.add_case("---")  // So that no edit uncovers anything.
    tab.type(if picker is :own_case { "Note" } else { "Reason" }, "By Burnside.")
    if picks { tab.click("abelian: False") }
    while_offline(tab, () => {
      revise_both(ann, "TT-")
      lea.remove_property(odd)
    })

    expect marks_shown(tab) == if picks { ["False", "Either"] } else { ["True", "True"] }
    tab.click("Save changes")
    expect tab.is_visible("Keep mine") == picks
    if picks { tab.click("Keep mine") }

    // One more press is stopped for the new properties.
    for _ in 0..2 { tab.click("Save changes") }
    pattern = spelled(if picks { "F--" } else { "TT-" })
    if picker is :own_case {
      expect ann.case(1).scope == Scope { pattern, note: "By Burnside." }
    } else {
      expect ann.impossibility(1).argument == Argument { pattern, reason: "By Burnside." }
    }
  })
}

test "someone whose only change was to mark a property that's been removed has nothing to save" {
  play(() => {
    (lea, ann, tab) = open_picker(:own_case, "T--")
    tab.click("odd: True")
    is_edited = each(true, false)
    while_offline(tab, () => {
      if is_edited { revise_both(ann, "TT-") }
      lea.remove_property(odd)
    })

    expect marks_shown(tab) == ["True", if is_edited { "True" } else { "Either" }]
    expect not tab.is_visible("Save changes")
  })
}
