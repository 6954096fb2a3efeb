// A screen that has been out of touch gets several changes at once.
import test_tabs { BrowserTab, css }
import server/scenarios { wait }
import ../../share/entries { Scope }
import ../../share/patterns { spelled }
import ../lab { lead_of, odd }
import ../main { play }
import ./citing { progress }

with scenarios, test_tabs

fn while_offline(tab: BrowserTab, change: fn()) {
  tab.set_network(:offline)
  change()
  tab.set_network(:ok)
  wait(5s)
}

// As in ["True", "Either"], for each property in turn.
pub fn marks_shown(tab: BrowserTab) -> List<Text> { tab.texts(css(".picker [aria-pressed=true]")) }

test "an untouched case follows an edit that comes with the removal of a property it had marked" {
  play(() => {
    lea = lead_of()
    ann = lea.let_in("Ann")
    ann.add_case("T-T")
    tab = ann.open("/cases/1")
    while_offline(tab, () => {
      ann.revise_case(1, "TT-")
      ann.prove_case(1)
      lea.remove_property(odd)
    })

    expect marks_shown(tab) == ["True", "True"] and progress(tab) == ["Proved"]
    expect tab.is_visible("Mark as not proved") and not tab.is_visible("Save changes")

    // The new properties stop her first press.
    tab.type("Note", "By induction.")
    tab.click("Save changes")
    expect tab.screen().contains("this has changed") and not tab.is_visible("Keep mine")
    tab.click("Save changes")
    expect ann.case(1).scope == Scope { pattern: spelled("TT-"), note: "By induction." }
    expect ann.case(1).progress is :proved
  })
}

test "so does an impossibility's open editor" {
  play(() => {
    lea = lead_of()
    ann = lea.let_in("Ann")
    ann.add_impossibility("T-T")
    tab = ann.open("/impossibilities/1")
    tab.click("Edit")
    while_offline(tab, () => {
      ann.revise_impossibility(1, "TT-")
      lea.remove_property(odd)
    })

    expect marks_shown(tab) == ["True", "True"]
  })
}
