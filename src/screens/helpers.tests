// How the scenes read a screen, and the steps that several of them take there.
import test_tabs { BrowserTab, css }
import server/scenarios { wait }

// ## Reading

// The heading and the sentence beside the grid.
pub fn banner(tab: BrowserTab) -> List<Text> { tab.texts(css(".plan-status :is(h2, p)")) }

// The badge beside the title on an entry's screen.
pub fn progress(tab: BrowserTab) -> List<Text> { tab.texts(css("#entry-title + .badge")) }

// The question that's waiting to be confirmed, and its detail.
pub fn question(tab: BrowserTab) -> List<Text> { tab.texts(css("dialog.confirm :is(h2, p)")) }

// As in ["True", "Either"], for each property in turn.
pub fn marks_shown(tab: BrowserTab) -> List<Text> { tab.texts(css(".picker [aria-pressed=true]")) }

// ## Steps

pub const citation_search = "Cite a case or an impossibility"

// Chooses the first entry that the search for a citation finds. Nothing is saved yet.
pub fn choose(tab: BrowserTab, title: Str) {
  tab.type(citation_search, title)
  tab.press_in(citation_search, "enter")
}

// Goes as far as the question that the lead has to confirm.
pub fn begin_setting_aside(tab: BrowserTab, reason: Str = "Lemma 3 is false.") {
  tab.click("Set aside")
  tab.type("Your reason", reason)
  tab.click("Continue")
}

// All of `change` reaches the tab at once, when it's back in touch.
pub fn while_offline(tab: BrowserTab, change: fn()) {
  tab.set_network(:offline)
  change()
  tab.set_network(:ok)
  wait(5s)
}
