// The tests in this folder are of one rule, that a change stops the next press. Most of them send
// someone on an errand, and make a change on the way.
import test_tabs { BrowserTab }
import server/scenarios { wait }
import ../../lab { Colleague }
import ../helpers { choose, while_offline }

// Where someone is, and what they do there. Only the last step saves anything.
pub data Errand { screen: Text, steps: List<Text> }

pub const setting_aside = Errand {
  screen: "/cases/1",
  steps: ["Set aside", "Your reason", "Continue", "Set it aside"],
}

// `:before_any_step` tries the change before each step in turn. `:all_at_once` has the whole of it
// reach the screen before the first, so it may bring the errand's buttons with it.
pub type Arrival = before_any_step | all_at_once

pub type Outcome = saved | stopped_once

pub fn run_errand(user: Colleague, errand: Errand, arrival: Arrival, change: fn()) -> Outcome {
  changed_at = if arrival is :before_any_step { each(0..errand.steps.size) } else { 0 }
  tab = user.open(errand.screen)
  for step in errand.steps[..changed_at] { take_step(tab, step) }
  match arrival {
    :before_any_step => {
      change()
      wait(5s)
    }
    :all_at_once => while_offline(tab, change)
  }

  try_saving(user, tab, errand.steps, from: changed_at)
}

// Takes the steps that are left. If those save nothing, the screen has to say why, and a second
// press has to save.
pub fn try_saving(user: Colleague, tab: BrowserTab, steps: [Text], from: Size = 0) -> Outcome {
  before = user.board()
  for step in steps[from..] { take_step(tab, step) }
  if user.board() != before { return :saved }
  expect tab.screen().contains("this has changed")

  // A dialog has closed by now, and has to be opened again.
  ends_in_dialog = steps.last() is some("Withdraw it" | "Set it aside" | "Split anyway")
  for step in steps[steps.size - (if ends_in_dialog { 2 } else { 1 })..] { take_step(tab, step) }
  expect user.board() != before
  :stopped_once
}

// A step is the label of a field to fill in or of a button to press, or else "Cite".
pub fn take_step(tab: BrowserTab, label: Str) {
  if label is "Note" | "Reason" | "Your objection" | "Your reason" {
    tab.type(label, "See Gorenstein.")
  } else if label == "Cite" {
    choose(tab, "Impossibility 1")
  } else {
    tab.click(label)
  }
}
