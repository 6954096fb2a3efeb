// What someone has written beside the grid stays until it's saved.
import test_tabs { BrowserTab, css }
import server/scenarios { wait }
import ../../share/entries { Citation, Scope }
import ../../share/patterns { spelled }
import ../lab { Colleague, lead_of }
import ../main { play }
import ./helpers { choose, marks_shown }

with scenarios, test_tabs

test "a reason is still there after a look at the other tab" {
  play(() => {
    tab = lead_of().open()
    tab.click("Record an impossibility")
    tab.type("Reason", "By Feit and Thompson.")
    for button in ["I'll take it", "It's impossible"] { tab.click(button) }
    expect tab.value("Reason") == "By Feit and Thompson."
  })
}

test "Escape doesn't erase a note" {
  play(() => {
    tab = lead_of().open()
    tab.click("Claim a case")
    tab.type("Note", "By induction.")
    tab.press_in("Note", "escape")
    tab.click("Claim a case")
    expect tab.value("Note") == "By induction."
  })
}

test "a note that's too long stays to be shortened, and one that ends in a space is cleared" {
  set_time_limit(2m)
  play(() => {
    lea = lead_of()
    tab = lea.open()
    tab.click("Claim a case")
    tab.type("Note", "a".repeat(2_001))
    tab.click("Claim this case")
    expect tab.is_visible("Keep the note to 2,000 characters.") and lea.board().cases.is_empty()
    expect tab.value("Note") == "a".repeat(2_001)
    tab.type("Note", "a".repeat(2_000))
    tab.click("Claim this case")
    expect lea.case(1).scope.note == "a".repeat(2_000)

    tab.click("Claim a case")
    tab.type("Note", "By induction. ")
    tab.click("Claim this case")
    expect lea.case(2).scope.note == "By induction. " and not tab.is_visible("Claim this case")
    tab.click("Claim a case")
    expect tab.value("Note") == ""
  })
}

// What someone may do between writing and saving, short of leaving the screen.
type Detour = other_tab | escape | close | pick_cell | pick_mark | refused_save
type Detours = List<Detour> where it.size <= 4

fn take_detour(lea: Colleague, tab: BrowserTab, form: Form, detour: Detour) {
  match detour {
    :other_tab => for intent in ["I'll take it", "It's impossible", form.tab] { tab.click(intent) }
    :escape => tab.press_in(form.field, "escape")
    :close => tab.click("Clear the selection")
    :pick_cell => tab.click(css("#cell-0-0"))
    :pick_mark => tab.click("odd: False")
    :refused_save => {
      lea.set_heading("Odd order", "{lea.board().heading.theorem} And more.")
      wait(5s)
      tab.click(form.save)
    }
  }

  if detour is :escape | :close { tab.click(form.opener) }
}

table Form | opener: Str               | tab: Str          | field: Str | save: Str {
  note     | "Claim a case"            | "I'll take it"    | "Note"     | "Claim this case"
  reason   | "Record an impossibility" | "It's impossible" | "Reason"   | "Record as impossible"
}

test "what's written is saved after any detours, and only once" (form: Form, detours: Detours) {
  play(() => {
    lea = lead_of()
    tab = lea.open()
    tab.click(form.opener)
    tab.type(form.field, "See Gorenstein.")
    for detour in detours { take_detour(lea, tab, form, detour) }
    tab.click(form.save)
    board = lea.board()
    notes = board.cases.map(it => Text(it.scope.note))
    expect notes + board.impossibilities.map(it => Text(it.argument.reason)) == ["See Gorenstein."]
    tab.click(form.opener)
    expect tab.value(form.field) == ""
  })
}

test "after a change of tab and a reload, what was written is quoted" {
  play(() => {
    tab = lead_of().open()
    tab.click("Claim a case")
    tab.type("Note", "By induction.")
    tab.click("It's impossible")
    tab.reload()
    expect tab.screen().contains("You had typed: “By induction.”")
  })
}

test "a note that's saved after its panel was closed isn't offered again" {
  play(() => {
    lea = lead_of()
    tab = lea.open()
    tab.click("Claim a case")
    tab.type("Note", "By induction.")
    tab.set_network(:late_request(3s))
    for button in ["Claim this case", "Clear the selection"] { tab.click(button) }
    wait(10s)
    tab.click("Claim a case")
    expect lea.case(1).scope.note == "By induction." and tab.value("Note") == ""
  })
}

test "a slow reply to one claim leaves the next as it's being written" {
  play(() => {
    ann = lead_of().let_in("Ann")
    tab = ann.open()
    tab.click("Claim a case")
    tab.type("Note", "first")
    tab.set_network(each(:late_reply(8s), :late_request(8s)))
    for button in ["Claim this case", "Clear the selection", "Claim a case", "odd: True"] {
      tab.click(button)
    }

    tab.type("Note", "second")
    wait(15s)
    expect ann.case(1).scope == Scope { pattern: spelled("---"), note: "first" }
    expect marks_shown(tab) == ["Either", "Either", "True"] and tab.value("Note") == "second"
    tab.click("Claim this case")
    expect ann.case(2).scope == Scope { pattern: spelled("--T"), note: "second" }
    tab.click("Claim a case")
    expect tab.value("Note") == ""
  })
}

test "recording an impossibility leaves the citations that were chosen for a case" {
  play(() => {
    lea = lead_of()
    lea.add_case("T--")
    tab = lea.open()
    tab.click("Claim a case")
    choose(tab, "Case 1")
    tab.click("It's impossible")
    tab.type("Reason", "By Sylow.")
    for button in ["Record as impossible", "Claim a case", "Claim this case"] { tab.click(button) }
    expect lea.case(2).scope
      == Scope { pattern: spelled("---"), note: "", citations: [lea.citation_of(:case(1))] }
  })
}

// ## While a save is on its way

// What the panel holds. `cited` has the numbers of cases.
data Panel { is_open: Bool, form: Form, is_odd: Bool, text: Text, cited: List<Int> }

type PanelChange = close | open | other_tab | toggle_odd | write | erase | toggle_citation(Bool)
type PanelChanges = List<PanelChange> where it.size <= 4

// Takes the step if it can be taken, and makes the same change to the model.
fn change_panel(tab: BrowserTab, edit panel: Panel, step: PanelChange) {
  if panel.is_open == (step is :open) { return }
  match step {
    :close => {
      tab.click("Clear the selection")
      (panel.is_open, panel.is_odd) = (false, false)
    }
    :open => {
      tab.click(panel.form.opener)
      panel.is_open = true
    }
    :other_tab => {
      panel.form = if panel.form is :note { :reason } else { :note }
      tab.click(panel.form.tab)
    }
    :toggle_odd => {
      panel.is_odd = not panel.is_odd
      tab.click(if panel.is_odd { "odd: True" } else { "odd: Either" })
    }
    :write | :erase => {
      panel.text = if step is :write { "second" } else { "" }
      tab.type(panel.form.field, panel.text)
    }
    :toggle_citation(is_first) => if panel.form is :note {
      number = if is_first { 1 } else { 2 }
      if panel.cited.has(number) {
        tab.click("Drop Case {number}")
        panel.cited.retain(it => it != number)
      } else {
        choose(tab, "Case {number}")
        panel.cited = (panel.cited + [number]).sorted()
      }
    }
  }
}

// Presses the form's button with the text "first" and Case 1 chosen, and then takes the steps.
fn expect_only_saved_is_cleared(form: Form, steps: [PanelChange]) {
  lea = lead_of()
  for letters in ["T--", "F--"] { lea.add_case(letters) }
  tab = lea.open()
  tab.click("Claim a case")
  choose(tab, "Case 1")
  tab.click(form.tab)
  tab.type(form.field, "first")
  tab.set_network(:late_reply(20s))
  tab.click(form.save)

  pressed = Panel { is_open: true, form, is_odd: false, text: "first", cited: [1] }
  var panel = copy pressed
  for step in steps { change_panel(tab, edit panel, step) }
  wait(30s)

  board = lea.board()
  notes = board.cases[2..].map(it => Text(it.scope.note))
  expect notes + board.impossibilities.map(it => Text(it.argument.reason)) == ["first"]
  stays_open = panel.is_open and panel != pressed
  expect tab.is_visible(panel.form.save) == stays_open
  tab.click(if stays_open { "I'll take it" } else { "Claim a case" })
  expect marks_shown(tab) == ["Either", "Either", if panel.is_odd { "True" } else { "Either" }]
  expect tab.value("Note") == if panel.text == "first" { "" } else { panel.text }
  expect [1, 2].filter(it => tab.is_visible("Drop Case {it}"))
    == panel.cited.filter(it => form is :reason or it != 1)
}

test "a reply clears just what was saved, after any one step" {
  play(() => {
    step: PanelChange = each(
      :close,
      :open,
      :other_tab,
      :toggle_odd,
      :write,
      :erase,
      :toggle_citation(true),
      :toggle_citation(false),
    )
    expect_only_saved_is_cleared(each(Form.all), [step])
  })
}

test "a reply clears just what was saved, after any steps" (form: Form, steps: PanelChanges) {
  play(() => expect_only_saved_is_cleared(form, steps))
}

test "two claims that are on their way at once are each saved, and the panel then closes" {
  play(() => {
    lea = lead_of()
    lea.add_case("T--")
    tab = lea.open()
    tab.click("Claim a case")
    choose(tab, "Case 1")
    tab.type("Note", "first")
    tab.set_network(:late_reply(8s))
    for button in ["Claim this case", "odd: True"] { tab.click(button) }
    note = each("first", "second")
    tab.type("Note", note)
    wait(1s)
    tab.click("Claim this case")
    wait(15s)
    citations: List<Citation> = [lea.citation_of(:case(1))]
    expect lea.board().cases[1..].map(it => it.scope) == [
      Scope { pattern: spelled("---"), note: "first", citations },
      Scope { pattern: spelled("--T"), note, citations },
    ]
    tab.click("Claim a case")
    expect tab.value("Note") == "" and not tab.is_visible("Drop Case 1")
  })
}

test "pressing again while the reply is awaited saves nothing more" {
  play(() => {
    (lea, form) = (lead_of(), each(Form.all))
    tab = lea.open()
    tab.click(form.opener)
    tab.type(form.field, "first")
    tab.set_network(:late_reply(8s))
    tab.double_click(form.save)
    wait(2s)
    tab.click(form.save)
    wait(15s)
    expect lea.board().cases.size + lea.board().impossibilities.size == 1
    tab.reload()
    expect not tab.screen().contains("You had typed")
  })
}

test "a slow refusal is shown once and clears nothing, even if the panel has been closed" {
  play(() => {
    (lea, form) = (lead_of(), each(Form.all))
    tab = lea.open()
    tab.click(form.opener)
    tab.type(form.field, "first")
    tab.set_network(:late_request(8s))
    tab.click(form.save)
    if each(true, false) {
      for button in ["Clear the selection", form.opener] { tab.click(button) }
    }

    lea.add_property("perfect")
    wait(15s)
    expect tab.screen().split_text("changed").size == 2 and tab.value(form.field) == "first"
    tab.click(form.save)
    expect lea.board().cases.size + lea.board().impossibilities.size == 1
  })
}
