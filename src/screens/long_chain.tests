// A plan with a case for each of 64 combinations, in which each cites the 20 before it.
import test_tabs { css }
import server/scenarios
import ../../share/entries { Entry }
import ../../share/wording { case_list }
import ../lab { Colleague, lead_of }
import ../main { play }
import ./helpers { banner, choose, question }

with scenarios, test_tabs

// All but Case 1 are marked proved.
pub fn long_chain() -> Colleague {
  lea = lead_of(["a", "b", "c", "d", "e", "f"])
  for number in 1..=64 {
    letters = List.filled_by(6, slot => if ((number - 1) >> slot) & 1 == 1 { "T" } else { "F" })
    cited = List.filled_by(min(number - 1, 20), back => Entry.case(number - 1 - back))
    lea.add_case(letters.join(""), cited: cited.reversed())
    if number > 1 { lea.prove_case(number) }
  }

  lea
}

test "all 64 cases stand or fall with the first" {
  set_time_limit(5m)
  play(() => {
    lea = long_chain()
    tab = lea.open()
    expect banner(tab)
      == ["Complete", "Everything is covered, with 64 combinations still to prove."]
    lea.prove_case(1)
    tab.reload()
    expect banner(tab)[0] == "Complete and proved"
    tab.click("Outline")
    expect tab.texts(css(".step strong")) == List.filled_by(64, at => "Case {at + 1}")

    tab.visit("/plans/{lea.plan_id}/cases/64")
    expect tab.texts(css(".citations a")) == List.filled_by(20, at => "Case {at + 44}")
    choose(tab, "Case 43")
    expect tab.is_visible("A case can cite up to 20. Drop one to cite another.")
    expect tab.count(css(".citations li")) == 20 and not tab.is_visible("Save changes")

    first = lea.open("/cases/1")
    first.click("Mark as not proved")
    others = case_list(List.filled_by(63, at => at + 2))
    expect question(first)[1] == "{others} would stop counting as proved."
    first.click("Unmark it")
    expect lea.board().cases.count(it => it.progress is :conditional) == 63
  })
}
