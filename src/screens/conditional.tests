// What counts as proved, once cases rely on each other.
import test_tabs { css }
import server/scenarios { wait }
import ../lab { Lab, expect_refusal, leaning, overlapping }
import ../main { play }
import ./helpers { banner, begin_setting_aside }

with scenarios, test_tabs

test "the grid, the banner, the card and the Team screen count a conditional case as in progress" {
  play(() => {
    Lab { lea: _, ann, bo } = overlapping()
    bo.cite(2, :case(1))
    bo.prove_case(2)
    tab = bo.open()
    three_left = "Everything is covered, with 3 combinations still to prove."
    expect banner(tab) == ["Complete", three_left]
    expect tab.texts(css("#cell-0-1.tone-claimed")) == ["2 Bo"]
    expect tab.texts(css(".my-cases li")) == ["simple Conditional Case 2"]
    tab.click("Cases")
    expect tab.texts(css("tbody .badge")) == ["In progress", "Conditional", "Proved"]
    tab.click("Team")
    expect tab.texts(css(".team li:last-child small")) == ["1 case, 0 proved"]
    tab.visit("/")
    expect tab.texts(css(".plan-card :is(p, .badge)"))
      == [three_left, "Complete", "You have 1 case to prove"]

    ann.prove_case(1)
    wait(5s)
    expect tab.texts(css(".plan-card .badge")) == ["Complete and proved"]
  })
}

test "a conditional case fixes the theorem, outlasts its owner, and can then be set aside" {
  play(() => {
    Lab { lea, ann, bo } = leaning()
    lea.withdraw_case(3)
    ann.withdraw_case(1)
    bo.leave()
    expect lea.case(2).progress is :conditional
    expect lea.open().is_visible("Still uncovered: 2 of the 4 combinations.")
    expect lea.set_heading("Odd order", "G is cyclic.") fails e
      and e.message.starts_with("The theorem can't be reworded")

    tab = lea.open("/cases/2")
    begin_setting_aside(tab, "Case 1 has gone.")
    tab.click("Set it aside")
    lea.set_heading("Odd order", "G is cyclic.")
  })
}
