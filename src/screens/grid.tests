import test_tabs { css }
import server/scenarios { becomes_true }
import ../lab { lead_of, under_way }
import ../main { play }
import ./helpers { banner }
import ../teams

with scenarios, test_tabs

test "each cell shows who has it, and the legend counts them" {
  play(() => {
    tab = under_way().ann.open()
    expect tab.texts(css("thead th"))
      == ["abelian", "not abelian", "simple", "not simple", "simple", "not simple"]
    expect tab.texts(css("tbody th")) == ["odd", "not odd"]
    expect tab.texts(css("tbody tr:nth-child(1) .cell")) == ["1 Ann 2 Bo ✓", "1 Ann", "∅", "gap"]
    expect tab.texts(css("tbody tr:nth-child(2) .cell"))
      == ["1 Ann 2 Bo ✓", "1 Ann", "2 Bo ✓", "∅?"]
    expect tab.attribute(css("#cell-1-0.tone-overlap"), "aria-label")
      == "abelian, simple, not odd: Overlap. Case 1, Ann. Case 2, Bo"
    expect tab.texts(css(".legend li")) == [
      "Gap 1",
      "Gap, awaiting the lead 1",
      "Overlap 2",
      "In progress 2",
      "Proved 1",
      "Impossible 1",
    ]
  })
}

test "with six properties, each heading spans the cells that it describes" {
  play(() => {
    lea = lead_of(["a", "b", "c", "d", "e", "f"])
    lea.add_case("TFFFFT")
    tab = lea.open()
    expect tab.count(css(".cell")) == 64
      and tab.attribute(css(".cell.tone-claimed"), "id") == "cell-6-3"
    expect tab.texts(css("th[colspan='4']")) == ["a", "not a"]
    expect tab.texts(css("th[colspan='2']")) == ["b", "not b", "b", "not b"]
    expect tab.texts(css("th[rowspan='4']")) == ["d", "not d"]
    expect tab.texts(css("tbody tr:nth-child(5) th")) == ["not d", "e", "f"]
    expect tab.texts(css("tbody tr:nth-child(7) th")) == ["not e", "f"]
  })
}

test "an abandoned case is in the table, but not on the grid or in the outline" {
  play(() => {
    people = under_way()
    people.lea.client.send(Server.teams.remove(people.lea.plan_id, people.ann.id()))
    tab = people.bo.open()
    expect tab.texts(css("tbody tr:nth-child(1) .cell")) == ["2 Bo ✓", "gap", "∅", "gap"]
    tab.click("Outline")
    expect tab.texts(css(".step strong")) == ["Impossibility 1", "Case 2"]
    tab.click("Cases")
    expect tab.texts(css("tbody .badge")) == ["Abandoned", "Proved"]
  })
}

test "an open grid follows the plan to complete, to proved, and back" {
  play(() => {
    people = under_way()
    tab = people.bo.open()
    expect banner(tab) == ["Not complete", "Still uncovered: 2 of the 8 combinations."]
    people.lea.add_case("FFT")
    people.lea.accept(2)
    expect becomes_true(
      5s,
      () => banner(tab)
        == ["Complete", "Everything is covered, with 3 combinations still to prove."],
    )
    people.ann.prove_case(1)
    people.lea.prove_case(3)
    expect becomes_true(5s, () => banner(tab)[0] == "Complete and proved")
    people.lea.reject(2)
    expect becomes_true(
      5s,
      () => banner(tab) == ["Not complete", "Still uncovered: 1 of the 8 combinations."],
    )
  })
}

test "the arrow keys move about the grid, and Shift stretches a selection" {
  play(() => {
    tab = lead_of().open()
    tab.click(css("#cell-0-0"))
    for key in ["right", "right", "shift+enter"] { tab.press(key) }
    expect tab.is_focused(css("#cell-0-2"))
    expect tab.count(css(".cell[aria-selected=true]")) == 2
    expect tab.count(css(":is(#cell-0-0, #cell-0-2)[aria-selected=true]")) == 2
  })
}

test "a plan with no properties says who has to name them" {
  play(() => {
    lea = lead_of([])
    expect lea.open().is_visible("Name the properties")
    expect lea.let_in("Ann")
      .open()
      .is_visible("The grid will appear once Lea has named a property.")
  })
}

test "the agenda lists what nobody has, what two people have, and what the lead must decide" {
  play(() => {
    tab = under_way().ann.open()
    expect tab.texts(css(".my-cases li")) == ["abelian Case 1"]
    expect tab.texts(css(".unclaimed :is(.assumptions, small)"))
      == ["not abelian, not simple, odd", "1 combination"]
    expect tab.texts(css(".overlaps :is(p, .assumptions, a)"))
      == ["Ann and Bo share 2 combinations", "abelian, simple", "Case 1", "Case 2"]
    expect tab.texts(css(".awaiting :is(h3, .assumptions, a)"))
      == ["Awaiting Lea", "not abelian, not simple, not odd", "Impossibility 2"]
  })
}

test "nothing that the lead does at random breaks the page" {
  set_time_limit(3m)
  play(() => {
    lea = under_way().lea
    lea.add_case("F--")
    lea.open(each("", "/cases/3", "/impossibilities/2", "/setup")).run_random_steps(60)
  })
}
