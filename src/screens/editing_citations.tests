// Adding, renewing and dropping citations from the page.
import test_tabs { css }
import server/scenarios { kill, start, wait }
import ../../share/entries { Citation }
import ../../share/patterns { spelled }
import ../lab { Lab, lead_of, leaning, overlapping }
import ../main { play }
import ./helpers { banner, choose, citation_search, progress }

with scenarios, test_tabs

test "a citation settles an overlap, and its case counts as proved once the cited one does" {
  play(() => {
    Lab { lea, ann, bo } = overlapping()
    (grid, bos) = (lea.open(), bo.open("/cases/2"))
    three_left: List<Text> = [
      "Complete",
      "Everything is covered, with 3 combinations still to prove.",
    ]
    expect grid.is_visible("Taken twice") and banner(grid) == three_left
    choose(bos, "Case 1")
    bos.click("Save changes")
    wait(5s)
    expect grid.count(css(".cell.tone-overlap")) == 0 and not grid.is_visible("Taken twice")

    bos.click("Mark as proved")
    expect progress(bos) == ["Conditional"]
    expect bos.texts(css(".citations li")) == ["Case 1 Waiting on it abelian Drop"]
    anns = ann.open("/cases/1")
    expect anns.texts(css(".cited-by a")) == ["Case 2"] and banner(grid) == three_left
    expect lea.open("/team").texts(css(".team li:last-child small")) == ["1 case, 0 proved"]

    anns.click("Mark as proved")
    if each(true, false) {
      kill()
      start([])
    }

    expect progress(bo.open("/cases/2")) == ["Proved"]
    expect banner(lea.open())[0] == "Complete and proved"
    expect lea.client.open_tab("/").texts(css(".plan-card .badge")) == ["Complete and proved"]
    expect bo.case(2).scope.citations == [Citation { entry: :case(1), pattern: spelled("T-") }]
  })
}

test "a case is claimed with its citations, which outlast the panel and are used only once" {
  play(() => {
    lea = overlapping().lea
    lea.add_impossibility("FT")
    tab = lea.open()
    tab.click("Claim a case")
    for title in ["impossibility", "Case 3", "Case 1"] { choose(tab, title) }
    for button in ["Drop Case 3", "It's impossible"] { tab.click(button) }
    expect not tab.is_visible(citation_search)
    for button in ["Clear the selection", "Claim a case", "Claim this case"] { tab.click(button) }
    expect lea.case(4).scope.citations
      == [lea.citation_of(:case(1)), lea.citation_of(:impossibility(1))]
    tab.click("Claim a case")
    expect tab.count(css(".citations li")) == 0
  })
}

test "neither the case itself nor what it already cites is offered, and a miss saves nothing" {
  play(() => {
    bo = leaning().bo
    tab = bo.open("/cases/2")
    tab.type(citation_search, "Case")
    expect tab.texts(css("[role=option]")) == ["Case 3 (not abelian, not simple)"]
    tab.type("Note", "By induction.")
    choose(tab, "Case 9")
    expect bo.case(2).scope.note == "" and tab.count(css(".citations li")) == 1
  })
}

test "the search offers the first 100 entries that match, and finds a later one by its number" {
  set_time_limit(2m)
  play(() => {
    lea = lead_of()
    for _ in 0..101 { lea.add_case("T--") }
    tab = lea.open()
    tab.click("Claim a case")
    tab.type(citation_search, "Case")
    expect tab.texts(css("[role=option]")) == List.filled_by(100, at => "Case {at + 1} (abelian)")
    tab.type(citation_search, "Case 101")
    expect tab.texts(css("[role=option]")) == ["Case 101 (abelian)"]
  })
}

test "a save is refused if the cited entry changed after it was chosen, until that's renewed" {
  play(() => {
    Lab { lea: _, ann, bo } = overlapping()
    tab = bo.open("/cases/2")
    choose(tab, "Case 1")
    letters = each("TT", "--")
    ann.revise_case(1, letters)
    wait(5s)
    tab.click("Save changes")
    expect tab.has_text(css("form"), "Case 1 has changed since you chose it.")
    expect bo.case(2).scope.citations.is_empty()
    for button in ["Renew Case 1", "Save changes"] { tab.click(button) }
    expect bo.case(2).scope.citations == [Citation { entry: :case(1), pattern: spelled(letters) }]
  })
}

test "the page names a circle, and keeps the case as it was" {
  play(() => {
    Lab { lea, ann, bo } = overlapping()
    bo.cite(2, :case(1))
    leas = lea.open("/cases/3")
    choose(leas, "Case 2")
    leas.click("Save changes")
    expect progress(leas) == ["Conditional"] and leas.is_visible("Mark as not proved")
    anns = ann.open("/cases/1")
    choose(anns, "Case 3")
    anns.click("Save changes")
    expect anns.has_text(css("form"), "That would close a circle of Cases 1, 3 and 2")
    expect ann.case(1).scope.citations.is_empty()
  })
}

test "an owner is warned that dropping clears the mark, but citing it again is no change" {
  play(() => {
    bo = leaning().bo
    bo.cite(2, :case(3))
    tab = bo.open("/cases/2")
    warning = "The proof must now do with less, so saving will clear its proved mark."
    tab.click("Drop Case 1")
    expect tab.is_visible(warning) and tab.texts(css("#cell-0-1.tone-claimed")) == ["2 Bo"]
    choose(tab, "Case 1")
    expect not tab.is_visible(warning) and not tab.is_visible("Save changes")
    for button in ["Drop Case 1", "Discard changes", "Drop Case 3", "Save changes"] {
      tab.click(button)
    }

    expect progress(tab) == ["In progress"] and tab.texts(css(".citations a")) == ["Case 1"]
  })
}

test "a citation from the owner's other device isn't silently undone" {
  play(() => {
    bo = overlapping().bo
    tab = bo.open("/cases/2")
    choose(tab, "Case 1")
    bo.cite(2, :case(3))
    wait(5s)
    tab.click("Save changes")
    expect bo.case(2).scope.cited_cases() == [3]
    expect tab.has_text(css("form"), "while you were editing")
  })
}
