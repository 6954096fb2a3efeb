import test_tabs { BrowserTab, css, role }
import server/scenarios { wait }
import ../lab { lead_of, under_way }
import ../main { play }

with scenarios, test_tabs

test "the table of cases says how much rests on each" {
  play(() => {
    tab = under_way().ann.open()
    tab.click("Cases")
    expect tab.texts(css("tbody tr")) == [
      "Case 1 abelian By the structure theorem. Ann 4 2 In progress",
      "Case 2 simple Bo 4 1 Proved",
    ]
    expect tab.texts(css("tbody .badge.primary")) == ["In progress"]
    expect tab.texts(css("tbody .badge.success")) == ["Proved"]
    tab.click("Case 2")
    expect tab.is_visible("If Case 2 were narrowed")
    tab.click("Cases")
    expect tab.is_visible("Covered only here")
  })
}

test "the table of cases is sorted by what only each covers, and filtered by progress" {
  play(() => {
    lea = lead_of()
    ann = lea.let_in("Ann")
    ann.add_case("T--")
    lea.add_case("-TT")
    ann.add_case("FF-")
    lea.prove_case(2)
    ann.prove_case(3)
    tab = lea.open("/cases")
    expect tab.texts(css("tbody td:nth-child(5)")) == ["3", "1", "2"]
    tab.click(css("th button", text: "Covered only here"))
    expect tab.texts(css("tbody .row-link")) == ["Case 2", "Case 3", "Case 1"]
    tab.click("Filter by Progress")
    tab.click(role(:checkbox, "Proved"))
    expect tab.texts(css("tbody .row-link")) == ["Case 2", "Case 3"]
  })
}

test "the table of impossibilities gives each one's reason and verdict" {
  play(() => {
    tab = under_way().lea.open("/impossibilities")
    expect tab.is_visible("1 to decide")
    expect tab.texts(css("tbody tr")) == [
      "Impossibility 1 not abelian, simple, odd By Feit and Thompson. Ann 1 Accepted",
      "Impossibility 2 not abelian, not simple, not odd By Sylow. Bo 1 Awaiting the lead",
      "Impossibility 3 not abelian, not simple, odd By Sylow. Bo 1 Rejected",
    ]
    expect tab.texts(css("tbody .badge.success")) == ["Accepted"]
    expect tab.texts(css("tbody .badge.warning")) == ["Awaiting the lead"]
  })
}

test "the history's second page starts where its first ends" {
  play(() => {
    lea = lead_of(["abelian"])
    for _ in 0..50 { lea.add_case("T") }
    tab = lea.open("/history")
    newest = tab.texts(css(".history p"))
    expect newest.first() == "Lea claimed Case 50 (abelian)"
      and newest.last() == "Lea claimed Case 1 (abelian)"
    tab.click("Older")
    expect tab.texts(css(".history p"))
      == ["Lea added the property “abelian”", "Lea started the plan"]
  })
}

test "the outline has only what counts, and owns up to the gaps" {
  play(() => {
    tab = under_way().ann.open("/outline")
    expect tab.texts(css(".step")) == [
      "Impossibility 1 (not abelian, simple, odd). By Feit and Thompson.",
      "Case 1 (abelian). By the structure theorem. To be proved by Ann.",
      "Case 2 (simple). Proved by Bo.",
    ]
    expect tab.texts(css(".conclusion :is(p, li)"))
      == ["Conclusion. Still uncovered: 2 of the 8 combinations.", "not abelian, not simple"]
  })
}

// The names of the entries that a search lists.
fn found(tab: BrowserTab, search: Str) -> List<Text> {
  tab.type("Search", search)
  wait(1s)
  tab.texts(css("tbody .row-link"))
}

test "a search for an entry's name lists just that entry" {
  play(() => {
    ann = lead_of().let_in("Ann")
    for _ in 0..12 { ann.add_case("TT-") }
    for _ in 0..2 { ann.add_impossibility("FF-") }
    tab = ann.open("/cases")
    expect found(tab, "Case 2") == ["Case 2"] and found(tab, "case 2") == ["Case 2"]
    expect found(tab, "Case 1") == ["Case 1"] and found(tab, "Case 13").is_empty()
    expect found(ann.open("/impossibilities"), "Impossibility 1") == ["Impossibility 1"]
  })
}

table Listing     | screen: Str        | noun: Str       | filter: Str {
  cases           | "/cases"           | "Case"          | "Filter by Owner"
  impossibilities | "/impossibilities" | "Impossibility" | "Filter by Author"
}

// Twelve entries of eight combinations. The fifth is Ann's, and its remark names the tenth.
fn open_twelve(listing: Listing) -> BrowserTab {
  lea = lead_of()
  ann = lea.let_in("Ann")
  for number in 1..=12 {
    (writer, remark) = if number == 5 {
      (ann, "See {listing.noun} 10.")
    } else {
      (lea, "By Sylow.")
    }

    if listing is :cases {
      writer.add_case("---", remark)
    } else {
      writer.add_impossibility("---", remark)
    }
  }

  lea.open(listing.screen)
}

test "a name finds its entry in any capitals, and otherwise only the rows that have its words" {
  set_time_limit(2m)
  play(() => {
    listing = each(Listing.all)
    tab = open_twelve(listing)
    for number in 1..=13 {
      // The fifth row has the noun, and a 1, a 5, an 8 and a 10.
      numbers = List
        .filled_by(12, at => at + 1)
        .filter(it => it == number or (it == 5 and number is 1 | 8 | 10))
      name = "{listing.noun} {number}"
      for search in [name.lower_ascii(), name.upper_ascii(), " {listing.noun}  {number} "] {
        expect found(tab, search) == numbers.map(it => "{listing.noun} {it}")
      }
    }
  })
}

test "a search that's more or less than a name doesn't read the names, and filters still apply" {
  play(() => {
    listing = each(Listing.all)
    (tab, noun) = (open_twelve(listing), listing.noun)
    expect found(tab, noun) == ["{noun} 5"] and found(tab, "2") == ["{noun} 2", "{noun} 12"]
    for search in ["2 {noun}", "{noun} 2 Sylow", "{noun} 02"] {
      expect found(tab, search).is_empty()
    }

    expect found(tab, "{noun} 10") == ["{noun} 5", "{noun} 10"]
    for _ in 0..2 { tab.click(css("th button", text: noun)) }
    expect tab.texts(css("tbody .row-link")) == ["{noun} 10", "{noun} 5"]
    for button in [listing.filter, "Ann"] { tab.click(button) }
    expect tab.texts(css("tbody .row-link")) == ["{noun} 5"]
  })
}
