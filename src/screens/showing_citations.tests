// What the screens show of citations.
import test_tabs { css }
import server/scenarios
import ../../share/entries { Entry }
import ../lab { Lab, leaning, overlapping }
import ../main { play }

with scenarios, test_tabs

test "a case's screen links to what it cites, and says what's broken and what it's waiting on" {
  play(() => {
    Lab { lea, ann, bo } = overlapping()
    for letters in ["FT", "F-", "TT"] { ann.add_impossibility(letters) }
    lea.accept(1)
    bo.add_case("--", cited: [
      :case(1), :case(2), :case(3), :impossibility(1), :impossibility(2), :impossibility(3),
    ])
    ann.revise_case(1, "TF")
    bo.revise_case(2, "--")
    ann.withdraw_impossibility(3)
    if each(true, false) {
      bo.prove_case(4)
      bo.leave()
      lea.set_aside(4)
    }

    tab = ann.open("/cases/4")
    expect tab.texts(css(".citations li")) == [
      "Case 1 Broken abelian It now has abelian, not simple.",
      "Case 2 Waiting on it simple It now has every combination.",
      "Case 3 not abelian, not simple",
      "Impossibility 1 not abelian, simple",
      "Impossibility 2 Waiting on it not abelian",
      "Impossibility 3 Broken abelian, simple It has been withdrawn.",
    ]
    tab.click("Impossibility 2")
    expect tab.texts(css("#entry-title")) == ["Impossibility 2"]
  })
}

test "a case's screen and an impossibility's link to the cases that cite them" {
  play(() => {
    Lab { lea, ann, bo: _ } = leaning()
    ann.add_impossibility("FT")
    for entry in [Entry.case(1), :impossibility(1)] { lea.cite(3, entry) }
    expect lea.open("/cases/2").count(css(".cited-by")) == 0
    expect ann.open("/cases/1").texts(css(".cited-by a")) == ["Case 2", "Case 3"]
    tab = lea.open("/impossibilities/1")
    expect tab.texts(css(".cited-by a")) == ["Case 3"]
    tab.click("Case 3")
    expect tab.texts(css("#entry-title")) == ["Case 3"]
  })
}

test "beside the grid, only its owner sees that a case has a broken citation, marked or not" {
  play(() => {
    Lab { lea, ann, bo } = leaning()
    bo.add_case("TT", cited: [:case(1), :case(2), :case(3)])
    bo.add_case("TT", cited: [:case(2)])
    expect bo.open().count(css(".broken")) == 0
    ann.revise_case(1, "TF")
    lea.withdraw_case(3)
    expect bo.open().texts(css(".broken li div")) == [
      "Case 2's citation of Case 1 is broken.",
      "Case 4's citations of Case 1 and Case 3 are broken.",
    ]
    expect ann.open().count(css(".broken")) == 0
  })
}

test "the outline puts a case after those that it cites, and says which are conditional" {
  play(() => {
    Lab { lea, ann, bo } = overlapping()
    ann.cite(1, :case(3))
    tab = lea.open("/outline")
    expect tab.texts(css(".step")) == [
      "Case 2 (simple). To be proved by Bo.",
      "Case 3 (not abelian, not simple). Proved by Lea.",
      "Case 1 (abelian). Cites Case 3. To be proved by Ann.",
    ]

    bo.add_impossibility("FT")
    lea.accept(1)
    for entry in [Entry.case(1), :impossibility(1)] { bo.cite(2, entry) }
    ann.prove_case(1)
    bo.prove_case(2)
    ann.revise_case(1, "TF")
    tab.reload()
    expect tab.texts(css(".step")) == [
      "Impossibility 1 (not abelian, simple). By Sylow.",
      "Case 3 (not abelian, not simple). Proved by Lea.",
      "Case 1 (abelian, not simple). Cites Case 3. Proved by Ann.",
      "Case 2 (simple). Cites Case 1 (broken) and Impossibility 1. "
        + "Conditional: marked proved by Bo, but not all that it cites is in order.",
    ]
  })
}
