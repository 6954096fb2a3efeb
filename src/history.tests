import server/scenarios
import ../share/entries { Scope }
import ../share/patterns { spelled }
import ./lab { Lab, lead_of, leaning }
import ./main { play }

with scenarios

test "the history says who did what, and what that cost" {
  play(() => {
    lea = lead_of(["abelian", "simple"])
    ann = lea.let_in("Ann")
    _ = lead_of(called: "Other")
    ann.add_case("T-")
    ann.prove_case(1)
    ann.revise_case(1, "TF")
    ann.revise_case(1, "--")
    ann.add_impossibility("TT")
    lea.accept(1)
    ann.withdraw_case(1)
    expect ann.deeds() == [
      "Lea started the plan",
      "Lea added the property “abelian”",
      "Lea added the property “simple”",
      "Lea let Ann in",
      "Ann claimed Case 1 (abelian)",
      "Ann marked Case 1 as proved",
      "Ann narrowed Case 1 (now abelian, not simple), uncovering 1 combination",
      "Ann widened Case 1 (now every combination), which cleared its proved mark",
      "Ann recorded Impossibility 1 (abelian, simple)",
      "Lea accepted Impossibility 1",
      "Ann withdrew Case 1, uncovering 3 combinations",
    ]
  })
}

test "a verdict is only recorded if it's a new one" {
  play(() => {
    lea = lead_of([])
    lea.add_impossibility("")
    for _ in 1..=2 { lea.accept(1) }
    for objection in ["Try A5.", "Try A5.", "Try A6."] { lea.reject(1, objection) }
    expect lea.deeds()[2..] == [
      "Lea accepted Impossibility 1",
      "Lea rejected Impossibility 1: “Try A5.”",
      "Lea rejected Impossibility 1: “Try A6.”",
    ]
  })
}

test "the history has each citation that's added, renewed or dropped, and any mark that clears" {
  play(() => {
    Lab { lea, ann, bo } = leaning()
    lea.add_impossibility("FT")
    lea.add_case("TT", cited: [:case(1), :case(2), :impossibility(1)])
    bo.cite(2, :impossibility(1))
    ann.revise_case(1, "--")
    bo.cite(2, :case(1))
    ann.revise_case(1, "T-")
    bo.cite(2, :case(1))
    bo.drop(2, :impossibility(1))
    bo.prove_case(2)
    bo.drop(2, :case(1))
    expect lea.deeds().filter(it => it.contains(" cit")) == [
      "Bo added Case 2's citation of Case 1",
      "Lea claimed Case 4 (abelian, simple), citing Case 1, Case 2 and Impossibility 1",
      "Bo added Case 2's citation of Impossibility 1",
      "Bo renewed Case 2's citation of Case 1",
      "Bo renewed Case 2's citation of Case 1, which cleared its proved mark",
      "Bo dropped Case 2's citation of Impossibility 1",
      "Bo dropped Case 2's citation of Case 1, which cleared its proved mark",
    ]
  })
}

test "one save that does several things to a case tells of them all" {
  play(() => {
    Lab { lea, ann: _, bo } = leaning()
    lea.add_impossibility("FT")
    citations = [bo.citation_of(:case(3)), bo.citation_of(:impossibility(1))]
    _ = bo.client.send(bo.editing(2, Scope { pattern: spelled("TT"), note: "", citations }))
    expect lea.deeds().last()
      == "Bo narrowed Case 2 (now abelian, simple), uncovering 1 combination; "
        + "added Case 2's citations of Case 3 and Impossibility 1; "
        + "dropped Case 2's citation of Case 1, which cleared its proved mark"
  })
}
