import server/scenarios
import ./lab { lead_of }
import ./main { play }

with scenarios

test "the history says who did what, and what that cost" {
  play(() => {
    lea = lead_of(["abelian", "simple"])
    ann = lea.let_in("Ann")
    _ = lead_of(called: "Other")
    ann.add_case("T-")
    ann.prove_case(1)
    ann.revise_case(1, "TF")
    ann.revise_case(1, "--")
    ann.add_impossibility("TT")
    lea.accept(1)
    ann.withdraw_case(1)
    expect ann.deeds() == [
      "Lea started the plan",
      "Lea added the property “abelian”",
      "Lea added the property “simple”",
      "Lea let Ann in",
      "Ann claimed Case 1 (abelian)",
      "Ann marked Case 1 as proved",
      "Ann narrowed Case 1 (now abelian, not simple), uncovering 1 combination",
      "Ann widened Case 1 (now every combination), which cleared its proved mark",
      "Ann recorded Impossibility 1 (abelian, simple)",
      "Lea accepted Impossibility 1",
      "Ann withdrew Case 1, uncovering 3 combinations",
    ]
  })
}

test "a verdict is only recorded if it's a new one" {
  play(() => {
    lea = lead_of([])
    lea.add_impossibility("")
    for _ in 1..=2 { lea.accept(1) }
    for objection in ["Try A5.", "Try A5.", "Try A6."] { lea.reject(1, objection) }
    expect lea.deeds()[2..] == [
      "Lea accepted Impossibility 1",
      "Lea rejected Impossibility 1: “Try A5.”",
      "Lea rejected Impossibility 1: “Try A6.”",
    ]
  })
}
