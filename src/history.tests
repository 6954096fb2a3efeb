import server/scenarios
import ./lab { lead_of }
import ./main { play }

with scenarios

test "the history says who did what, and what that cost" {
  play(() => {
    lea = lead_of(["abelian", "simple"])
    ann = lea.let_in("Ann")
    _ = lead_of(called: "Other")
    ann.add_case("T-")
    ann.prove_case(1)
    ann.revise_case(1, "TF")
    ann.revise_case(1, "--")
    ann.add_impossibility("TT")
    lea.accept(1)
    ann.withdraw_case(1)
    found = ann.client.send(Server.history.page(ann.plan_id, none))
    expect found.happenings.reversed().map(it => "{it.actor} {it.deed}") == [
      "Lea started the plan",
      "Lea added the property “abelian”",
      "Lea added the property “simple”",
      "Lea let Ann in",
      "Ann claimed Case 1 (abelian)",
      "Ann marked Case 1 as proved",
      "Ann narrowed Case 1 (now abelian, not simple), uncovering 1 combination",
      "Ann widened Case 1 (now every combination), which cleared its proved mark",
      "Ann recorded Impossibility 1 (abelian, simple)",
      "Lea accepted Impossibility 1",
      "Ann withdrew Case 1, uncovering 3 combinations",
    ]
  })
}
