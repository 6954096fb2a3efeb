// Splitting a case in two. screens/splitting.tests has what the page shows of it.
import tasks
import server/scenarios { kill, start }
import ../share/board { Case }
import ../share/coverage
import ../share/entries { Scope }
import ../share/overlaps
import ../share/patterns { spelled }
import ./lab { Lab, abelian, expect_refusal, half_proved, lead_of, left_behind, odd, simple }
import ./main { play }

with scenarios

fn half_of(whole: Case, number: Int, letters: Str) -> Case {
  Case { ..whole, number, scope: Scope { ..whole.scope, pattern: spelled(letters) } }
}

test "both halves have the case's note, proved mark and citations, even the broken ones" {
  play(() => {
    Lab { lea, ann, bo } = half_proved()
    bo.add_impossibility("FTT")
    ann.cite(1, :case(2))
    ann.cite(1, :impossibility(1))
    if each(true, false) { ann.prove_case(1) }
    lea.revise_case(2, "FT-")
    bo.withdraw_impossibility(1)
    (whole, leas) = (ann.case(1), ann.case(2))
    expect ann.client.send(ann.splitting(1, odd)) == 3
    expect ann.board().cases == [half_of(whole, 1, "T-T"), leas, half_of(whole, 3, "T-F")]
  })
}

test "the new half takes a number that's never been used, and the overlaps stay as they were" {
  play(() => {
    Lab { lea, ann, bo } = half_proved()
    bo.add_case("T-T")
    bo.add_case("FT-")
    bo.withdraw_case(4)
    expect overlaps.between_colleagues(lea.board()).map(it => it.combinations) == [[0b101, 0b111]]
    ann.split_case(1, odd)
    expect lea.board().cases.map(it => it.number) == [1, 2, 3, 5]
    expect lea.case(5).scope.pattern == spelled("T-F")
    [overlap] = overlaps.between_colleagues(lea.board()) else panic("there should be one overlap")
    expect overlap.combinations == [0b101, 0b111] and overlap.cases.map(it => it.number) == [1, 3]
  })
}

test "only its owner splits a case, and only by a property of the plan's that it leaves open" {
  play(() => {
    Lab { lea, ann, bo } = half_proved()
    for other in [lea, bo] {
      expect_refusal(lea, other, other.splitting(1, simple), "Only its owner can alter a case.")
    }

    expect_refusal(lea, lea.outsider("Mal"), ann.splitting(1, simple), "aren't on this plan's team")
    expect_refusal(lea, ann, ann.splitting(1, abelian), "Case 1 already marks that property.")
    expect_refusal(lea, lea, lea.splitting(2, abelian), "Case 2 already marks that property.")
    expect_refusal(lea, ann, ann.splitting(1, 3), "a property which this plan doesn't have")
    expect ann.client.send(ann.splitting(1, simple)) == 3
  })
}

test "a split is refused if the theorem or the properties have changed since they were seen" {
  play(() => {
    Lab { lea, ann, bo: _ } = half_proved()
    lea.client.send(lea.proving(2, is_proved: false))
    from_old_screen = ann.splitting(1, odd)
    match each(0..3) {
      0 => lea.remove_property(2)
      1 => lea.rename_property(2, "perfect")
      else => lea.set_heading("Odd order", "G is cyclic.")
    }

    expect_refusal(lea, ann, from_old_screen, "The lead has just changed")
  })
}

test "a split is refused if the case has changed since it was seen" {
  play(() => {
    Lab { lea, ann, bo: _ } = half_proved()
    from_old_screen = ann.splitting(1, odd)
    match each(0..4) {
      0 => ann.revise_case(1, "TT-")
      1 => ann.prove_case(1)
      2 => ann.cite(1, :case(2))
      else => _ = ann.client.send(ann.editing(1, Scope { ..ann.case(1).scope, note: "No." }))
    }

    expect_refusal(lea, ann, from_old_screen, "changed")
  })
}

test "a case that's set aside isn't split until it's taken up again" {
  play(() => {
    Lab { lea, ann: _, bo } = left_behind()
    lea.set_aside(1)
    lea.admit(bo)
    expect_refusal(lea, bo, bo.splitting(1, simple), "This case has been set aside.")
    bo.take_up(1)
    bo.split_case(1, simple)
    expect lea.board().cases.map(it => it.progress) == [:working, :proved, :working]
  })
}

test "a citation of the case stays as it's saved, and only holds if it's of the true half" {
  play(() => {
    Lab { lea, ann, bo: _ } = half_proved()
    cited_for = each("T--", "TT-", "TF-")
    ann.revise_case(1, cited_for)
    lea.cite(2, :case(1))
    ann.revise_case(1, "T--")
    ann.prove_case(1)
    citing = lea.case(2)
    ann.split_case(1, simple)
    expect citing.progress is :proved and lea.case(2).as_marked() == citing
    expect (lea.case(2).progress is :proved) == (cited_for == "TT-")
  })
}

test "of two splits at once just one succeeds, and someone who is watching sees no gap" {
  play(() => {
    simulate(only: [], () => {
      Lab { lea, ann, bo: _ } = half_proved()
      splits = [ann.splitting(1, simple), ann.splitting(1, odd)]
      went_well = tasks.map_index(3, i => {
        if i < 2 {
          ann.client.post_call(splits[i]).status() == 200
        } else {
          coverage.is_complete(lea.board()) and coverage.is_complete(lea.board())
        }
      })

      expect went_well[0] != went_well[1] and went_well[2]
      halves = if went_well[0] { ["TT-", "TF-"] } else { ["T-T", "T-F"] }
      expect lea.board().cases.map(it => it.scope.pattern)
        == [spelled(halves[0]), spelled("F--"), spelled(halves[1])]
    })
  })
}

test "a case is split once or not at all, even if the server crashes or its disk fails" {
  play(() => {
    lea = lead_of(["abelian"])
    lea.add_case("-")
    call = lea.splitting(1, abelian)
    same_call = lea.client.with_header("idempotency-key", "first-split")
    _ = simulate(() => same_call.post_call(call))
    expect coverage.is_complete(lea.board())
    expect same_call.send(call) == 2
    kill()
    start([])
    expect lea.board().cases.map(it => it.scope.pattern) == [spelled("T"), spelled("F")]
    expect lea.deeds()[3..] == ["Lea split Case 1 into Case 1 (abelian) and Case 2 (not abelian)"]
  })
}
