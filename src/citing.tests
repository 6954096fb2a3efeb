import tasks
import server/scenarios
import ../share/entries { Citations, Scope }
import ../share/patterns { spelled }
import ./lab { Lab, expect_refusal, lead_of, leaning, overlapping }
import ./main { play }

with scenarios

test "a new case can cite cases and impossibilities, whatever their state" {
  play(() => {
    Lab { lea, ann, bo } = overlapping()
    for letters in ["FT", "TT"] { ann.add_impossibility(letters) }
    lea.reject(2)
    bo.prove_case(2)
    for leaver in [ann, bo] { leaver.leave() }
    lea.set_aside(2)
    lea.add_case("--", cited: [:case(1), :case(2), :case(3), :impossibility(1), :impossibility(2)])
    expect lea.case(4).scope.citations.map(it => it.pattern)
      == ["T-", "-T", "FF", "FT", "TT"].map(it => spelled(it))
  })
}

test "an entry that isn't in the plan can't be cited" {
  play(() => {
    Lab { lea, ann, bo: _ } = overlapping()
    expect_refusal(lea, ann, ann.citing(1, :case(9)), "There's no Case 9")
    expect_refusal(lea, ann, ann.citing(1, :impossibility(2)), "There's no Impossibility 2")

    // That's the number which the new case would get.
    expect_refusal(lea, ann, ann.claiming("--", cited: [:case(4)]), "There's no Case 4")
  })
}

test "citing or renewing is refused if the marks have changed since they were seen" {
  play(() => {
    Lab { lea, ann, bo } = overlapping()
    if each(true, false) {
      bo.cite(2, :case(1))
      ann.revise_case(1, "F-")
    }

    (edit_call, claim_call) = (bo.citing(2, :case(1)), bo.claiming("TT", cited: [:case(1)]))
    ann.revise_case(1, each("TT", "--"))
    expect_refusal(lea, bo, edit_call, "Case 1 has changed since you chose it.")
    expect_refusal(lea, bo, claim_call, "Case 1 has changed since you chose it.")
  })
}

test "only its owner alters a case's citations, and not while it's set aside" {
  play(() => {
    Lab { lea, ann, bo } = leaning()
    for other in [lea, ann] {
      expect_refusal(lea, other, other.dropping(2, :case(1)), "Only its owner can alter a case.")
      expect_refusal(lea, other, other.citing(2, :case(3)), "Only its owner can alter a case.")
    }

    cited = bo.case(2).scope.citations
    bo.leave()
    lea.set_aside(2)
    lea.admit(bo)
    expect_refusal(lea, bo, bo.dropping(2, :case(1)), "This case has been set aside.")
    bo.take_up(2)
    expect bo.case(2).scope.citations == cited
  })
}

test "renewing keeps the proved mark just if the citation wasn't broken" {
  play(() => {
    Lab { lea: _, ann, bo } = leaning()
    letters = each("--", "TF", "F-", "-T")
    ann.revise_case(1, letters)
    bo.cite(2, :case(1))
    expect bo.case(2).scope.citations == [Citation { entry: :case(1), pattern: spelled(letters) }]
    expect (bo.case(2).progress is :working) == (letters != "--")
  })
}

test "dropping a citation clears the proved mark, even if another takes its place" {
  play(() => {
    Lab { lea, ann: _, bo } = leaning()
    lea.add_impossibility("T-")
    citations: List<Citation> = if each(true, false) {
      [bo.citation_of(:impossibility(1))]
    } else {
      []
    }

    _ = bo.client.send(bo.editing(2, Scope { ..bo.case(2).scope, citations }))
    expect bo.case(2).progress is :working
  })
}

test "a broken citation stays as it was through other edits, which keep the proved mark" {
  play(() => {
    Lab { lea, ann, bo } = leaning()
    cited = bo.case(2).scope.citations
    ann.withdraw_case(1)
    expect_refusal(lea, bo, bo.citing(2, :case(1)), "There's no Case 1")
    bo.revise_case(2, "FT")
    bo.cite(2, :case(3))
    expect bo.case(2).scope.citations == cited + [bo.citation_of(:case(3))]
    expect bo.case(2).progress is :conditional
  })
}

test "a screen from before a citation was dropped can't mark the case proved" {
  play(() => {
    Lab { lea, ann: _, bo } = overlapping()
    bo.cite(2, :case(1))
    from_old_screen = bo.proving(2)
    bo.drop(2, :case(1))
    expect_refusal(lea, bo, from_old_screen, "changed")
  })
}

test "remembered marks fix a property until the citation is renewed" {
  play(() => {
    lea = lead_of(["abelian", "simple"])
    (ann, bo) = (lea.let_in("Ann"), lea.let_in("Bo"))
    ann.add_case("T-")
    bo.add_case("-T", cited: [:case(1)])
    bo.prove_case(2)
    ann.revise_case(1, "--")
    expect lea.remove_property(0) fails e and e.message.starts_with("“abelian” can't be changed")
    expect lea.rename_property(0, "odd") fails e and e.message.starts_with("“abelian” can't")
    bo.cite(2, :case(1))
    expect bo.case(2).progress is :conditional
    lea.remove_property(0)
  })
}

test "a citation that would close a circle is refused, naming the circle's cases" {
  play(() => {
    Lab { lea, ann, bo } = overlapping()
    bo.cite(2, :case(1))
    lea.cite(3, :case(2))
    expect_refusal(lea, ann, ann.citing(1, :case(3)), "a circle of Cases 1, 3 and 2,")
    expect_refusal(lea, ann, ann.citing(1, :case(2)), "a circle of Cases 1 and 2,")
    expect_refusal(lea, ann, ann.citing(1, :case(1)), "Case 1 can't cite itself.")

    // Two ways to the same case aren't a circle, and the refusal then takes the shorter.
    lea.cite(3, :case(1))
    expect_refusal(lea, ann, ann.citing(1, :case(3)), "a circle of Cases 1 and 3,")
  })
}

type Link = abandoned | set_aside | broken | withdrawn

test "every saved citation counts toward a circle, but a withdrawn case has none" {
  play(() => {
    Lab { lea, ann, bo } = overlapping()
    bo.cite(2, :case(1))
    lea.cite(3, :case(2))
    link = Link.all[each(0..Link.all.size)]
    match link {
      :abandoned => bo.leave()
      :set_aside => {
        bo.prove_case(2)
        bo.leave()
        lea.set_aside(2)
      }
      :broken => ann.revise_case(1, "TT")
      :withdrawn => bo.withdraw_case(2)
    }

    if link is :withdrawn {
      ann.cite(1, :case(3))
    } else {
      expect_refusal(lea, ann, ann.citing(1, :case(3)), "a circle of Cases 1, 3 and 2,")
    }
  })
}

test "an impossibility isn't taken for the case that has its number" {
  play(() => {
    Lab { lea, ann, bo } = overlapping()
    lea.add_impossibility("FT")
    bo.cite(2, :impossibility(1))
    ann.cite(1, :case(2))
    ann.cite(1, :impossibility(1))
  })
}

test "of two people who cite each other's cases at once, exactly one does" {
  play(() => {
    simulate(only: [], () => {
      Lab { lea, ann, bo } = overlapping()
      (anns, bos) = (ann.citing(1, :case(2)), bo.citing(2, :case(1)))
      replies = tasks.map_index(2, i => {
        if i == 0 { ann.client.post_call(anns) } else { bo.client.post_call(bos) }
      })

      expect replies.map(reply => reply.status()).sorted() == [200, 400]
      expect lea.board().cases.sum(it => it.scope.citations.size) == 1
    })
  })
}

test "a case cites up to 20 entries, each once" {
  twenty = List.filled_by(20, n => Citation { entry: :case(n + 1), pattern: spelled("T") })
  another = Citation { entry: :impossibility(1), pattern: spelled("F") }
  expect Citations.of(twenty) is not none and Citations.of(twenty + [another]) is none
  expect Citations.of([twenty[0], another]) is not none
  expect Citations.of([twenty[0], another, Citation { ..another, entry: :case(1) }]) is none
}
