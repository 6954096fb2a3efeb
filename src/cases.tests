import tasks
import server/scenarios { kill, start }
import ../share/coverage
import ../share/patterns { spelled }
import ./lab { lead_of }
import ./main { play }
import ./teams

with scenarios

test "narrowing keeps a proved mark, and widening or moving clears it" {
  play(() => {
    lea = lead_of()
    lea.add_case("T--")
    lea.prove_case(1)
    lea.revise_case(1, "TF-")
    expect lea.case(1).progress is :proved
    lea.revise_case(1, each("T--", "TT-", "FFT"))
    expect lea.case(1).progress is :working
  })
}

test "neither a colleague, the lead nor an outsider can alter a case" {
  play(() => {
    lea = lead_of()
    (ann, bo, mal) = (lea.let_in("Ann"), lea.let_in("Bo"), lea.outsider("Mal"))
    ann.add_case("T--")
    not_owner = "Only its owner can alter a case."
    for (other, refusal) in [
      (bo, not_owner),
      (lea, not_owner),
      (mal, "You aren't on this plan's team."),
    ] {
      expect other.client.send(ann.revising(1, "TT-")) fails e and e.message == refusal
      expect other.client.send(ann.proving(1)) fails e and e.message == refusal
      expect other.client.send(ann.withdrawing(1)) fails e and e.message == refusal
    }
  })
}

test "a screen from before a case was widened can't mark it proved" {
  play(() => {
    lea = lead_of()
    lea.add_case("TT-")
    from_old_screen = lea.proving(1)
    lea.revise_case(1, "T--")
    expect lea.client.send(from_old_screen) fails e and e.code == "changed_elsewhere"
    expect lea.case(1).progress is :working
  })
}

test "a case is refused if its properties aren't the plan's" {
  play(() => {
    lea = lead_of()
    expect lea.add_case("---T") fails e
      and e.message == "That marks a property which this plan doesn't have."
    late = lea.claiming("T")
    lea.rename_property(0, "cyclic")
    expect lea.client.send(late) fails e and e.message.starts_with("The lead has just changed")
  })
}

test "of two people who step back from an overlap at once, only one does" {
  play(() => {
    simulate(only: [], () => {
      lea = lead_of()
      pair = [lea.let_in("Ann"), lea.let_in("Bo")]
      for colleague in pair { colleague.add_case("---") }
      (narrowing_call, withdrawal) = (pair[0].revising(1, "T--"), pair[1].withdrawing(2))
      replies = tasks.map_index(2, i => {
        if i == 0 {
          pair[0].client.post_call(narrowing_call)
        } else {
          pair[1].client.post_call(withdrawal)
        }
      })

      expect replies.count(reply => reply.status() == 200) == 1
      expect coverage.is_complete(lea.board())
    })
  })
}

test "whoever steps back from an overlap second is told why they can't" {
  play(() => {
    lea = lead_of()
    ann = lea.let_in("Ann")
    lea.add_case("---")
    ann.add_case("---")
    (narrowing_call, withdrawal) = (lea.revising(1, "T--"), ann.withdrawing(2))
    if each(true, false) {
      _ = lea.client.send(narrowing_call)
      expect ann.client.send(withdrawal) fails e and e.message.contains("uncover more")
    } else {
      ann.client.send(withdrawal)
      expect lea.client.send(narrowing_call) fails e and e.message.contains("uncover more")
    }
  })
}

test "a withdrawn case's number isn't used again" {
  play(() => {
    lea = lead_of()
    lea.add_case("T--")
    late = lea.proving(1)
    lea.withdraw_case(1)
    lea.add_case("T--")
    expect lea.board().cases.map(it => it.number) == [2]
    expect lea.client.send(late) fails e and e.message == "That case has been withdrawn."
  })
}

test "when someone is removed, their proved cases count and the rest are abandoned" {
  play(() => {
    lea = lead_of(["abelian"])
    ann = lea.let_in("Ann")
    for letters in ["T", "F"] { ann.add_case(letters) }
    ann.prove_case(1)
    late = ann.proving(2)
    lea.client.send(Server.teams.remove(lea.plan_id, ann.id()))
    expect lea.case(1).progress is :proved and lea.case(2).progress is :abandoned
    expect coverage.gaps(lea.board()) == [0]
    expect ann.client.send(late) fails e and e.kind is :not_found
  })
}

test "a case is claimed once, even if the server crashes or its disk fails" {
  play(() => {
    lea = lead_of(["abelian"])
    call = lea.claiming("T")
    same_call = lea.client.with_header("idempotency-key", "first-case")
    _ = simulate(() => same_call.post_call(call))
    expect same_call.send(call) == 1
    kill()
    start([])
    expect lea.board().cases.map(it => it.scope.pattern) == [spelled("T")]
  })
}
