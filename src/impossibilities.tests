import server/scenarios { kill, start }
import ../share/coverage { is_complete }
import ./lab { lead_of }
import ./main { play }

with scenarios

test "a plan is complete only while the lead accepts its last impossibility" {
  play(() => {
    lea = lead_of()
    ann = lea.let_in("Ann")
    ann.add_case("T--")
    ann.add_impossibility("F--")
    expect ann.accept(1) fails e and e.message == "Only the plan's lead can do that."
    expect not is_complete(ann.board())
    lea.accept(1)
    expect ann.reject(1) fails e and e.kind is :forbidden
    expect is_complete(ann.board())
    lea.reject(1, "Consider A5.")
    expect not is_complete(ann.board())
      and ann.impossibility(1).verdict == :rejected("Consider A5.")
  })
}

test "editing its marks or its reason sends an impossibility back to the lead" {
  play(() => {
    lea = lead_of()
    lea.add_impossibility("FF-", "By Sylow.")
    lea.accept(1)
    lea.revise_impossibility(1, "FF-", "By Sylow.")
    expect lea.impossibility(1).verdict is :accepted
    (letters, reason) = each(("F--", "By Sylow."), ("FF-", "By Burnside."))
    lea.revise_impossibility(1, letters, reason)
    expect lea.impossibility(1).verdict is :pending
  })
}

test "the lead doesn't accept an argument that has changed since they read it" {
  play(() => {
    lea = lead_of()
    ann = lea.let_in("Ann")
    ann.add_impossibility("FFF")
    from_old_screen = lea.accepting(1)
    ann.revise_impossibility(1, "---")
    expect lea.client.send(from_old_screen) fails e and e.code == "changed_elsewhere"
  })
}

test "not even the lead can edit or withdraw someone else's impossibility" {
  play(() => {
    lea = lead_of()
    ann = lea.let_in("Ann")
    ann.add_impossibility("FFF")
    expect lea.revise_impossibility(1, "F--") fails e
      and e.message == "Only its author can alter an impossibility."
    expect lea.withdraw_impossibility(1) fails e and e.kind is :forbidden
    ann.withdraw_impossibility(1)
    expect lea.board().impossibilities.is_empty()
  })
}

test "a withdrawn impossibility's number isn't used again, even after a crash" {
  play(() => {
    lea = lead_of()
    lea.add_impossibility("F--")
    late = lea.accepting(1)
    lea.withdraw_impossibility(1)
    kill()
    start([])
    lea.add_impossibility("F--")
    expect lea.board().impossibilities.map(it => it.number) == [2]
    expect lea.client.send(late) fails e and e.message == "That impossibility has been withdrawn."
  })
}
