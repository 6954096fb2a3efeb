// Each scene starts with Bo's proved Case 1, which he has left behind.
import tasks
import server/scenarios
import ../share/coverage
import ./lab { Lab, expect_refusal, left_behind }
import ./main { play }

with scenarios

test "only the lead sets a case aside, and only while its owner is off the team" {
  play(() => {
    Lab { lea, ann, bo } = left_behind()
    expect_refusal(lea, ann, ann.setting_aside(1), "Only the plan's lead can do that.")
    expect_refusal(lea, bo, lea.setting_aside(1), "You aren't on this plan's team.")
    expect_refusal(lea, lea, lea.setting_aside(2), "while its owner is on the team")
    from_old_screen = lea.setting_aside(1)
    lea.admit(bo)
    expect_refusal(lea, lea, from_old_screen, "while its owner is on the team")
  })
}

test "neither an abandoned case nor one that's already set aside can be set aside" {
  play(() => {
    Lab { lea, ann, bo: _ } = left_behind()
    ann.add_case("TT")
    ann.leave()
    lea.set_aside(1)
    number = each(1, 3)
    expect_refusal(lea, lea, lea.setting_aside(number), "Only a proved case can be set aside.")
  })
}

test "setting aside is refused if it would uncover more than the lead was told, but not less" {
  play(() => {
    Lab { lea, ann, bo: _ } = left_behind()
    told_of_two = lea.setting_aside(1)
    ann.add_case("TT")
    told_of_one = lea.setting_aside(1)
    ann.revise_case(3, "TF")
    expect_refusal(lea, lea, told_of_one, "would now uncover more than you were shown")
    lea.client.send(told_of_two)
    expect coverage.gaps(lea.board()) == [0b11]
  })
}

test "setting aside is refused if the case or the properties have changed since they were seen" {
  play(() => {
    Lab { lea, ann: _, bo } = left_behind()
    from_old_screen = lea.setting_aside(1)
    if each(true, false) {
      lea.admit(bo)
      bo.revise_case(1, "TT")
      bo.leave()
    } else {
      lea.rename_property(1, "perfect")
    }

    expect_refusal(lea, lea, from_old_screen, "changed")
  })
}

test "a case that's set aside no longer fixes the theorem, but still fixes its properties" {
  play(() => {
    Lab { lea, ann, bo: _ } = left_behind()
    lea.set_aside(1)
    expect lea.set_heading("Odd order", "G is cyclic.") fails e
      and e.message.starts_with("The theorem can't be reworded")
    ann.withdraw_case(2)
    lea.set_heading("Odd order", "G is cyclic.")
    expect lea.remove_property(0) fails e and e.message.starts_with("“abelian” can't be changed")
    lea.remove_property(1)
    expect lea.board().properties.map(it => it.meaning.name) == ["abelian"]
  })
}

test "a case stays set aside when its owner rejoins, and they can't edit it or change its mark" {
  play(() => {
    Lab { lea, ann: _, bo } = left_behind()
    lea.set_aside(1)
    lea.admit(bo)
    expect bo.case(1).progress == :set_aside("Lemma 3 is false.")
    expect coverage.gaps(bo.board()) == [0b01, 0b11]
    expect_refusal(lea, bo, bo.revising(1, "TT"), "This case has been set aside.")
    expect_refusal(lea, bo, bo.proving(1, each(true, false)), "This case has been set aside.")
    bo.withdraw_case(1)
    expect lea.deeds().last() == "Bo withdrew Case 1"
  })
}

test "only its owner takes a case up again, once they're back, and only if it's set aside" {
  play(() => {
    Lab { lea, ann, bo } = left_behind()
    lea.set_aside(1)
    expect_refusal(lea, bo, lea.taking_up(1), "You aren't on this plan's team.")
    lea.admit(bo)
    for other in [lea, ann] {
      expect_refusal(lea, other, other.taking_up(1), "Only its owner can alter a case.")
    }

    expect_refusal(lea, ann, ann.taking_up(2), "This case hasn't been set aside.")
  })
}

test "a screen from before a case was set aside or taken up doesn't bring back its proved mark" {
  play(() => {
    Lab { lea, ann: _, bo } = left_behind()
    lea.admit(bo)
    marking = bo.proving(1)
    bo.leave()
    lea.set_aside(1)
    lea.admit(bo)
    expect_refusal(lea, bo, marking, "This case has been set aside.")
    taking_up = bo.taking_up(1)
    bo.take_up(1)
    expect_refusal(lea, bo, marking, "changed")

    // Nor does it take away the new one.
    bo.prove_case(1)
    expect_refusal(lea, bo, taking_up, "changed")
  })
}

test "if the lead and a colleague each count on the other's case at once, only one goes ahead" {
  play(() => {
    simulate(only: [], () => {
      Lab { lea, ann, bo: _ } = left_behind()
      ann.add_case("T-")
      (verdict, withdrawal) = (lea.setting_aside(1), ann.withdrawing(3))
      replies = tasks.map_index(2, i => {
        if i == 0 { lea.client.post_call(verdict) } else { ann.client.post_call(withdrawal) }
      })

      expect replies.count(reply => reply.status() == 200) == 1
      expect coverage.is_complete(lea.board())
    })
  })
}
