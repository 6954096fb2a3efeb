import test_tabs { css }
import server/scenarios { becomes_true, wait }
import ../../share/entries { Scope }
import ../../share/patterns { spelled }
import ../lab { lead_of, under_way }
import ../main { play }
import ./helpers { marks_shown, question }

with scenarios, test_tabs

test "a colleague sees what each narrowing would uncover, but can't save one" {
  play(() => {
    tab = under_way().lea.open("/cases/1")
    expect tab.is_visible("Giving it up altogether would uncover 2 combinations.")
    expect tab.texts(css(".narrowings .badge")) == ["2", "0", "1", "1"]
    expect tab.texts(css(".narrowings .wrap .math")) == [
      "abelian, not simple",
      "nothing",
      "abelian, not simple, not odd",
      "abelian, not simple, odd",
    ]
    tab.click("Try odd")
    expect tab.texts(css(".report :is(p, li)"))
      == ["This would uncover 1 combination:", "abelian, not simple, not odd"]
    expect tab.attribute(css(".at-risk"), "id") == "cell-1-1"
    expect tab.texts(css("#cell-1-0.tone-proved")) == ["2 Bo ✓"]
    expect tab.is_disabled("abelian: Either")
    expect not tab.is_visible("Save changes") and not tab.is_visible("Withdraw")
  })
}

test "a case's report lists the ways to narrow it on both sides of the property that it marks" {
  play(() => {
    lea = lead_of(["abelian", "simple", "odd"])
    lea.add_case("-T-")
    tab = lea.open("/cases/1")
    expect tab.texts(css(".narrowings td:first-child"))
      == ["abelian", "not abelian", "odd", "not odd"]
    expect tab.texts(css(".narrowings .badge")) == ["2", "2", "2", "2"]
  })
}

test "a case's report has two rows for each open property, wherever the marked ones are" {
  play(() => {
    names: List<Str> = ["a", "b", "c", "d", "e", "f"]
    lea = lead_of(names)
    letters = each("------", "T-----", "-----F", "-T-F-T", "FT--TF", "TFTFTF")
    lea.add_case(letters)
    open = names.filter(name => letters[Int(name[0] - 'a')] == '-')
    expect lea.open("/cases/1").texts(css(".narrowings td:first-child .math"))
      == open.flat_map(name => ["{name}", "not {name}"])
  })
}

test "an owner is warned before a narrowing leaves a gap, and before a widening clears the mark" {
  play(() => {
    ann = under_way().ann
    tab = ann.open("/cases/1")
    for button in ["Mark as proved", "odd: True", "Save changes"] { tab.click(button) }
    expect tab.is_visible("Leave 1 combination uncovered?")
    tab.click("Save anyway")
    expect ann.case(1).scope.pattern == spelled("T-T")
      and tab.texts(css("aside .badge")) == ["Proved"]
    expect tab.texts(css("#cell-1-1")) == ["gap"]

    tab.click("odd: Either")
    expect tab.is_visible("This widens the case, so saving will clear its proved mark.")
    tab.click("Save changes")
    expect tab.texts(css("aside .badge")) == ["In progress"]
  })
}

test "an owner who cancels a narrowing keeps her edit, and can still save it" {
  play(() => {
    ann = lead_of().let_in("Ann")
    ann.add_case("T--", "By induction.")
    (tab, saved) = (ann.open("/cases/1"), ann.board())
    tab.click("simple: True")
    tab.type("Note", "By Sylow.")
    tab.click("Save changes")
    expect question(tab).first() == "Leave 2 combinations uncovered?"
    tab.click("Cancel")
    expect ann.board() == saved
    expect marks_shown(tab) == ["True", "True", "Either"] and tab.value("Note") == "By Sylow."

    for button in ["Save changes", "Save anyway"] { tab.click(button) }
    expect ann.case(1).scope == Scope { pattern: spelled("TT-"), note: "By Sylow." }
    expect ann.deeds().last()
      == "Ann narrowed Case 1 (now abelian, simple), uncovering 2 combinations"
  })
}

test "a narrowing that was harmless is refused if a colleague steps back first" {
  play(() => {
    people = under_way()
    tab = people.ann.open("/cases/1")
    tab.click("simple: False")
    expect tab.is_visible("This would uncover nothing.")
    tab.set_network(:late_request(2s))
    tab.click("Save changes")
    people.bo.revise_case(2, "FT-")
    expect becomes_true(
      10s,
      () => tab.has_text(css("form"), "would now uncover more than you were shown"),
    )
    expect becomes_true(10s, () => tab.is_visible("This would uncover 2 combinations:"))
    expect people.ann.case(1).scope.pattern == spelled("T--")
  })
}

test "an edit doesn't silently undo one from the owner's other device" {
  play(() => {
    ann = under_way().ann
    tab = ann.open("/cases/1")
    tab.click("abelian: Either")
    ann.revise_case(1, "TF-")
    wait(5s)
    tab.click("Save changes")
    expect ann.case(1).scope.pattern == spelled("TF-")
    expect tab.has_text(css("form"), "while you were editing")
  })
}

test "an owner discards a change, and then withdraws the case" {
  play(() => {
    tab = under_way().ann.open("/cases/1")
    for button in ["odd: True", "Discard changes", "Withdraw"] { tab.click(button) }
    expect tab.is_visible("That will uncover 2 combinations (abelian, not simple).")
    tab.click("Withdraw it")
    expect tab.is_visible("Still uncovered: 4 of the 8 combinations.")
    tab.back()
    expect tab.is_visible("There's no Case 1")
  })
}
