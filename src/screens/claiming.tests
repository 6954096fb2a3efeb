import test_tabs { css }
import server/scenarios { becomes_true, wait }
import ../../share/entries { Argument, Scope }
import ../../share/patterns { spelled }
import ../lab { lead_of, under_way }
import ../main { play }

with scenarios, test_tabs

test "a researcher marks each property, sees who is already there, and claims the case" {
  play(() => {
    lea = under_way().lea
    tab = lea.open()
    for button in ["Claim a case", "odd: True"] { tab.click(button) }
    expect tab.is_visible("4 combinations, 1 gap")
    expect tab.texts(css(".already-here li > span:first-child")) == [
      "Case 1 (Ann) has 2",
      "Case 2 (Bo) has 2",
      "Impossibility 1 has 1",
      "Impossibility 3 has 1",
    ]
    tab.click("simple: False")
    tab.type("Note", "By induction.")
    tab.click("Claim this case")
    expect lea.case(3).scope == Scope { pattern: spelled("-FT"), note: "By induction." }
    expect tab.texts(css(".overlaps p"))
      == ["Ann and Bo share 2 combinations", "Ann and Lea share 1 combination"]
  })
}

test "a heading selects all that's under it, and an impossibility needs a reason" {
  play(() => {
    lea = lead_of()
    tab = lea.open()
    for button in ["not abelian", "It's impossible", "Record as impossible"] { tab.click(button) }
    expect tab.is_visible("Give a reason, in up to 2,000 characters.")
    tab.type("Reason", "G has exponent 2.")
    tab.click("Record as impossible")
    expect lea.impossibility(1).argument
      == Argument { pattern: spelled("F--"), reason: "G has exponent 2." }
    expect tab.is_visible("Still uncovered: 8 of the 8 combinations.")
  })
}

test "a gap is taken once, whatever the network does" {
  play(() => {
    lea = lead_of()
    lea.add_case("T--")
    tab = lea.open()
    tab.click("Take not abelian")
    tab.set_network(each(:lost_request(1), :lost_reply(1), :repeat(5s)))
    tab.click("Claim this case")
    wait(45s)
    expect lea.board().cases.size == 2 and tab.is_visible("Complete")
  })
}

test "two people who take the same gap at once are shown their overlap" {
  play(() => {
    lea = lead_of()
    (anns, bos) = (lea.let_in("Ann").open(), lea.let_in("Bo").open())
    anns.click("Take every combination")
    bos.click("Take every combination")
    bos.set_network(:late_request(2s))
    bos.click("Claim this case")
    anns.click("Claim this case")
    expect becomes_true(10s, () => anns.is_visible("Ann and Bo share 8 combinations"))
  })
}

test "a refusal is in sight, even if the button was at the foot of the window" {
  play(() => {
    lea = under_way().lea
    tab = lea.open()
    tab.resize(1280, 500)
    tab.click("Claim a case")
    lea.add_property("perfect")
    wait(5s)
    tab.click("Claim this case")
    wait(2s)
    refusal = tab.bounding_box(css(".form-error"))
    expect 0.0 < refusal.y and refusal.y + refusal.height / 2.0 < 500.0
  })
}
