import test_tabs { css }
import server/scenarios
import ../share/coverage
import ./lab { Colleague, lead_of }
import ./main { play }

with scenarios

fn names(lea: Colleague) -> List<Text> { lea.board().properties.map(it => Text(it.meaning.name)) }

test "a plan has at most six properties, and removing one makes room" {
  play(() => {
    lea = lead_of(["a", "b", "c", "d", "e", "f"])
    expect lea.add_property("g") fails e and e.message == "A plan can have at most 6 properties."
    lea.remove_property(1)
    lea.add_property("g")
    expect names(lea) == ["a", "c", "d", "e", "f", "g"]
    expect lea.board().properties.map(it => it.slot) == [0, 2, 3, 4, 5, 1]
  })
}

test "two properties can't have the same name" {
  play(() => {
    lea = lead_of()
    expect lea.add_property(" simple ") fails e and e.message == "Another property has that name."
    expect lea.rename_property(0, "odd") fails e and e.message == "Another property has that name."
    lea.rename_property(0, "cyclic")
    expect names(lea) == ["cyclic", "simple", "odd"]

    // A property doesn't clash with itself, or with one that has other capitals.
    lea.rename_property(2, "odd", definition: "Its order is odd.")
    lea.add_property("Odd")
    expect names(lea) == ["cyclic", "simple", "odd", "Odd"]
  })
}

test "the lead puts the properties in order" {
  play(() => {
    lea = lead_of()
    lea.client.send(Server.properties.move(lea.plan_id, 2, 0))
    expect names(lea) == ["odd", "abelian", "simple"]
    lea.client.send(Server.properties.move(lea.plan_id, 0, none))
    expect names(lea) == ["odd", "simple", "abelian"]
  })
}

test "a property is fixed for as long as something marks it" {
  play(() => {
    lea = lead_of()
    lea.add_case("T--")
    lea.add_impossibility("-F-")
    expect lea.rename_property(0, "cyclic") fails e
      and e.message.starts_with("“abelian” can't be changed")
    expect lea.remove_property(1) fails e and e.message.starts_with("“simple” can't be changed")
    lea.remove_property(2)
    lea.withdraw_case(1)
    lea.rename_property(0, "cyclic")
    expect names(lea) == ["cyclic", "simple"]
  })
}

test "a new property uncovers nothing, and clears no proved mark" {
  play(() => {
    lea = lead_of(["abelian"])
    for letters in ["T", "F"] { lea.add_case(letters) }
    lea.prove_case(1)
    lea.add_property("simple")
    expect coverage.gaps(lea.board()).is_empty() and lea.case(1).progress is :proved
  })
}

// ## Through the page

test "the lead adds, rewords and removes properties" with test_tabs {
  play(() => {
    tab = lead_of(["abelian", "simple"]).open("/setup")
    tab.type("Short name", "simple")
    tab.click("Add property")
    expect tab.is_visible("Another property has that name.")
    tab.type("Short name", "odd")
    tab.click("Add property")
    tab.click("Edit abelian")
    tab.type("New name", "cyclic")
    tab.click("Save property")
    tab.click("Remove simple")
    expect tab.texts(css(".property strong")) == ["cyclic", "odd"]
  })
}

test "only the lead is offered changes, and only to what isn't in use" with test_tabs {
  play(() => {
    lea = lead_of()
    ann = lea.let_in("Ann")
    ann.add_case("T--")
    (leas, anns) = (lea.open("/setup"), ann.open("/setup"))
    expect leas.is_visible("Edit simple") and not leas.is_visible("Edit abelian")
    expect anns.texts(css(".property strong")) == ["abelian", "simple", "odd"]
    expect not anns.is_visible("Edit simple") and not anns.is_visible("Add property")
  })
}
