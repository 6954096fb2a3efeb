// The lead names the yes-or-no properties by which a proof is divided.
import calls { Edit, Seen }
import unicode
import server/backend { Tx, User }
import ../share/patterns { Slot, all_slots, max_properties }
import ../share/plan { Meaning, Property }
import ./access { Member }
import ./boards
import ./distinct
import ./history
import ./state { Plan, State }

export mutation add(user: User, edit db: State, edit tx: Tx, plan_id: Text, meaning: Meaning) {
  lead = access.lead(db, user, plan_id)
  saved = lead.plan(db)
  slot = all_slots.first_where(it => saved.properties.all(taken => taken.slot != it))
    else fail calls.invalid("A plan can have at most {max_properties} properties.")
  added = Property { slot, meaning }
  check_name_is_free(saved, added)
  db.put_plan(plan_id, Plan { ..saved, properties: saved.properties + [added] })
  history.record(edit db, edit tx, plan_id, "added the property “{meaning.name}”")
}

export mutation reword(
  user: User,
  edit db: State,
  edit tx: Tx,
  plan_id: Text,
  slot: Slot,
  change: Edit<Meaning>,
) -> Meaning {
  lead = access.lead(db, user, plan_id)
  var saved = lead.plan(db)
  at = position(saved, slot)
  previous = copy saved.properties[at]
  meaning = change.over(previous.meaning)
  if meaning == previous.meaning { return meaning }

  check_unused(db, lead, previous)
  check_name_is_free(saved, Property { slot, meaning })
  spec listed = saved.properties
  saved.properties[at].meaning = meaning
  prove every property in listed { property == previous or saved.properties.has(property) }
  db.put_plan(plan_id, saved)
  renamed = if meaning.name == previous.meaning.name { "" } else { " as “{meaning.name}”" }
  history.record(
    edit db,
    edit tx,
    plan_id,
    "reworded the property “{previous.meaning.name}”{renamed}",
  )
  meaning
}

export mutation remove(
  user: User,
  edit db: State,
  edit tx: Tx,
  plan_id: Text,
  seen: Seen<Property>,
) {
  lead = access.lead(db, user, plan_id)
  var saved = lead.plan(db)
  spec listed = saved.properties
  at = position(saved, seen.value.slot)
  removed = saved.properties.remove(at)
  proof distinct.survives_removal(listed, at)
  prove every property in listed { property == removed or saved.properties.has(property) }
  seen.check_unchanged(removed)
  check_unused(db, lead, removed)
  db.put_plan(plan_id, saved)
  history.record(edit db, edit tx, plan_id, "removed the property “{removed.meaning.name}”")
}

// The order only decides how the grid is laid out. With no `before`, the property goes last.
export mutation move(user: User, edit db: State, plan_id: Text, slot: Slot, before: Slot?) {
  saved = access.lead(db, user, plan_id).plan(db)
  var properties = copy saved.properties
  moved = properties.remove(position(saved, slot))
  prove every property in saved.properties { property == moved or properties.has(property) }
  properties.insert(properties.find_where(it => it.slot == before) else properties.size, moved)
  prove every property in saved.properties { properties.has(property) }
  proof distinct.survives_reordering(saved.properties, properties)
  db.put_plan(plan_id, Plan { ..saved, properties })
}

fn position(saved: Plan, slot: Slot) -> Size {
  saved.properties.find_where(it => it.slot == slot)
    else fail calls.not_found("That property has been removed.")
}

// Changing what a property means would alter the cases that mark it, which only their owners may
// do.
fn check_unused(db: State, lead: Member, property: Property) {
  claim fails == db.is_in_use(lead.plan_id, property.slot)

  if boards.board_as_marked(db, lead).is_in_use(property.slot) {
    fail calls.invalid(
      "“{property.meaning.name}” can't be changed while a case, a citation or an impossibility marks it."
    )
  }
}

// Capitals count, since "p-group" and "P-group" are different things.
fn check_name_is_free(saved: Plan, wanted: Property) {
  name = unicode.trim(wanted.meaning.name)
  if saved.properties.any(it => it.slot != wanted.slot and unicode.trim(it.meaning.name) == name) {
    fail calls.invalid("Another property has that name.", field: "name")
  }
}
