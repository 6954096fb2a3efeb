// What the rules and the claims ask of the saved rows. These look inside any plan, so a query or a
// mutation goes through access.stet instead, and main.stet claims that they all do.
part of state

pub spec fn State.saved_plan(self, plan_id: Text) -> Plan? { opened(try @plans.row(plan_id)) }

pub spec fn State.saved_case(self, plan_id: Text, number: Int) -> Case? {
  opened(try @cases.row((plan_id, number)))
}

pub spec fn State.saved_impossibility(self, plan_id: Text, number: Int) -> Impossibility? {
  opened(try @impossibilities.row((plan_id, number)))
}

fn State.last_numbers(self, plan_id: Str) -> Numbers { @numbers.get(plan_id) else Numbers {} }

// Whether the plan has the cited entry, with just the marks that the citation remembers.
pub fn State.is_current(self, plan_id: Str, citation: Citation) -> Bool {
  match citation.entry {
    :case(number) =>
      @cases.get((plan_id, number)) is some(row) and opened(row).scope.pattern == citation.pattern
    :impossibility(number) => @impossibilities.get((plan_id, number)) is some(row)
      and opened(row).argument.pattern == citation.pattern
  }
}

fn State.cases_cited_by(self, plan_id: Str, number: Int) -> List<Int> {
  opened(@cases.get((plan_id, number)) else return []).scope.cited_cases()
}

pub fn State.has_properties_for(self, plan_id: Str, pattern: Pattern) -> Bool {
  @plans.get(plan_id) is some(row) and marks_only(pattern, opened(row).properties)
}

pub fn State.is_in_use(self, plan_id: Str, slot: Slot) -> Bool {
  @cases.all().under(plan_id).to_list().any(((_, row)) => opened(row).scope.mentions(slot))
    or @impossibilities.all()
      .under(plan_id)
      .to_list()
      .any(((_, row)) => opened(row).argument.pattern.mentions(slot))
}

pub fn State.has_results(self, plan_id: Str) -> Bool {
  @cases.all().under(plan_id).to_list().any(((_, row)) => opened(row).is_marked())
    or @impossibilities.all()
      .under(plan_id)
      .to_list()
      .any(((_, row)) => opened(row).verdict is :accepted)
}

fn opened<T: Copy + Owned>(row: Private<T>) -> T {
  row.read(private_rows.read_as(row.owner)) else never
}
