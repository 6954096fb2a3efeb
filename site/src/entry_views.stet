// How any screen refers to a case or an impossibility.

pub view CaseLink(plan_id: Str, number: Int, ...a) {
  <a href="/plans/{plan_id}/cases/{number}" ...>"Case {number}"</a>
}

pub view ImpossibilityLink(plan_id: Str, number: Int, ...a) {
  <a href="/plans/{plan_id}/impossibilities/{number}" ...>"Impossibility {number}"</a>
}
