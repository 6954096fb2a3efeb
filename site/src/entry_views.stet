// How any screen refers to a case or an impossibility.
import ../../share/board { Progress }
import ../../share/entries { Verdict }

pub view CaseLink(plan_id: Str, number: Int, ...a) {
  <a href="/plans/{plan_id}/cases/{number}" ...>"Case {number}"</a>
}

pub view ImpossibilityLink(plan_id: Str, number: Int, ...a) {
  <a href="/plans/{plan_id}/impossibilities/{number}" ...>"Impossibility {number}"</a>
}

pub view ProgressBadge(progress: Progress) {
  <span class="badge" class.primary={progress is :working} class.success={progress is :proved}>
    {progress.label}
  </span>
}

pub view VerdictBadge(verdict: Verdict) {
  <span class="badge" class.warning={verdict is :pending} class.success={verdict is :accepted}>
    {verdict.label()}
  </span>
}
