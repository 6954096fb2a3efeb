// What has happened to a plan, newest first.
import avatar { Avatar }
import widgets/relative_time { RelativeTime }
import ../../src/history
import ./plan_layout { PlanLayout }

view HistoryScreen(
  plan_id: Text,
  before: Text? = none,
) at "/plans/{plan_id}/history" in PlanLayout {
  live found = await Server.history.page(plan_id, before)

  <ol class="list history">
    for happening in @found.happenings {
      <li>
        <Avatar name={happening.actor}/>
        <p><strong>{happening.actor}</strong>" {happening.deed}"</p>
        <RelativeTime at={happening.at} is_past class="muted end"/>
      </li>
    }
  </ol>
  <nav class="row">
    if before is not none { <a href="/plans/{plan_id}/history">"Newest"</a> }
    if @found.older is some(cursor) {
      <a class="end" href="/plans/{plan_id}/history?before={cursor}">"Older"</a>
    }
  </nav>
}
