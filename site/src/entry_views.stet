// How any screen refers to a case or an impossibility.
import avatar { Avatar }
import icons { Icon }
import ../../share/board { Person, Progress }
import ../../share/entries { Entry, Verdict }

pub view CaseLink(plan_id: Str, number: Int, ...a) {
  <a href="/plans/{plan_id}/cases/{number}" ...>"Case {number}"</a>
}

pub view ImpossibilityLink(plan_id: Str, number: Int, ...a) {
  <a href="/plans/{plan_id}/impossibilities/{number}" ...>"Impossibility {number}"</a>
}

pub view EntryLink(plan_id: Str, entry: Entry) {
  match entry {
    :case(number) => <CaseLink plan_id={plan_id} number={number}/>
    :impossibility(number) => <ImpossibilityLink plan_id={plan_id} number={number}/>
  }
}

pub type BadgeColor = plain | primary | success | warning

pub table progress_color(progress: Progress) -> BadgeColor {
  :working or :conditional    => :primary
  :proved                     => :success
  :abandoned or :set_aside(_) => :plain
}

pub table verdict_color(verdict: Verdict) -> BadgeColor {
  :pending     => :warning
  :accepted    => :success
  :rejected(_) => :plain
}

pub view Badge(label: Str, color: BadgeColor) {
  <span class="badge {if color is :plain { "" } else { color.name }}">{label}</span>
}

pub view ProgressBadge(progress: Progress) {
  <Badge label={progress.label()} color={progress_color(progress)}/>
}

pub view VerdictBadge(verdict: Verdict) {
  <Badge label={verdict.label()} color={verdict_color(verdict)}/>
}

// Why the lead rejected an impossibility, or set a case aside.
pub view Objection(text: Str) {
  <div class="alert warning">
    <div><strong>"The lead's objection"</strong><p class="math">{text}</p></div>
  </div>
}

// The top of the panel beside the grid. `children` is its badge.
pub view EntryHeader(title: Str, person: Person, plan_id: Str, children: view()) {
  <div class="row">
    <h2 id="entry-title" tabindex="-1">{title}</h2>
    children()
    <a class="button ghost icon end" href="/plans/{plan_id}" aria-label="Back to the grid">
      <Icon name={icons.x}/>
    </a>
  </div>
  <p class="row"><Avatar name={person.name}/>{person.name}</p>
}

pub view Missing(name: Str, plan_id: Str) {
  <div class="empty">
    <h2>"There's no {name}"</h2>
    <p>"It may have been withdrawn."</p>
    <a href="/plans/{plan_id}">"Back to the grid"</a>
  </div>
}
