// Who is on a plan's team, what each has taken on, and who is asking to join.
import avatar { Avatar }
import browser
import router
import widgets/dialog
import widgets/toasts
import ../../share/board { Board, Person }
import ../../src/boards
import ../../src/teams { Applicant }
import ./plan_layout { PlanLayout }

view TeamScreen(plan_id: Text) at "/plans/{plan_id}/team" in PlanLayout {
  live board = await Server.boards.one(plan_id)
  live applicants = await Server.teams.applicants(plan_id)
  live disabled_ids = await Server.teams.disabled_members(plan_id)

  <div class="two-panes">
    <div class="stack">
      if not @applicants.is_empty() {
        <h2>"Asking to join"</h2>
        <ul class="list">
          for applicant in @applicants { <ApplicantRow plan_id={plan_id} applicant={applicant}/> }
        </ul>
      }
      <h2>"On the team"</h2>
      <ul class="list team">
        for person in @board.team {
          <MemberRow board={@board} person={person} is_disabled={@disabled_ids.has(person.id)}/>
        }
      </ul>
    </div>
    <Invitation board={@board}/>
  </div>
}

view ApplicantRow(plan_id: Text, applicant: Applicant) {
  <li>
    <Avatar name={applicant.name}/>
    <div>{applicant.name}<small>{applicant.email}</small></div>
    <button
      class="ghost"
      aria-label="Turn {applicant.name} away"
      on.click={await Server.teams.turn_away(plan_id, applicant.id)}
    >
      "Turn away"
    </button>
    <button
      class="primary"
      aria-label="Let {applicant.name} in"
      on.click={await Server.teams.let_in(plan_id, applicant.id)}
    >
      "Let in"
    </button>
  </li>
}

view MemberRow(board: Board, person: Person, is_disabled: Bool) {
  live cases = board.cases.filter(it => it.owner == person)
  live proved = @cases.count(it => it.progress is :proved)

  fn remove(question: Str, answer: Str) -> Bool {
    detail = "Cases that are marked proved will stay as they are. The rest will be abandoned, which may leave gaps."
    if not await dialog.confirm(question, detail: detail, accept: answer, is_destructive: true) {
      return false
    }

    await Server.teams.remove(board.id, person.id)
    true
  }

  fn hand_on_lead() {
    if await dialog.confirm(
      "Make {person.name} the lead?",
      detail: "You'll stay on as a researcher.",
      accept: "Hand on the lead",
    ) {
      await Server.teams.hand_on_lead(board.id, person.id)
    }
  }

  <li>
    <Avatar name={person.name}/>
    <div>
      {person.name}<small>"{@cases.size.with_noun("case", "cases")}, {@proved} proved"</small>
    </div>
    if is_disabled { <span class="badge warning">"Account disabled"</span> }
    if person == board.lead {
      <span class="badge primary">"Lead"</span>
    } else if board.is_led_by_me {
      <button
        class="ghost"
        aria-label="Make {person.name} the lead"
        on.click={await hand_on_lead()}
      >
        "Make lead"
      </button>
      <button
        class="ghost"
        aria-label="Remove {person.name}"
        on.click={_ = await remove("Remove {person.name}?", "Remove them")}
      >
        "Remove"
      </button>
    } else if person == board.me {
      <button
        class="ghost"
        on.click={if await remove("Leave this team?", "Leave the team") { router.push("/") }}
      >
        "Leave"
      </button>
    }
  </li>
}

view Invitation(board: Board) {
  var origin = ""
  live link = "{@origin}/plans/{board.id}"

  task read_origin { @origin = window.origin }

  fn copy_link() {
    if await Clipboard.write(@link) {
      toasts.show("Link copied", kind: :success)
    } else {
      toasts.show(
        "This browser wouldn't copy the link. Select it and copy it yourself.",
        kind: :error,
      )
    }
  }

  <section class="card stack">
    <h2>"Bring in a colleague"</h2>
    <p class="muted">
      "Send them this link. They can ask to join, and see none of the plan until {board.lead.name} lets them in."
    </p>
    <input aria-label="The plan's link" readonly value={@link}/>
    <button on.click={await copy_link()}>"Copy link"</button>
  </section>
}
