// What a plan's link shows to someone who isn't on its team.
import ../../src/teams

pub view Door(plan_id: Text) {
  live door = Server.teams.door(plan_id)

  // The plan takes this view's place as soon as the lead lets them in.
  task live { await Server.follow_changes() }

  if @door is some(door) {
    <h1>"{door.lead_name} leads this plan"</h1>
    if door.admission is :not_asked {
      <p>
        "Only its team can see it. If you ask to join, {door.lead_name} will see your name and your email address."
      </p>
      <div>
        <button class="primary" on.click={await Server.teams.ask_to_join(plan_id)}>
          "Ask to join"
        </button>
      </div>
    } else {
      <p role="status">"You've asked to join. The plan will open here once you're let in."</p>
    }
  } else if @door.failure is some(failure) {
    <h1>{failure.message}</h1>
  }
}
