// The first screen lists the plans that someone is working on.
import icons { Icon }
import router
import widgets/dialog
import ../../src/boards
import ../../src/plans
import ./layout { Field, LongField, Shell }
import ./plan_card { PlanCards }

view PlansScreen() at "/" in Shell {
  live mine = await Server.boards.mine()
  live archived = @mine.filter(it => it.is_archived)
  var is_starting = false

  <title>"Your plans"</title>
  <main class="flow">
    <header>
      <h1>"Your plans"</h1>
      <button class="primary" on.click={@is_starting = true}>
        <Icon name={icons.plus}/>
        "Start a plan"
      </button>
    </header>
    if @mine.is_empty() {
      <div class="empty">
        <h2>"You have no plans yet"</h2>
        <p>"Start one for a proof that you lead, or ask a colleague for the link to theirs."</p>
      </div>
    }
    <PlanCards boards={@mine.filter(it => not it.is_archived)}/>
    if not @archived.is_empty() {
      <details>
        <summary>"Archived ({@archived.size})"</summary><PlanCards boards={@archived}/>
      </details>
    }
    if @is_starting { <StartDialog on.close={@is_starting = false}/> }
  </main>
}

view StartDialog(on.close) {
  <dialog.Dialog aria-label="New plan" on.close={on.close()}>
    <form
      on.submit={
        plan_id = await Server.plans.start(form)
        router.push("/plans/{plan_id}/setup")
      }
    >
      <h2>"New plan"</h2>
      <Field label="Title" name="title" required autofocus/>
      <LongField label="Theorem" name="theorem" placeholder="Let G be a finite group in which…"/>
      <p class="muted">"You'll be its lead. Only the people you let in can see it."</p>
      <footer>
        <button type="button" on.click={on.close()}>"Cancel"</button>
        <button class="primary">"Start"</button>
      </footer>
    </form>
  </dialog.Dialog>
}
