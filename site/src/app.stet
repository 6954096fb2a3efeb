// The page. Each screen is a view with an address. To add one, write it in a file of its own and
// import that file here.
import calls { CallError }
import router
import site
import ./account_screen
import ./case_screen
import ./door { Door }
import ./grid_screen
import ./history_screen
import ./impossibility_screen
import ./layout { Layout }
import ./list_screens
import ./outline_screen
import ./people_screen
import ./plans_screen
import ./reset_screens
import ./setup_screen
import ./team_screen
import ./welcome { Welcome }

// The page's settings, which an ordinary app leaves as they are.
const config = site.Config {}

// This takes a screen's place if there's no such address, or if a query that the screen awaits is
// refused.
view ErrorPage(error: CallError) at else in Layout {
  // If a session has just ended, the layout is already offering a sign-in.
  if error.kind is :signed_out and not Server.session_ended {
    <Welcome/>
  } else {
    <main class="flow narrow">
      if error.code == "not_on_team" and router.segments() is ["plans", plan_id, ..] {
        <Door plan_id={plan_id}/>
      } else {
        <h1>{error.message}</h1>
      }
      <a href="/">"Go to your plans"</a>
    </main>
  }
}
