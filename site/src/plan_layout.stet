// What a plan's screens share: its title, its theorem and its tabs.
import router
import ../../src/boards
import ./layout { Shell }
import ../../src/teams

table Section     | label: Str {
  grid            | "Grid"
  cases           | "Cases"
  impossibilities | "Impossibilities"
  outline         | "Outline"
  history         | "History"
  team            | "Team"
  setup           | "Setup"
}

pub view PlanLayout(plan_id: Text, children: view()) at "/plans/{plan_id}" in Shell {
  live board = await Server.boards.one(plan_id)
  live applicants = await Server.teams.applicants(plan_id)
  live undecided = @board.impossibilities.count(it => it.verdict is :pending)
  live section = Section.from_name(router.segments().get(2) else "") else Section.grid

  <title>{@board.heading.title}</title>
  <main class="flow plan">
    <hgroup>
      <h1>{@board.heading.title}</h1>
      if not @board.heading.theorem.is_blank() {
        <p class="theorem"><strong>"Theorem. "</strong><em>{@board.heading.theorem}</em></p>
      }
    </hgroup>
    <nav aria-label="Parts of the plan">
      for tab in Section.all {
        <a href={address(plan_id, tab)} aria-current={if tab == @section { "page" }}>
          <span>{tab.label}</span>
          if tab is :impossibilities and @board.is_led_by_me and @undecided > 0 {
            <span class="badge warning">"{@undecided} to decide"</span>
          }
          if tab is :team and not @applicants.is_empty() {
            <span class="badge primary">"{@applicants.size} asking"</span>
          }
        </a>
      }
    </nav>
    <div class="stack">children()</div>
  </main>
}

fn address(plan_id: Str, section: Section) -> Href {
  if section is :grid { "/plans/{plan_id}" } else { "/plans/{plan_id}/{section.name}" }
}
