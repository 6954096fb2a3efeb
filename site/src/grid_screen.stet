// A plan's first screen: how it stands, its grid, and what's left to settle.
import ../../share/patterns { Pattern }
import ../../src/boards
import ./agenda { Agenda }
import ./grid { Grid }
import ./plan_layout { PlanLayout }
import ./plan_status { StatusBanner }

view GridScreen(plan_id: Text) at "/plans/{plan_id}" in PlanLayout {
  live board = await Server.boards.one(plan_id)
  var selected: Pattern? = none

  if @board.properties.is_empty() {
    <div class="empty">
      <h2>"There's nothing to divide yet"</h2>
      if @board.is_led_by_me {
        <a class="button primary" href="/plans/{plan_id}/setup">"Name the properties"</a>
      } else {
        <p>"The grid will appear once {@board.lead.name} has named a property."</p>
      }
    </div>
  } else {
    <div class="two-panes">
      <Grid board={@board} selected={@selected} is_selectable on.select={@selected = value}/>
      <aside class="stack">
        <StatusBanner board={@board}/>
        <Agenda board={@board} on.select={@selected = value}/>
      </aside>
    </div>
  }
}
