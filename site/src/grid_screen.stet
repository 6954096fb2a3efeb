// A plan's first screen: how it stands, its grid, and what's left to settle.
import ../../share/patterns { Pattern, everything }
import ../../src/boards
import ./agenda { Agenda }
import ./grid { Grid }
import ./panel { Intent, Panel }
import ./plan_layout { PlanLayout }
import ./plan_status { StatusBanner }
import ./saving { saver }
import ./selection_panel { SelectionPanel }

view GridScreen(plan_id: Text) at "/plans/{plan_id}" in PlanLayout {
  live board = await Server.boards.one(plan_id)
  live saving = saver(@board, none)
  var panel = Panel()
  live selected = @panel.selected()

  fn begin(pattern: Pattern, intent: Intent) {
    @panel.select(pattern)
    @panel.writing.intent = intent
    Window.focus("selection")
  }

  if @board.properties.is_empty() {
    <div class="empty">
      <h2>"There's nothing to divide yet"</h2>
      if @board.is_led_by_me {
        <a class="button primary" href="/plans/{plan_id}/setup">"Name the properties"</a>
      } else {
        <p>"The grid will appear once {@board.lead.name} has named a property."</p>
      }
    </div>
  } else {
    <div class="two-panes" on.keydown.escape={@panel.close()}>
      <Grid board={@board} selected={@selected} is_selectable on.select={@panel.select(value)}/>
      <aside class="stack" tabindex="-1">
        if @selected is not none {
          <SelectionPanel
            board={@board}
            saving={@saving}
            writing={edit @panel.writing}
            on.saved={@panel.clear_saved(value)}
            on.close={@panel.close()}
          />
        } else {
          <StatusBanner board={@board}/>
          <div class="row">
            <button class="primary" on.click={begin(everything, :work_on)}>"Claim a case"</button>
            <button on.click={begin(everything, :rule_out)}>"Record an impossibility"</button>
          </div>
          <small class="muted wide-only">
            "Or pick a cell or a heading in the grid. Hold Shift to take in more."
          </small>
          <Agenda board={@board} on.select={begin(value, :work_on)}/>
        }
      </aside>
    </div>
  }
}
