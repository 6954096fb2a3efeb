// A plan's first screen: how it stands, its grid, and what's left to settle.
import ../../share/entries { Citations }
import ../../share/patterns { Pattern, everything }
import ../../src/boards
import ./agenda { Agenda }
import ./grid { Grid }
import ./plan_layout { PlanLayout }
import ./plan_status { StatusBanner }
import ./saving { saver }
import ./selection_panel { Intent, SelectionPanel, Writing }

view GridScreen(plan_id: Text) at "/plans/{plan_id}" in PlanLayout {
  live board = await Server.boards.one(plan_id)
  live saving = saver(@board, none)
  var selected: Pattern? = none
  var intent = Intent.work_on

  // The note or the reason that's being written, and what a new case is to cite. They're here so
  // that they outlast the panel.
  var remark = ""
  var citations: Citations = []
  var last_saved: Writing? = none

  fn begin(pattern: Pattern, wanted: Intent) {
    (@selected, @intent) = (some(pattern), wanted)
    Window.focus("selection")
  }

  // The reply may be slow, so the next entry may have been begun by now.
  fn clear_saved(sent: Writing) {
    now = Writing {
      pattern: @selected else sent.pattern,
      intent: @intent,
      remark: @remark,
      citations: @citations,
    }

    // If two saves overlap, what the first one's reply cleared isn't the person's change.
    if now == sent or now == @last_saved.map(it => sent.without(it)) { @selected = none }
    left = now.without(sent)
    (@remark, @citations, @last_saved) = (left.remark, left.citations, some(sent))
  }

  if @board.properties.is_empty() {
    <div class="empty">
      <h2>"There's nothing to divide yet"</h2>
      if @board.is_led_by_me {
        <a class="button primary" href="/plans/{plan_id}/setup">"Name the properties"</a>
      } else {
        <p>"The grid will appear once {@board.lead.name} has named a property."</p>
      }
    </div>
  } else {
    <div class="two-panes" on.keydown.escape={@selected = none}>
      <Grid board={@board} selected={@selected} is_selectable on.select={@selected = value}/>
      <aside class="stack" tabindex="-1">
        if @selected is some(pattern) {
          <SelectionPanel
            board={@board}
            saving={@saving}
            pattern={pattern}
            intent={edit @intent}
            remark={edit @remark}
            citations={edit @citations}
            on.pick={@selected = value}
            on.saved={clear_saved(value)}
            on.close={@selected = none}
          />
        } else {
          <StatusBanner board={@board}/>
          <div class="row">
            <button class="primary" on.click={begin(everything, :work_on)}>"Claim a case"</button>
            <button on.click={begin(everything, :rule_out)}>"Record an impossibility"</button>
          </div>
          <small class="muted wide-only">
            "Or pick a cell or a heading in the grid. Hold Shift to take in more."
          </small>
          <Agenda board={@board} on.select={begin(value, :work_on)}/>
        }
      </aside>
    </div>
  }
}
