// Joining one report of a fire into another, with the two compared beside the outcome.
import fields
import extra/data_table
import widgets/dialog
import ../clocks
import ../dispatch
import ../rules/clock { Clocks }
import ../rules/desk { Desk }
import ../rules/incident { Incident, Refusal }
import ../rules/procedure { StepKey }
import ../rules/wording
import ./form_parts { Problem }

pub view JoinDialog(number: Int, incident: Incident, on.close) {
  var kept = dispatch.desk.partners(number).first() else number
  live outcome = joined(dispatch.desk, @kept, number, clocks.now)

  <dialog.Dialog class="roomy" aria-label="Join" on.close={on.close()}>
    <h2>"Join #{number} {incident.name}"</h2>
    <form on.submit={dispatch.send(:join(@kept, number))}>
      <label>
        "It's the same fire as"
        <select value={edit @kept}>
          for partner in dispatch.desk.partners(number) {
            <option value={partner}>"#{partner} {dispatch.desk.incidents[partner].name}"</option>
          }
        </select>
      </label>
      if incident.mayday is not none { <Problem text={Refusal.mayday_joined.message}/> }
      if @outcome is some(after) {
        <Comparison kept={@kept} other={number} after={after}/>
      }
      <footer>
        <button type="button" on.click={on.close()}>"Cancel"</button>
        <button class="primary" disabled={@outcome is none}>"Join incidents"</button>
      </footer>
    </form>
  </dialog.Dialog>
}

// The preview runs the real order on a copy, so it can't disagree with what happens.
fn joined(take desk: Desk, kept: Int, other: Int, now: Clocks) -> Incident? {
  desk.carry_out(:join(kept, other), now) catch _ { return none }
  desk.incidents.get(kept)
}

data Row { id: Text, what: Text, kept: Text, other: Text, joined: Text }
Row is fields.Fields

view Comparison(kept: Int, other: Int, after: Incident) {
  live columns = [
    data_table.column("what", "Compared", sortable: false),
    data_table.column("kept", "#{kept}", sortable: false),
    data_table.column("other", "#{other}", sortable: false),
    data_table.column("joined", "Joined", sortable: false, cell_class: "outcome"),
  ]
  live now = clocks.now.now(after.mode)
  live rows = compare(dispatch.desk.incidents[kept], dispatch.desk.incidents[other], after, @now)
  live table = data_table.table(@rows, row => row.id, @columns, is_paged: false)

  <data_table.Table table={@table} label="The two reports, and the joined incident" cards={false}/>
}

fn compare(kept: Incident, other: Incident, after: Incident, now: Int) -> List<Row> {
  sides = [kept, other, after]
  var rows: List<Row> = [
    row("name", "Name", sides.map(it => it.name)),
    row("clock", "Clock", sides.map(it => wording.stopwatch(now - it.start))),
    row("channel", "Channel", sides.map(it => it.channel)),
    row("units", "Units", sides.map(it => it.crew.keys().join(", "))),
  ]

  for key, duty in after.duties {
    cells = sides.map(it => standing_at(it, key, now))
    rows.push(
      row("{key.mayday?.name else "step"} {key.kind.name} {key.title}", duty.step.title, cells)
    )
  }

  rows
}

fn row(id: Str, what: Str, cells: [Text]) -> Row {
  Row { id, what, kept: cells[0], other: cells[1], joined: cells[2] }
}

fn standing_at(incident: Incident, key: StepKey, now: Int) -> Text {
  wording.standing(incident.duties.get(key) else return "–", now)
}
