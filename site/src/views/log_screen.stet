// The log, newest first, with figures for the entries that its filters let through.
import browser
import csv
import fields
import icons { Icon }
import locale
import extra/data_table { DataTable }
import ../dispatch
import ../rules/journal { Entry }
import ../rules/wording
import ./marks { ModeBadge }

data Row {
  position: Int,
  time: Text,
  incident: Text,
  mode: Text,
  clock: Text,
  text: Text,
  delay: Int?,
}

Row is fields.Fields

pub view LogScreen() {
  live columns = [
    data_table.column("time", "Time", sortable: false, width: 190),
    data_table.column("incident", "Incident", filter: true, width: 210),
    data_table.column("mode", "Mode", filter: true, width: 110),
    data_table.column("clock", "Clock", sortable: false, width: 90, numeric: true),
    data_table.column("text", "What happened", sortable: false, cell_class: "wraps"),
    data_table.column("delay", "Late by", width: 110, numeric: true, searchable: false),
  ]
  live rows = List.filled_by(dispatch.log.size, i => row_for(i, dispatch.log[i])).reversed()
  live table = data_table.table(@rows, row => "{row.position}", @columns)
  live matching = @table.matching_rows().map(row => dispatch.log[row.position])

  <section class="panel stack">
    <header class="row">
      <hgroup>
        <h2>"Log"</h2>
        <p class="muted">"This browser keeps up to {journal.capacity.with_commas()} entries."</p>
      </hgroup>
      <button class="end" disabled={@matching.is_empty()} on.click={download(@matching)}>
        <Icon name={icons.download}/>"Download CSV"
      </button>
    </header>
    <Figures entries={@matching}/>
    <DataTable table={@table} label="Log" empty="Each call that you make will be listed here.">
      view cell(row, field) {
        match field {
          "mode" => <ModeBadge mode={if row.mode == "live" { :live } else { :practice }}/>
          "delay" => if row.delay is some(delay) { {wording.stopwatch(delay)} }
          else => "{@table.cell_text(row, field)}"
        }
      }
    </DataTable>
  </section>
}

fn row_for(position: Int, entry: Entry) -> Row {
  Row {
    position,
    time: locale.date_time(entry.at, date_style: :short, time_style: :medium),
    incident: entry.incident,
    mode: entry.mode.name,
    clock: wording.stopwatch(entry.elapsed),
    text: entry.text,
    delay: entry.delay,
  }
}

view Figures(entries: [Entry]) {
  live figures = journal.promptness(entries)

  <dl class="stats">
    <div><dt>"Calls made"</dt><dd>{@figures.calls}</dd></div>
    <div><dt>"Within a minute"</dt><dd>{@figures.within_a_minute}</dd></div>
    <div>
      <dt>"Longest delay"</dt><dd>{@figures.longest_delay.map(wording.stopwatch) else "–"}</dd>
    </div>
  </dl>
}

fn download(entries: [Entry]) {
  var sheet = csv.Writer.for_people(',')
  sheet.write_row([
    "Time (UTC)", "Incident", "Mode", "Seconds elapsed", "What happened", "Seconds late",
  ])
  for entry in entries {
    delay = entry.delay.map(seconds => "{seconds}") else ""
    sheet.write_row([
      "{entry.at}",
      entry.incident,
      entry.mode.name,
      "{entry.elapsed}",
      entry.text,
      delay,
    ])
  }

  Files.download(File([sheet.take_text()], "ten-mark-log.csv"))
}
