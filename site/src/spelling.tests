// One unit, channel or step that's written in two ways, through the page.
import test_tabs { BrowserTab, css, open_tab }
import ./helpers {
  crew_of, declare, held_calls, import_text, join, later_scripts, open_quiet_desk, open_saved,
  plant, saved_text, show_board, start_incident, steps_of, tallies,
}

with test_tabs

test "a mayday holds the notice of an incident whose channel was pasted with a no-break space" {
  tab = open_quiet_desk()
  start_incident(tab, "Oak", units: "ENGINE 1, L1", minutes_ago: "10")
  start_incident(tab, "Elm", channel: "TAC\u{A0}1", units: "E7", minutes_ago: "10")
  declare(tab, 4, "ENGINE 1")
  expect held_calls(tab)
    == ["Elapsed time #4 Oak TAC 1 due now", "Elapsed time #5 Elm TAC 1 due now"]
}

test "an upgrade doesn't add a step again for a no-break space in its title" {
  tab = open_quiet_desk()
  start_incident(tab, "Oak")
  tab.click("Procedures")
  import_text(
    tab,
    `{"procedures":[{"name":"Pasted","steps":[{"title":"Gas\u00a0company","kind":"utility",`
      + `"route":"phone","timing":{"first":5}}]}]}`,
  )
  show_board(tab)
  tab.click("Upgrade #4")
  tab.type("New procedure", "Pasted")
  expect tab.is_visible("It already has every step of this procedure.")
  tab.click("Upgrade incident")
  expect tab.texts(css(".facts")) == ["Live TAC 1 Structure fire + Pasted"]
  expect steps_of(tab, 4).count(step => step.starts_with("Gas")) == 1
}

test "a unit in trouble isn't told to move for being pasted with an odd space or dash" {
  set_time_limit(120s)
  pasted = each("ENGINE\u{A0}1", "ENGINE\u{2011}1", "ENGINE\u{2013}1", "ENGINE 1\u{200B}")
  tab = open_quiet_desk()
  start_incident(tab, "Oak", units: "ENGINE 1, L1")
  start_incident(tab, "Elm", channel: "TAC 2", units: pasted)
  declare(tab, 4, "ENGINE 1")
  join(tab, 5)
  expect later_scripts(tab)[0] == "Nobody is left to move."
  expect tallies(tab) == ["Waiting for ENGINE 1, L1"]
}

test "a unit takes the spelling that another tab gave it while New incident was open" {
  (tab, second) = (open_quiet_desk(), open_tab("/"))
  tab.click("New incident")
  tab.type("Name", "Elm")
  tab.type("Radio channel", "TAC 2")
  tab.type("Units", "E-1,")
  start_incident(second, "Oak")
  tab.click("Start the clock")
  expect crew_of(tab, 5) == ["E1"]
  declare(tab, 4, "E1")
  join(tab, 5)
  expect crew_of(tab, 4) == ["E1", "L1"] and tab.is_visible("Nobody is left to move.")
  tab.paste("Units of #4", "E5,")
  expect crew_of(tab, 4) == ["E1", "L1", "E5"] and tab.count(css("dialog")) == 0
}

test "a name takes the spelling that another tab saved while this one was frozen" {
  tab = open_quiet_desk()
  quiet = saved_text(tab)
  start_incident(tab, "Oak", channel: "OPS 5")
  with_oak = saved_text(tab)
  plant(tab, quiet)
  tab.reload()

  plant(tab, with_oak, is_heard: false)
  start_incident(tab, "Elm", channel: "ops-5", units: "E-1,")
  expect crew_of(tab, 5) == ["E1"]
  expect tab.texts(css("#incident-5 .facts")) == ["Live OPS 5 Structure fire"]
}

test "a channel that's only a zero-width space is no channel" {
  tab = open_quiet_desk()
  start_incident(tab, "Oak", channel: "\u{200B}")
  expect tab.is_visible("Say which radio channel it's on.")
}

// Opens the page on what an earlier version saved of names that were pasted with en dashes. Its
// procedure has one step in two spellings.
fn open_pasted_names() -> BrowserTab {
  (dashed, typed) = (
    `{"title":"Size–up","kind":"notice","route":"incident_channel","timing":{"first":1}}`,
    `{"title":"Size-up","kind":"notice","route":"incident_channel","timing":{"first":9}}`,
  )

  saved = `{"procedures":[{"name":"Dashed","steps":[`
    + dashed
    + `]},`
    + `{"name":"Typed","steps":[`
    + typed
    + `]},`
    + `{"name":"Both","steps":[`
    + dashed
    + ","
    + typed
    + `]}],`
    + `"desk":{"incidents":[[4,{"name":"Oak","channel":"OPS–5","mode":"practice","start":-60,`
    + `"procedures":["Dashed"],"crew":["E–1"],"duties":[[{"kind":"notice","title":"size–up"},`
    + `{"step":`
    + dashed
    + `,"due":0,"answers":{},"origin":"procedure"}]]}]],`
    + `"next_number":5},"log":[]}`
  open_saved(saved)
}

test "names that an earlier version saved as they were pasted still open, and are still matched" {
  tab = open_pasted_names()
  for procedure in ["Dashed", "Typed"] {
    tab.click("Upgrade #4")
    tab.type("New procedure", procedure)
    tab.click("Upgrade incident")
  }

  start_incident(tab, "Elm", procedure: "Typed", channel: "OPS 5", units: "E1,")
  tab.reload()
  expect steps_of(tab, 4) == ["Size–up at 1 min due now"]
  expect steps_of(tab, 5) == ["Size–up at 9 min in 9:00"] and crew_of(tab, 5) == ["E–1"]
  expect tab.texts(css("#incident-5 .facts")) == ["Live OPS–5 Typed"]
}

test "a procedure that was saved with one step in two spellings still prompts both" {
  tab = open_pasted_names()
  start_incident(tab, "Elm", procedure: "Both")
  expect steps_of(tab, 5) == ["Size–up at 1 min in 1:00", "Size-up at 9 min in 9:00"]
}
