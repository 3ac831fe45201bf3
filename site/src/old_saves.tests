// What earlier versions of the page saved still opens.
import test_tabs { BrowserTab, css }
import ./helpers {
  coming, crew_of, declare, held_calls, next_calls, open_first_version, open_oak, open_saved, plant,
  saved_text, start_incident, steps_of, tallies,
}

with test_tabs

test "an incident that the first version saved still opens, and can be saved again" {
  tab = open_first_version()
  expect next_calls(tab) == ["Move crew of #5 #4 Oak due now"]
  tab.click("Done: Water supply, #4")
  tab.reload()
  expect next_calls(tab) == ["Move crew of #5 #4 Oak due now"]
  expect coming(tab) == ["Water supply Oak TAC 1 in 3:00"]
}

test "an incident that was saved before there were maydays opens, and can have one" {
  saved = `{"procedures":[],"desk":{"incidents":[[4,{"name":"Oak","channel":"TAC 1",`
    + `"mode":"practice","start":-60,"procedures":["Own"],"crew":["E1","L1"],`
    + `"duties":[[{"kind":"roll_call","title":"mayday roll call"},{"step":{`
    + `"title":"Mayday roll call","kind":"roll_call","route":"incident_channel",`
    + `"timing":{"first":4}},"due":-10,"answers":{"E1":-5},"origin":"procedure",`
    + `"asked":{"own_due":180}}],`
    + `[{"kind":"notice","title":"time"},{"step":{"title":"Time","kind":"notice",`
    + `"route":"incident_channel","timing":{"first":1}},"due":0,"answers":{},`
    + `"origin":"procedure"}]]}]],"next_number":5},"log":[]}`
  tab = open_saved(saved)
  expect tallies(tab) == ["Waiting for L1"] and held_calls(tab) == []
  declare(tab, 4, "E1")
  tab.reload()
  expect next_calls(tab) == [
    "Emergency traffic #4 Oak due now",
    "Mayday roll call #4 Oak due now",
    "Mayday roll call #4 Oak 0:10 late",
  ]
  expect tallies(tab) == ["Waiting for E1, L1", "Waiting for E1, L1"]
  expect held_calls(tab) == ["Time #4 Oak TAC 1 due now"]
}

test "an incident that was saved before there was No answer opens, with no tries" {
  saved = `{"procedures":[],"desk":{"incidents":[[4,{"name":"Oak","channel":"TAC 1",`
    + `"mode":"practice","start":-60,"procedures":["Own"],"crew":["E1"],`
    + `"duties":[[{"kind":"utility","title":"gas"},{"step":{"title":"Gas","kind":"utility",`
    + `"route":"phone","timing":{"first":5}},"due":-10,"answers":{},"origin":"procedure",`
    + `"asked":{"own_due":240}}]]}]],"next_number":5},"log":[]}`
  tab = open_saved(saved)
  expect next_calls(tab) == ["Gas #4 Oak 0:10 late"]
  tab.click("No answer: Gas, #4")
  tab.reload()
  tab.click("Skip to next call")
  expect next_calls(tab) == ["Gas #4 Oak due now Tried once"]
  expect tab.texts(css(".elapsed")) == ["4:00"]
}

// Opens the page on what an earlier version saved of names that were pasted with en dashes. Its
// procedure has one step in two spellings.
fn open_pasted_names() -> BrowserTab {
  (dashed, typed) = (
    `{"title":"Size–up","kind":"notice","route":"incident_channel","timing":{"first":1}}`,
    `{"title":"Size-up","kind":"notice","route":"incident_channel","timing":{"first":9}}`,
  )

  saved = `{"procedures":[{"name":"Dashed","steps":[`
    + dashed
    + `]},`
    + `{"name":"Typed","steps":[`
    + typed
    + `]},`
    + `{"name":"Both","steps":[`
    + dashed
    + ","
    + typed
    + `]}],`
    + `"desk":{"incidents":[[4,{"name":"Oak","channel":"OPS–5","mode":"practice","start":-60,`
    + `"procedures":["Dashed"],"crew":["E–1"],"duties":[[{"kind":"notice","title":"size–up"},`
    + `{"step":`
    + dashed
    + `,"due":0,"answers":{},"origin":"procedure"}]]}]],`
    + `"next_number":5},"log":[]}`
  open_saved(saved)
}

test "names that an earlier version saved as they were pasted still open, and are still matched" {
  tab = open_pasted_names()
  for procedure in ["Dashed", "Typed"] {
    tab.click("Upgrade #4")
    tab.type("New procedure", procedure)
    tab.click("Upgrade incident")
  }

  start_incident(tab, "Elm", procedure: "Typed", channel: "OPS 5", units: "E1,")
  tab.reload()
  expect steps_of(tab, 4) == ["Size–up at 1 min due now"]
  expect steps_of(tab, 5) == ["Size–up at 9 min in 9:00"] and crew_of(tab, 5) == ["E–1"]
  expect tab.texts(css("#incident-5 .facts")) == ["Live OPS–5 Typed"]
}

test "a procedure that was saved with one step in two spellings still prompts both" {
  tab = open_pasted_names()
  start_incident(tab, "Elm", procedure: "Both")
  expect steps_of(tab, 5) == ["Size–up at 1 min in 1:00", "Size-up at 9 min in 9:00"]
}

test "a step is saved with a plain channel, even if an open incident has that one as it was pasted" {
  tab = open_pasted_names()
  tab.click("Procedures")
  tab.click("Edit Size–up")
  tab.type("Goes out on", "Another channel")
  tab.type("Radio channel", "ops5")
  tab.click("Save step")
  expect tab.texts(css(".about")) == ["Time notice on OPS-5, at 1 min"]
}

test "a crew that was saved with its own spelling of a unit isn't given the other one too" {
  tab = open_oak()
  start_incident(tab, "Elm", units: "E7,")
  plant(tab, saved_text(tab).replace("E7", "E-1"))
  tab.reload()
  tab.paste("Units of #5", "e1, l-1,")
  expect crew_of(tab, 4) == ["E1", "L1"] and crew_of(tab, 5) == ["E-1", "L1"]
}
