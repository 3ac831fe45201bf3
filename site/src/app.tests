import test_tabs { BrowserTab, css, open_tab }
import ./helpers {
  answer, catch_up, coming, declare, held_calls, later_calls, later_scripts, next_calls,
  next_scripts, open_saved, start_incident, tallies,
}

with test_tabs

test "the first visit groups one channel's calls, ahead of a courtesy call that's later" {
  tab = open_tab("/")
  expect tab.texts(css(".action h3")) == ["TAC 2", "Phone"]
  expect next_calls(tab) == [
    "Roll call #1 Alder Street 0:20 late",
    "Elapsed time #1 Alder Street 0:20 late",
    "Elapsed time #2 Quarry Road 0:10 late",
  ]
  expect later_calls(tab) == ["Duty chief #3 5th and Alder 1:50 late"]
  expect next_scripts(tab)[1..] == [
    "Alder Street Command, you are 20 minutes in.",
    "Quarry Road Command, you are 15 minutes in.",
  ]
}

test "a roll call can't be closed until the last unit answers, and a slip can be taken back" {
  tab = open_tab("/")
  answer(tab, 1, ["E4", "BC1"])
  expect tab.is_visible("Waiting for L2") and tab.is_disabled("Close: Roll call, #1")
  answer(tab, 1, ["L2"])
  expect tab.is_visible("Every unit has answered.") and not tab.is_disabled("Close: Roll call, #1")
  answer(tab, 1, ["E1"])
  expect tab.is_visible("Waiting for E1") and tab.is_disabled("Close: Roll call, #1")
}

test "with every call made, the page counts down to the next, and the late ones kept their marks" {
  tab = open_tab("/")
  catch_up(tab)
  expect tab.texts(css(".all-clear p"))
    == ["Nothing is due", "6:10", "until Roll call for 5th and Alder"]
  expect coming(tab) == [
    "Roll call 5th and Alder TAC 3 in 6:10",
    "Elapsed time 5th and Alder TAC 3 in 6:10",
    "State forestry Quarry Road Phone in 6:50",
    "Elapsed time Alder Street TAC 2 in 9:40",
    "Wind check Quarry Road TAC 2 in 12:50",
    "Roll call Quarry Road TAC 2 in 14:50",
  ]
  expect tab.is_visible("and 2 more after these")
}

test "a double click makes one call, and not the one that moves up too" {
  tab = open_tab("/")
  tab.double_click("Done: Elapsed time, #1")
  tab.double_click("E4 answered, #1")
  expect next_calls(tab).size == 2 and tab.is_visible("Waiting for L2, BC1")
}

test "the tab's title names the next action" {
  tab = open_tab("/")
  expect tab.title() == "(4) Roll call, Alder Street, TAC 2 (practice)"
  catch_up(tab)
  expect tab.title() == "Ten Mark"
}

test "every screen fits a phone" {
  tab = open_tab("/")
  tab.resize(360, 740)
  start_incident(
    tab,
    "W".repeat(60),
    channel: "W".repeat(24),
    units: "W".repeat(40),
    minutes_ago: "25",
  )
  expect not tab.overflows_horizontally(css("html"))
  for screen in ["Procedures", "Log"] {
    tab.click(screen)
    expect not tab.overflows_horizontally(css("html"))
  }
}

test "each action says whether it's live or practice" {
  tab = open_tab("/")
  start_incident(tab, "Mill Lane", procedure: "Gas leak")
  expect tab.texts(css(".action header"))
    == ["Phone Live", "TAC 2 3 calls on this channel Practice", "Phone Practice"]
}

test "a paused practice call never hides the countdown to a live one" {
  tab = open_tab("/")
  catch_up(tab)
  start_incident(tab, "Ridge Trail", procedure: "Brush fire")
  expect tab.texts(css(".all-clear p"))[1..] == ["8:00", "until Wind check for Ridge Trail"]
  expect coming(tab)[3..5]
    == ["Roll call Ridge Trail TAC 1 in 30:00", "Roll call 5th and Alder Practice TAC 3 in 6:10"]
}

test "clicking and typing at random breaks nothing" {
  set_time_limit(180s)
  open_tab("/").run_random_steps(80)
}

// Opens the page on an incident as the first version saved it, just after a join at minute 1 and a
// Call now on Water supply.
fn open_first_version() -> BrowserTab {
  saved = `{"procedures":[],"desk":{"incidents":[[4,{"name":"Oak","channel":"TAC 1",`
    + `"mode":"practice","start":-60,"procedures":["Structure fire"],"crew":["E1","L1","E7","M3"],`
    + `"duties":[[{"kind":"safety_check","title":"water supply"},{"step":{"title":"Water supply",`
    + `"kind":"safety_check","route":"incident_channel","timing":{"first":4},`
    + `"script":"[incident] Command, do you have water?"},"due":0,"answers":{}}],`
    + `[{"kind":"safety_check","title":"move crew of #5"},{"step":{"title":"Move crew of #5",`
    + `"kind":"safety_check","route":{"other_channel":"TAC 2"},"timing":{"first":0},`
    + `"script":"E7, M3: you are now part of [incident]. Switch to [channel]."},`
    + `"due":0,"answers":{}}]]}]],"next_number":6},"log":[]}`
  open_saved(saved)
}

test "an incident that the first version saved still opens, and can be saved again" {
  tab = open_first_version()
  expect next_calls(tab) == ["Move crew of #5 #4 Oak due now"]
  tab.click("Done: Water supply, #4")
  tab.reload()
  expect next_calls(tab) == ["Move crew of #5 #4 Oak due now"]
  expect coming(tab) == ["Water supply Oak TAC 1 in 3:00"]
}

test "a Move crew call that the first version saved leaves out a unit that's released" {
  tab = open_first_version()
  tab.click("Remove: E7")
  expect next_scripts(tab) == ["M3: you are now part of Oak. Switch to TAC 1."]
}

test "a Move crew call that the first version saved leaves out a unit in trouble" {
  tab = open_first_version()
  declare(tab, 4, "E7")
  expect later_scripts(tab)[0] == "M3: you are now part of Oak. Switch to TAC 1."
}

test "an incident that was saved before there were maydays opens, and can have one" {
  saved = `{"procedures":[],"desk":{"incidents":[[4,{"name":"Oak","channel":"TAC 1",`
    + `"mode":"practice","start":-60,"procedures":["Own"],"crew":["E1","L1"],`
    + `"duties":[[{"kind":"roll_call","title":"mayday roll call"},{"step":{`
    + `"title":"Mayday roll call","kind":"roll_call","route":"incident_channel",`
    + `"timing":{"first":4}},"due":-10,"answers":{"E1":-5},"origin":"procedure",`
    + `"asked":{"own_due":180}}],`
    + `[{"kind":"notice","title":"time"},{"step":{"title":"Time","kind":"notice",`
    + `"route":"incident_channel","timing":{"first":1}},"due":0,"answers":{},`
    + `"origin":"procedure"}]]}]],"next_number":5},"log":[]}`
  tab = open_saved(saved)
  expect tallies(tab) == ["Waiting for L1"] and held_calls(tab) == []
  declare(tab, 4, "E1")
  tab.reload()
  expect next_calls(tab) == [
    "Emergency traffic #4 Oak due now",
    "Mayday roll call #4 Oak due now",
    "Mayday roll call #4 Oak 0:10 late",
  ]
  expect tallies(tab) == ["Waiting for E1, L1", "Waiting for E1, L1"]
  expect held_calls(tab) == ["Time #4 Oak TAC 1 due now"]
}

test "an incident that was saved before there was No answer opens, with no tries" {
  saved = `{"procedures":[],"desk":{"incidents":[[4,{"name":"Oak","channel":"TAC 1",`
    + `"mode":"practice","start":-60,"procedures":["Own"],"crew":["E1"],`
    + `"duties":[[{"kind":"utility","title":"gas"},{"step":{"title":"Gas","kind":"utility",`
    + `"route":"phone","timing":{"first":5}},"due":-10,"answers":{},"origin":"procedure",`
    + `"asked":{"own_due":240}}]]}]],"next_number":5},"log":[]}`
  tab = open_saved(saved)
  expect next_calls(tab) == ["Gas #4 Oak 0:10 late"]
  tab.click("No answer: Gas, #4")
  tab.reload()
  tab.click("Skip to next call")
  expect next_calls(tab) == ["Gas #4 Oak due now Tried once"]
  expect tab.texts(css(".elapsed")) == ["4:00"]
}
