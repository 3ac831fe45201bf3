// What the page tests do and read most often.
import test_tabs { BrowserTab, css, open_tab, role }

// Each call of the next action, as in "Roll call #1 Alder Street 0:20 late".
pub fn next_calls(tab: BrowserTab) -> List<Text> { tab.texts(css("#next .what")) }

pub fn later_calls(tab: BrowserTab) -> List<Text> { tab.texts(css("#then .what")) }

pub fn queued(tab: BrowserTab) -> List<Text> { next_calls(tab) + later_calls(tab) }

pub fn held_calls(tab: BrowserTab) -> List<Text> { tab.texts(css("#held li")) }

pub fn coming(tab: BrowserTab) -> List<Text> { tab.texts(css("#upcoming li")) }

pub fn next_scripts(tab: BrowserTab) -> List<Text> { tab.texts(css("#next .script")) }

pub fn later_scripts(tab: BrowserTab) -> List<Text> { tab.texts(css("#then .script")) }

// What each Move crew call says, wherever it is in the queue.
pub fn moves(tab: BrowserTab) -> List<Text> {
  tab.texts(css(".call:has([aria-label^='Done: Move crew']) .script"))
}

// How each open roll call stands, as in "Waiting for E1, L1".
pub fn tallies(tab: BrowserTab) -> List<Text> { tab.texts(css(".tally")) }

pub fn answer(tab: BrowserTab, number: Int, units: [Text]) {
  for unit in units { tab.click("{unit} answered, #{number}") }
}

// Makes the four calls that the practice shift opens with.
pub fn catch_up(tab: BrowserTab) {
  answer(tab, 1, ["E4", "L2", "BC1"])
  tab.click("Close: Roll call, #1")
  for call in ["Elapsed time, #1", "Elapsed time, #2", "Duty chief, #3"] {
    tab.click("Done: {call}")
  }
}

// Opens an incident's list of steps, if it's shut, and reads it.
pub fn steps_of(tab: BrowserTab, number: Int) -> List<Text> {
  if not tab.is_visible(css("#incident-{number} .steps")) {
    tab.click(css("#incident-{number} .steps-toggle"))
  }

  tab.texts(css("#incident-{number} .steps li")).map(row => row.replace(" Call now", ""))
}

pub fn show_board(tab: BrowserTab) { tab.click(css("[role=tab]:first-child")) }

// The page has to be showing the log. Its columns count from 1.
pub fn log_column(tab: BrowserTab, position: Int) -> List<Text> {
  tab.texts(css("tbody td:nth-child({position})"))
}

// Reads what happened from the log, newest first, and goes back to the board.
pub fn logged(tab: BrowserTab) -> List<Text> {
  tab.click("Log")
  entries = log_column(tab, 5)
  show_board(tab)
  entries
}

pub fn saved_text(tab: BrowserTab) -> Text {
  tab.stored(:unsent, "center") else panic("nothing was saved")
}

// Saves this as another tab would. A tab that's frozen doesn't hear of it.
pub fn plant(tab: BrowserTab, text: Str, is_heard: Bool = true) {
  tab.store(:unsent, "center", text, is_heard: is_heard)
}

pub fn open_saved(text: Str) -> BrowserTab {
  tab = open_tab("/")
  plant(tab, text)
  tab.reload()
  tab
}

// Opens the page on an incident as the first version saved it, just after a join at minute 1 and a
// Call now on Water supply.
pub fn open_first_version() -> BrowserTab {
  saved = `{"procedures":[],"desk":{"incidents":[[4,{"name":"Oak","channel":"TAC 1",`
    + `"mode":"practice","start":-60,"procedures":["Structure fire"],"crew":["E1","L1","E7","M3"],`
    + `"duties":[[{"kind":"safety_check","title":"water supply"},{"step":{"title":"Water supply",`
    + `"kind":"safety_check","route":"incident_channel","timing":{"first":4},`
    + `"script":"[incident] Command, do you have water?"},"due":0,"answers":{}}],`
    + `[{"kind":"safety_check","title":"move crew of #5"},{"step":{"title":"Move crew of #5",`
    + `"kind":"safety_check","route":{"other_channel":"TAC 2"},"timing":{"first":0},`
    + `"script":"E7, M3: you are now part of [incident]. Switch to [channel]."},`
    + `"due":0,"answers":{}}]]}]],"next_number":6},"log":[]}`
  open_saved(saved)
}

// Opens the page with the practice shift cleared away. The next incident is #4.
pub fn open_quiet_desk() -> BrowserTab {
  tab = open_tab("/")
  tab.click("Clear practice")
  tab
}

pub fn start_incident(
  tab: BrowserTab,
  name: Str,
  procedure: Str = "Structure fire",
  channel: Str = "TAC 1",
  units: Str = "E1, L1",
  minutes_ago: Str = "",
  mode: Str = "Live",
) {
  tab.click("New incident")
  if mode != "Live" { tab.click("{mode} incident") }
  tab.type("Name", name)
  tab.type("Procedure", procedure)
  tab.type("Radio channel", channel)
  tab.paste("Units", units)
  tab.type("Minutes since it began", minutes_ago)
  tab.click("Start the clock")
}

// Starts Oak, which is #4, alone.
pub fn open_oak() -> BrowserTab {
  tab = open_quiet_desk()
  start_incident(tab, "Oak")
  tab
}

// Starts Oak, which is #4, and then Elm, which is #5 and has another crew on another channel.
pub fn open_oak_and_elm(oak_minutes_ago: Str = "") -> BrowserTab {
  tab = open_quiet_desk()
  start_incident(tab, "Oak", minutes_ago: oak_minutes_ago)
  start_incident(tab, "Elm", procedure: "Second alarm", channel: "TAC 2", units: "E7, M3")
  tab
}

// Joins this incident into another, such as "#6 Pine", or else the first that's offered.
pub fn join(tab: BrowserTab, number: Int, into: Str? = none) {
  tab.click("Join #{number}")
  if into is some(kept) { tab.type("It's the same fire as", kept) }
  tab.click("Join incidents")
}

pub fn declare(tab: BrowserTab, number: Int, unit: Str) {
  tab.click("Mayday #{number}")
  tab.click(role(:menuitem, unit))
}

// Each mayday's banner, as in "Mayday E1 #4 Oak Live 0:05".
pub fn banners(tab: BrowserTab) -> List<Text> {
  tab.texts(css(".mayday")).map(banner => banner.replace(" Clear mayday", ""))
}

pub fn answer_mayday(tab: BrowserTab, number: Int, units: [Text]) {
  for unit in units { tab.click("{unit} answered the mayday, #{number}") }
}

pub fn close_mayday_roll(tab: BrowserTab, number: Int, units: [Text]) {
  answer_mayday(tab, number, units)
  tab.click("Close: Mayday roll call, #{number}")
}

pub fn clear_mayday(tab: BrowserTab, number: Int) {
  tab.click("Clear mayday #{number}")
  tab.click("Clear the mayday")
}

// The page has to be showing the procedures.
pub fn import_text(tab: BrowserTab, text: Str) {
  tab.add_file("procedures.json", "application/json", text.bytes)
  tab.type(css("input[type=file]"), "procedures.json")
}

// Presses a button that asks for a procedure's name, and gives it one.
pub fn name_procedure(tab: BrowserTab, button: Str, name: Str) {
  tab.click(button)
  tab.type("Name", name)
  tab.click("Save")
}

// Each unit on an incident's card.
pub fn crew_of(tab: BrowserTab, number: Int) -> List<Text> {
  tab.texts(css("#incident-{number} .chip")).map(chip => chip.replace(" ×", ""))
}
