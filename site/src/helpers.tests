// What the page tests do and read most often.
import test_tabs { BrowserTab, css }

// Each call of the next action, as in "Roll call #1 Alder Street 0:20 late".
pub fn next_calls(tab: BrowserTab) -> List<Text> { tab.texts(css("#next .what")) }

pub fn later_calls(tab: BrowserTab) -> List<Text> { tab.texts(css("#then .what")) }

pub fn answer(tab: BrowserTab, number: Int, units: [Text]) {
  for unit in units { tab.click("{unit} answered, #{number}") }
}

// Makes the four calls that the practice shift opens with.
pub fn catch_up(tab: BrowserTab) {
  answer(tab, 1, ["E4", "L2", "BC1"])
  tab.click("Close: Roll call, #1")
  for call in ["Elapsed time, #1", "Elapsed time, #2", "Duty chief, #3"] {
    tab.click("Done: {call}")
  }
}

// Opens an incident's list of steps, if it's shut, and reads it.
pub fn steps_of(tab: BrowserTab, number: Int) -> List<Text> {
  if not tab.is_visible(css("#incident-{number} .steps")) {
    tab.click(css("#incident-{number} summary"))
  }

  tab.texts(css("#incident-{number} .steps li")).map(row => row.replace(" Call now", ""))
}
