import random
import test_tabs { BrowserTab, css, open_tab }
import ../helpers {
  answer, crew_of, declare, join, open_oak, open_quiet_desk, start_incident, tallies,
}

with test_tabs

fn assign(tab: BrowserTab, unit: Str) {
  tab.type("Units of #1", unit)
  tab.press("enter")
}

test "a unit that arrives during a roll call holds it open" {
  tab = open_tab("/")
  answer(tab, 1, ["E4", "L2", "BC1"])
  assign(tab, "m9")
  expect tab.is_visible("Waiting for M9") and tab.is_disabled("Close: Roll call, #1")
}

test "assigning a unit twice changes nothing" {
  tab = open_tab("/")
  assign(tab, "e 1")
  expect tab.texts(css("#incident-1 .chip")) == ["E1 ×", "E4 ×", "L2 ×", "BC1 ×"]
  expect tab.is_visible("Waiting for E4, L2, BC1")
}

test "releasing a unit that hasn't answered takes a second thought" {
  tab = open_tab("/")
  tab.click("Remove: L2")
  expect tab.is_visible("L2 hasn't answered the roll call")
  tab.click("Cancel")
  expect tab.is_visible("Waiting for E4, L2, BC1")
  tab.click("Remove: L2")
  tab.click("Release L2")
  expect tab.is_visible("Waiting for E4, BC1")
}

test "a unit that has answered is released at once, and is asked again if it returns" {
  tab = open_tab("/")
  tab.click("Remove: E1")
  assign(tab, "E1")
  expect tab.is_visible("Waiting for E4, L2, BC1, E1")
}

test "a unit that's missing from one roll call is released from another incident without a question" {
  tab = open_tab("/")
  tab.paste("Units of #2", "L2, T1")
  tab.click(css("#incident-2 [aria-label='Remove: L2']"))
  expect tab.texts(css("#incident-2 .chip")) == ["B6 ×", "T9 ×", "T1 ×"]
}

test "a unit that two reports spell differently answers once when they're joined" {
  tab = open_tab("/")
  tab.paste("Units of #3", "l-2,")
  join(tab, 3)
  expect tab.is_visible("Waiting for E4, L2, BC1, E7, M3")
}

test "a roll call has a button for every unit, even past the ninth" {
  tab = open_quiet_desk()
  units = List.filled_by(11, i => "E{i + 1}")
  start_incident(tab, "Oak Street", units: units.join(", "), minutes_ago: "20")
  answer(tab, 4, units[..10])
  expect tab.is_visible("Waiting for E11")
  answer(tab, 4, units[10..])
  expect not tab.is_disabled("Close: Roll call, #4")
}

test "units whose numbers are split differently are each on the roll call" {
  tab = open_quiet_desk()
  start_incident(tab, "Oak Street", units: "E1-12, E11-2, E112", minutes_ago: "20")
  expect tallies(tab) == ["Waiting for E1-12, E11-2, E112"]
}

test "during a Mayday roll call, a unit in trouble is kept with no question, and another takes a yes" {
  tab = open_tab("/")
  declare(tab, 2, "B6")
  tab.click("Remove: B6")
  expect tab.is_visible("A unit in trouble can't be released until the mayday is cleared.")
  tab.click("Remove: T9")
  tab.click("Release T9")
  expect tab.is_visible("Waiting for B6") and tab.texts(css("#incident-2 .chip")) == ["B6 ×"]
}

test "one Backspace too many releases nobody, and a unit's own × does" {
  tab = open_oak()
  tab.type("Units of #4", "E5")
  for _ in 0..each(3, 5) { tab.press("backspace") }
  for key in ["E", "6", "enter"] { tab.press(key) }
  expect crew_of(tab, 4) == ["E1", "L1", "E6"]
  tab.paste("Units of #4", "E8, M3")
  tab.press("enter")
  expect crew_of(tab, 4) == ["E1", "L1", "E6", "E8", "M3"]
  tab.click("Remove: L1")
  expect crew_of(tab, 4) == ["E1", "E6", "E8", "M3"]
}

const keys: List<Text> = [
  "e", "1", ",", "space", "enter", "backspace", "delete", "left", "home", "escape", "ctrl+a",
  "ctrl+z",
]

// Opening Chromium is the slow part, so this draws a few long runs.
test "no keys that are pressed in a crew's field release a unit" {
  set_time_limit(120s)
  var rng = random.new(each(1, 2, 3))
  tab = open_tab("/")
  tab.focus("Units of #2")
  var crew = crew_of(tab, 2)
  for _ in 0..100 {
    tab.press(keys[rng.below(keys.size)])
    expect crew_of(tab, 2).starts_with(crew) and tab.count(css("dialog")) == 0
    crew = crew_of(tab, 2)
  }
}

test "a unit's × works by keyboard, and a second press doesn't release the next" {
  key = each("enter", "space")
  tab = open_tab("/")
  tab.focus("Units of #2")
  for pressed in ["shift+tab", "backspace", "delete"] { tab.press(pressed) }
  expect tab.is_focused("Remove: T9") and crew_of(tab, 2) == ["B6", "T9"]
  for _ in 0..2 { tab.press(key) }
  expect crew_of(tab, 2) == ["B6"] and tab.is_focused("Units of #2")
  expect tab.texts(css("#incident-2 [aria-live]")).has("Removed: T9")
}

test "a double click on a × releases one unit" {
  tab = open_tab("/")
  tab.double_click("Remove: B6")
  expect crew_of(tab, 2) == ["T9"]
}

test "a unit that's typed and left in the field is assigned" {
  tab = open_tab("/")
  tab.type("Units of #2", "t1")
  tab.press("tab")
  expect crew_of(tab, 2) == ["B6", "T9", "T1"] and tab.value("Units of #2") == ""
}
