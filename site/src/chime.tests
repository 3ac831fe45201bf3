import test_tabs { BrowserTab, css, open_tab, wait }
import ./helpers {
  clear_mayday, close_mayday_roll, declare, held_calls, open_quiet_desk, start_incident,
}

with test_tabs

fn times(tab: BrowserTab) -> Text? { tab.attribute(css(".speaker"), "data-rung") }

test "it rings when a call comes due, and each minute until it's made" {
  // Sound needs Chromium, where each second on the clock is drawn.
  set_time_limit(120s)
  tab = open_quiet_desk()
  start_incident(tab, "Quarry Road", procedure: "Brush fire", minutes_ago: "7")
  tab.click("Sound off")
  wait(59s)
  expect times(tab) == "1"
  wait(2s)
  expect times(tab) == "2"
  wait(2m)
  expect times(tab) == "4"
  tab.click("Done: Wind check, #4")
  wait(2m)
  expect times(tab) == "4"
}

test "it's silent while it's off, and doesn't nag about practice" {
  set_time_limit(120s)
  tab = open_tab("/")
  tab.click("Skip to next call")
  expect times(tab) == "0"
  tab.click("Sound off")
  wait(3m)
  expect times(tab) == "1"
}

test "it doesn't ring again for the calls that are left when one is made" {
  set_time_limit(120s)
  tab = open_tab("/")
  tab.click("Sound off")
  tab.click("Done: Duty chief, #3")
  expect times(tab) == "1"
  tab.click("Skip to next call")
  expect times(tab) == "2"
}

test "a held call neither rings nor nags until it returns" {
  set_time_limit(120s)
  tab = open_quiet_desk()
  start_incident(tab, "Quarry Road", procedure: "Brush fire", minutes_ago: "14")
  tab.click("Done: Wind check, #4")
  declare(tab, 4, "E1")
  tab.click("Done: Emergency traffic, #4")
  close_mayday_roll(tab, 4, ["E1", "L1"])
  tab.click("Sound off")
  wait(130s)
  expect held_calls(tab).size == 1 and times(tab) == "1"
  clear_mayday(tab, 4)
  expect times(tab) == "2"
}

test "a call that nobody answered is quiet until it returns, and then rings" {
  set_time_limit(120s)
  tab = open_quiet_desk()
  start_incident(tab, "Quarry Road", procedure: "Brush fire", minutes_ago: "15")
  tab.click("Done: Wind check, #4")
  tab.click("Sound off")
  tab.click("No answer: Elapsed time, #4")
  wait(178s)
  expect times(tab) == "1"
  wait(3s)
  expect times(tab) == "2"
}
