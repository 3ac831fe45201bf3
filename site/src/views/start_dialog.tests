import test_tabs { css, open_tab, wait }
import ../helpers { later_calls, next_calls, open_quiet_desk, start_incident }

with test_tabs

test "a live incident's calls come up by the wall clock, even while the page is closed" {
  tab = open_quiet_desk()
  start_incident(tab, "Oak Street")
  wait(239s)
  expect tab.texts(css(".until")) == ["0:01"]
  wait(1s)
  expect next_calls(tab) == ["Water supply #4 Oak Street due now"]

  tab.close()
  wait(90s)
  again = open_tab("/")
  expect next_calls(again) == ["Water supply #4 Oak Street 1:30 late"]
  expect later_calls(again) == ["Gas company #4 Oak Street 0:30 late"]
}

test "names that are typed carelessly still match, and an incident can be entered late" {
  tab = open_quiet_desk()
  start_incident(tab, " Oak   Street ", channel: "tac1", units: "e1, E-1, l2", minutes_ago: "21")
  expect tab.texts(css(".incident h3")) == ["#4 Oak Street"]
  expect tab.texts(css(".facts")) == ["Live TAC 1 Structure fire"]
  expect tab.texts(css(".elapsed")) == ["21:00"]
  expect tab.is_visible("Waiting for E1, L2")
}

test "a live call goes ahead of practice, and skipping practice doesn't move a live clock" {
  tab = open_tab("/")
  start_incident(tab, "Mill Lane", procedure: "Gas leak", channel: "TAC 2")
  tab.click("Skip to next call")
  expect next_calls(tab) == ["Gas company #4 Mill Lane due now"]
  expect tab.texts(css(".elapsed")) == ["0:00", "26:30", "21:20", "20:00"]
}

test "a half-filled form says what it lacks, and starts nothing" {
  tab = open_quiet_desk()
  tab.click("Start an incident")
  expect tab.value("Procedure") == "Structure fire"
  tab.click("Start the clock")
  expect tab.is_visible("Give the incident a name.")
  tab.type("Name", "Oak Street")
  expect tab.is_visible("Say which radio channel it's on.")
  tab.type("Radio channel", "TAC 1")
  tab.type("Minutes since it began", "-5")
  tab.click("Start the clock")
  tab.click("Cancel")
  expect tab.is_visible("No open incidents")
}

test "a practice incident that starts alone sets the practice clock going" {
  tab = open_quiet_desk()
  start_incident(tab, "Tower drill", channel: "TAC 4", units: "", mode: "Practice")
  wait(5s)
  expect tab.texts(css(".facts")) == ["Practice TAC 4 Structure fire"]
  expect tab.texts(css(".elapsed")) == ["0:05"]
}

test "a practice incident that's added to a paused shift leaves it paused" {
  tab = open_tab("/")
  start_incident(tab, "Tower drill", channel: "TAC 4", units: "", mode: "Practice")
  wait(5s)
  expect tab.texts(css(".elapsed")) == ["20:20", "15:10", "13:50", "0:00"]
}
