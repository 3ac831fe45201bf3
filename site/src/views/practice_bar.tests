import test_tabs { css, open_tab, wait }
import ../helpers { catch_up, next_calls }

with test_tabs

test "the practice clock pauses, runs, speeds up, and keeps its place through a reload" {
  tab = open_tab("/")
  wait(30s)
  expect tab.texts(css("#incident-1 .elapsed")) == ["20:20"]
  tab.click("1×")
  wait(10s)
  expect tab.texts(css("#incident-1 .elapsed")) == ["20:30"]
  tab.click("10×")
  wait(6s)
  tab.click("Pause")
  tab.reload()
  expect tab.texts(css("#incident-1 .elapsed")) == ["21:30"]
  expect tab.is_visible("The practice clock is paused.")
}

test "skipping ahead lands on the next call" {
  tab = open_tab("/")
  catch_up(tab)
  tab.click("Skip to next call")
  expect next_calls(tab)
    == ["Roll call #3 5th and Alder due now", "Elapsed time #3 5th and Alder due now"]
  expect tab.texts(css(".elapsed")) == ["26:30", "21:20", "20:00"]
}

test "practice can be cleared away, and run again" {
  tab = open_tab("/")
  tab.click("Skip to next call")
  tab.click("Clear practice")
  expect tab.is_visible("No open incidents") and tab.is_visible("No calls are owed.")
  expect not tab.is_visible("Skip to next call")
  tab.click("Run the practice shift")
  expect tab.texts(css(".elapsed")) == ["20:20", "15:10", "13:50"]
}

test "the practice shift opens paused, however the clock was left" {
  tab = open_tab("/")
  tab.click("10×")
  tab.click("Clear practice")
  tab.click("Run the practice shift")
  wait(5s)
  expect tab.texts(css(".elapsed")) == ["20:20", "15:10", "13:50"]
}
