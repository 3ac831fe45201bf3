// No answer: which calls have the button, when they return, and how their tries are counted.
import test_tabs { BrowserTab, css, open_tab, wait }
import ./helpers {
  clear_mayday, close_mayday_roll, coming, declare, held_calls, join, later_calls, logged,
  next_calls, open_oak, open_quiet_desk, plant, queued, saved_text, start_incident, steps_of,
}

with test_tabs

// The calls that have the button, from the top down.
fn offered(tab: BrowserTab) -> List<Text> {
  tab.texts(css(".call:has([aria-label^='No answer']) .what b"))
}

test "a call that nobody answers comes back, until it's done" {
  set_time_limit(180s)
  tab = open_oak()
  wait(5m)
  tab.click("Done: Water supply, #4")
  tab.click("No answer: Gas company, #4")
  expect tab.is_visible("Nothing is due") and coming(tab).has("Gas company Oak Phone in 3:00")
  expect logged(tab)[0] == "Gas company: no answer"
  wait(3m)
  expect queued(tab) == ["Gas company #4 Oak due now Tried once", "Power company #4 Oak due now"]

  wait(30s)
  tab.click("No answer: Gas company, #4")
  tab.reload()
  expect coming(tab).has("Gas company Oak Phone in 3:00")
  expect logged(tab)[..2] == ["Gas company: no answer", "Gas company: no answer"]
  wait(30s)
  expect steps_of(tab, 4).has("Gas company at 5 min in 2:30")
  tab.click("Call now: Gas company, #4")
  expect later_calls(tab) == ["Gas company #4 Oak due now Tried 2 times"]
  tab.click("Done: Gas company, #4")
  wait(3m)
  expect steps_of(tab, 4).has("Gas company at 5 min done")
}

test "a notice is late from when it returns, and the next stays on its mark" {
  set_time_limit(180s)
  tab = open_oak()
  wait(11m)
  expect queued(tab).has("Elapsed time #4 Oak 1:00 late")
  tab.click("No answer: Elapsed time, #4")
  wait(210s)
  expect queued(tab).has("Elapsed time #4 Oak 0:30 late Tried once")
  tab.click("Done: Elapsed time, #4")
  expect coming(tab).has("Elapsed time Oak TAC 1 in 5:30")
  wait(330s)
  expect queued(tab).has("Elapsed time #4 Oak due now")

  // Only Done counts as a call made, and it was late by 0:30.
  tab.click("Log")
  expect tab.texts(css(".stats dd")) == ["1", "1", "0:30"]
}

test "a practice call waits by the practice clock, and Undo takes the press back" {
  set_time_limit(180s)
  tab = open_tab("/")
  expect offered(tab) == ["Elapsed time", "Elapsed time", "Duty chief"]
  expect tab.texts(css(".due-count")) == ["4 due"]
  tab.click("No answer: Duty chief, #3")
  expect tab.texts(css(".due-count")) == ["3 due"]
  wait(5m)
  expect coming(tab)[0] == "Duty chief 5th and Alder Phone in 3:00"
  tab.click("Undo")
  expect later_calls(tab) == ["Duty chief #3 5th and Alder 1:50 late"]
  expect not logged(tab).has("Duty chief: no answer")
}

test "a safety check, a held call and a mayday's calls have no such button" {
  set_time_limit(180s)
  tab = open_oak()

  // Elapsed time pushes the phone calls down, so a press on it counts only after half a second.
  wait(10m + 500ms)
  expect tab.texts(css(".elapsed")) == ["10:00"]
  tab.click("No answer: Elapsed time, #4")
  expect next_calls(tab) == ["Water supply #4 Oak 6:00 late"]
  expect offered(tab) == ["Gas company", "Power company"]
  wait(1m)
  declare(tab, 4, "E1")
  wait(5m)
  expect held_calls(tab) == ["Elapsed time #4 Oak TAC 1 3:00 late"]
  expect tab.count(css("#held button")) == 0
  expect tab.texts(css("#next .what b"))
    == ["Emergency traffic", "Mayday roll call", "Mayday time", "Water supply"]
  expect offered(tab) == ["Gas company", "Power company", "Duty chief"]
}

test "a call that returns during a mayday is held, and shows its tries once it's in the queue" {
  set_time_limit(180s)
  tab = open_quiet_desk()
  start_incident(tab, "Oak", minutes_ago: "10")
  wait(1s)
  tab.click("No answer: Elapsed time, #4")
  declare(tab, 4, "E1")
  wait(3m)
  expect held_calls(tab) == ["Elapsed time #4 Oak TAC 1 due now"]
  close_mayday_roll(tab, 4, ["E1", "L1"])
  clear_mayday(tab, 4)
  expect queued(tab).has("Elapsed time #4 Oak due now Tried once")
}

test "a join leaves one call to try again, with the higher count" {
  set_time_limit(180s)
  tab = open_oak()
  start_incident(tab, "Elm", units: "E7")
  wait(5m)
  _ = steps_of(tab, 4)
  for button in ["No answer", "Call now", "No answer"] { tab.click("{button}: Gas company, #4") }
  tab.click("No answer: Gas company, #5")
  join(tab, 4)
  expect (queued(tab) + coming(tab)).filter(call => call.starts_with("Gas company"))
    == ["Gas company Elm Phone in 3:00"]
  wait(3m)
  expect queued(tab).has("Gas company #5 Elm due now Tried 2 times")
}

test "a double click puts off one call, and not the one that moves up too" {
  tab = open_tab("/")
  tab.double_click("No answer: Elapsed time, #1")
  expect next_calls(tab)
    == ["Roll call #1 Alder Street 0:20 late", "Elapsed time #2 Quarry Road 0:10 late"]
}

test "two tabs that each press No answer count one try, if the second hadn't heard of the first" {
  tab = open_tab("/")
  tab.click("No answer: Elapsed time, #1")
  untried = saved_text(tab)
  tab.click("No answer: Duty chief, #3")
  tried = saved_text(tab)
  plant(tab, untried)
  tab.reload()

  // Another tab saves the try on Duty chief while this one is frozen.
  plant(tab, tried, is_heard: false)
  tab.click("No answer: Duty chief, #3")
  expect tab.is_visible("That call isn't due, or has already been made.")
  expect saved_text(tab) == tried
}
