import test_tabs { css, open_tab }
import ./helpers { answer, catch_up, coming, later_calls, next_calls, next_scripts, start_incident }

with test_tabs

test "the first visit groups one channel's calls, ahead of a courtesy call that's later" {
  tab = open_tab("/")
  expect tab.texts(css(".action h3")) == ["TAC 2", "Phone"]
  expect next_calls(tab) == [
    "Roll call #1 Alder Street 0:20 late",
    "Elapsed time #1 Alder Street 0:20 late",
    "Elapsed time #2 Quarry Road 0:10 late",
  ]
  expect later_calls(tab) == ["Duty chief #3 5th and Alder 1:50 late"]
  expect next_scripts(tab)[1..] == [
    "Alder Street Command, you are 20 minutes in.",
    "Quarry Road Command, you are 15 minutes in.",
  ]
}

test "a roll call can't be closed until the last unit answers, and a slip can be taken back" {
  tab = open_tab("/")
  answer(tab, 1, ["E4", "BC1"])
  expect tab.is_visible("Waiting for L2") and tab.is_disabled("Close: Roll call, #1")
  answer(tab, 1, ["L2"])
  expect tab.is_visible("Every unit has answered.") and not tab.is_disabled("Close: Roll call, #1")
  answer(tab, 1, ["E1"])
  expect tab.is_visible("Waiting for E1") and tab.is_disabled("Close: Roll call, #1")
}

test "with every call made, the page counts down to the next, and the late ones kept their marks" {
  tab = open_tab("/")
  catch_up(tab)
  expect tab.texts(css(".all-clear p"))
    == ["Nothing is due", "6:10", "until Roll call for 5th and Alder"]
  expect coming(tab) == [
    "Roll call 5th and Alder TAC 3 in 6:10",
    "Elapsed time 5th and Alder TAC 3 in 6:10",
    "State forestry Quarry Road Phone in 6:50",
    "Elapsed time Alder Street TAC 2 in 9:40",
    "Wind check Quarry Road TAC 2 in 12:50",
    "Roll call Quarry Road TAC 2 in 14:50",
  ]
  expect tab.is_visible("and 2 more after these")
}

test "a double click makes one call, and not the one that moves up too" {
  tab = open_tab("/")
  tab.double_click("Done: Elapsed time, #1")
  tab.double_click("E4 answered, #1")
  expect next_calls(tab).size == 2 and tab.is_visible("Waiting for L2, BC1")
}

test "the tab's title names the next action" {
  tab = open_tab("/")
  expect tab.title() == "(4) Roll call, Alder Street, TAC 2 (practice)"
  catch_up(tab)
  expect tab.title() == "Ten Mark"
}

test "every screen fits a phone" {
  tab = open_tab("/")
  tab.resize(360, 740)
  start_incident(
    tab,
    "W".repeat(60),
    channel: "W".repeat(24),
    units: "W".repeat(40),
    minutes_ago: "25",
  )
  expect not tab.overflows_horizontally(css("html"))
  for screen in ["Procedures", "Log"] {
    tab.click(screen)
    expect not tab.overflows_horizontally(css("html"))
  }
}

test "each action says whether it's live or practice" {
  tab = open_tab("/")
  start_incident(tab, "Mill Lane", procedure: "Gas leak")
  expect tab.texts(css(".action header"))
    == ["Phone Live", "TAC 2 3 calls on this channel Practice", "Phone Practice"]
}

test "a paused practice call never hides the countdown to a live one" {
  tab = open_tab("/")
  catch_up(tab)
  start_incident(tab, "Ridge Trail", procedure: "Brush fire")
  expect tab.texts(css(".all-clear p"))[1..] == ["8:00", "until Wind check for Ridge Trail"]
  expect coming(tab)[3..5]
    == ["Roll call Ridge Trail TAC 1 in 30:00", "Roll call 5th and Alder Practice TAC 3 in 6:10"]
}

test "clicking and typing at random breaks nothing" {
  set_time_limit(180s)
  open_tab("/").run_random_steps(80)
}
