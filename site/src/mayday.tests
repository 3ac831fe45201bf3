// A mayday from its declaration to its clearing, and the calls that it holds.
import test_tabs { css, open_tab, wait }
import ./helpers {
  answer, answer_mayday, banners, clear_mayday, close_mayday_roll, coming, declare, held_calls,
  join, later_calls, logged, next_calls, next_scripts, open_oak, open_quiet_desk, start_incident,
  tallies,
}

with test_tabs

const roll_call_is_open = "A mayday can't be cleared until the Mayday roll call is closed."

test "a mayday takes over its channel, until another incident leaves it" {
  tab = open_tab("/")
  expect held_calls(tab) == [] and not tab.is_visible("Held")
  declare(tab, 1, "L2")
  expect tallies(tab) == ["Waiting for E1, E4, L2, BC1", "Waiting for E1, E4, L2, BC1"]
  answer_mayday(tab, 1, ["E4"])
  answer(tab, 1, ["E1"])
  for _ in 0..2 {
    expect tab.texts(css(".action h3")) == ["TAC 2", "Phone"]
    expect next_calls(tab) == [
      "Emergency traffic #1 Alder Street due now",
      "Mayday roll call #1 Alder Street due now",
      "Roll call #1 Alder Street 0:20 late",
    ]
    expect later_calls(tab) == ["Duty chief #3 5th and Alder 1:50 late"]
    expect tallies(tab) == ["Waiting for E1, L2, BC1", "Waiting for L2, BC1"]
    expect held_calls(tab) == [
      "Elapsed time #1 Alder Street TAC 2 0:20 late",
      "Elapsed time #2 Quarry Road TAC 2 0:10 late",
    ]
    expect tab.is_visible("Held") and tab.count(css("#held button")) == 0
    expect tab.texts(css(".due-count")) == ["4 due"]
    expect tab.title() == "(4) Emergency traffic, Alder Street, TAC 2 (practice)"
    tab.reload()
  }

  tab.click("Edit #2")
  tab.type("Radio channel", "TAC 4")
  tab.click("Save")
  expect tab.texts(css(".action h3")) == ["TAC 2", "TAC 4", "Phone"]
  expect later_calls(tab)[0] == "Elapsed time #2 Quarry Road 0:10 late"
  expect held_calls(tab) == ["Elapsed time #1 Alder Street TAC 2 0:20 late"]
}

test "a mayday runs on its own clock until it's cleared, and then held calls return" {
  set_time_limit(180s)
  tab = open_quiet_desk()
  start_incident(tab, "Oak", minutes_ago: "7")
  for call in ["Water supply", "Gas company"] { tab.click("Done: {call}, #4") }
  declare(tab, 4, "E1")
  expect next_scripts(tab)[0] == "Mayday at Oak: E1. Emergency traffic only on TAC 1."
  tab.click("Done: Emergency traffic, #4")
  wait(3m)
  expect later_calls(tab) == ["Power company #4 Oak 2:00 late"]
  expect held_calls(tab) == ["Elapsed time #4 Oak TAC 1 due now"]
  wait(4m)
  expect next_calls(tab) == ["Mayday roll call #4 Oak 7:00 late", "Mayday time #4 Oak 2:00 late"]
  expect next_scripts(tab)[1] == "Oak Command, the mayday is 7 minutes old."
  tab.click("Done: Mayday time, #4")
  expect coming(tab)[0] == "Mayday time Oak TAC 1 in 3:00"

  for units in [List<Text>(), ["E1", "L1"]] {
    answer_mayday(tab, 4, units)
    tab.click("Clear mayday #4")
    expect tab.is_visible(roll_call_is_open) and tab.count(css("dialog")) == 0
  }

  tab.click("Close: Mayday roll call, #4")
  tab.click("Remove: E1")
  expect tab.is_visible("A unit in trouble can't be released until the mayday is cleared.")
  expect tab.texts(css(".chip")) == ["E1 ×", "L1 ×"]
  tab.click("End #4")
  expect tab.is_visible("An incident can't end until its mayday is cleared.")

  wait(2m)
  expect banners(tab) == ["Mayday E1 #4 Oak Live 9:00"]
  clear_mayday(tab, 4)
  expect banners(tab) == [] and held_calls(tab) == [] and not tab.screen().contains("Mayday time")
  expect later_calls(tab)[0] == "Elapsed time #4 Oak 6:00 late"
  tab.click("Done: Elapsed time, #4")
  expect coming(tab).has("Elapsed time Oak TAC 1 in 4:00")

  expect logged(tab)[1..8] == [
    "Mayday cleared, after it lasted 9:00",
    "Mayday roll call closed, with E1, L1",
    "L1 answered",
    "E1 answered",
    "Mayday time done",
    "Emergency traffic done",
    "Mayday declared for E1",
  ]
}

test "declaring again adds to the mayday, and opens its roll call again" {
  tab = open_oak()
  declare(tab, 4, "Unknown")
  expect next_scripts(tab)[0] == "Mayday at Oak: unit unknown. Emergency traffic only on TAC 1."
  tab.click("Done: Emergency traffic, #4")
  close_mayday_roll(tab, 4, ["E1", "L1"])
  wait(2m)
  for unit in ["L1", "E1"] { declare(tab, 4, unit) }
  expect next_calls(tab) == ["Emergency traffic #4 Oak due now", "Mayday roll call #4 Oak due now"]
  expect next_scripts(tab)[0] == "Mayday at Oak: L1, E1. Emergency traffic only on TAC 1."
  expect later_calls(tab) == [] and tallies(tab) == ["Waiting for E1, L1"]
  expect coming(tab).has("Mayday time Oak TAC 1 in 3:00")
  tab.click("Clear mayday #4")
  expect tab.is_visible(roll_call_is_open)
  expect banners(tab) == ["Mayday L1, E1 #4 Oak Live 2:00"]
}

test "a report can be joined into a mayday, but not the other way round" {
  tab = open_oak()
  start_incident(
    tab,
    "Elm",
    procedure: "Second alarm",
    channel: "TAC 2",
    units: "E7, M3",
    minutes_ago: "3",
  )
  declare(tab, 4, "E1")
  tab.click("Join #4")
  expect tab.is_visible(
    "This incident has a mayday, so its crew can't be moved. Join the other into it."
  )
  expect tab.is_disabled("Join incidents")
  tab.click("Cancel")

  join(tab, 5)
  expect tab.texts(css(".action h3")) == ["TAC 1", "TAC 2", "TAC 1"]
  expect next_calls(tab) == ["Emergency traffic #4 Oak due now"]
  expect later_calls(tab) == [
    "Move crew of #5 #4 Oak due now",
    "Mayday roll call #4 Oak due now",
    "Rescue team #4 Oak due now",
  ]
  expect tallies(tab) == ["Waiting for E1, L1, E7, M3"]
  expect tab.texts(css(".elapsed")) == ["3:00"] and banners(tab) == ["Mayday E1 #4 Oak Live 0:00"]
  expect coming(tab).has("Mayday time Oak TAC 1 in 5:00")
}

test "a practice mayday holds no live call, and waits for them all" {
  tab = open_tab("/")
  declare(tab, 1, "L2")
  start_incident(tab, "Oak", channel: "TAC 2", minutes_ago: "10")
  expect next_calls(tab) == ["Water supply #4 Oak due now", "Elapsed time #4 Oak due now"]
  expect later_calls(tab)[..3] == [
    "Gas company #4 Oak due now",
    "Power company #4 Oak due now",
    "Emergency traffic #1 Alder Street due now",
  ]
}

test "a call that two maydays hold returns only when both are cleared" {
  tab = open_tab("/")
  for (number, unit) in [(1, "L2"), (2, "Unknown")] { declare(tab, number, unit) }
  for (number, units, left) in [(1, "E1 E4 L2 BC1", 2), (2, "B6 T9", 0)] {
    close_mayday_roll(tab, number, units.words().list().map(it => Text(it)))
    clear_mayday(tab, number)
    expect held_calls(tab).size == left
  }

  tab.click("Log")
  expect tab.is_visible("Mayday declared for an unknown unit")
}
