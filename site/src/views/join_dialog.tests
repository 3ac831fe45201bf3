import test_tabs { css, open_tab, wait }
import ../helpers {
  answer, answer_mayday, declare, join, next_calls, open_oak, open_oak_and_elm, open_quiet_desk,
  start_incident, steps_of, tallies,
}

with test_tabs

test "a join does what its comparison shows" {
  tab = open_tab("/")
  tab.click("Join #1")
  tab.type("It's the same fire as", "#3 5th and Alder")
  expect tab.texts(css("dialog tbody tr")).filter(row => not row.is_empty()) == [
    "Name 5th and Alder Alder Street 5th and Alder",
    "Clock 13:50 20:20 20:20",
    "Channel TAC 3 TAC 2 TAC 3",
    "Units E7, M3 E1, E4, L2, BC1 E7, M3, E1, E4, L2, BC1",
    "Water supply done done done",
    "Gas company done done done",
    "Power company done done done",
    "Elapsed time in 6:10 0:20 late 0:20 late",
    "Duty chief 1:50 late done 1:50 late",
    "Roll call in 6:10 0:20 late 0:20 late",
    "Move crew of #1 – – due now",
  ]

  tab.click("Join incidents")
  expect tab.texts(css(".incident h3")) == ["#2 Quarry Road", "#3 5th and Alder"]
  expect tab.texts(css("#incident-3 .elapsed")) == ["20:20"]
  expect tab.is_visible("Waiting for E7, M3, E4, L2, BC1")
  expect tab.is_visible("E1, E4, L2, BC1: you are now part of 5th and Alder. Switch to TAC 3.")
}

test "two live reports are compared by the wall clock, and the join names both procedures" {
  tab = open_tab("/")
  start_incident(tab, "Oak Street", minutes_ago: "1")
  start_incident(tab, "Elm Street", procedure: "Gas leak", units: "E2", minutes_ago: "3")
  tab.click("Join #5")
  rows = tab.texts(css("dialog tbody tr"))
  expect rows.has("Clock 1:00 3:00 3:00") and rows.has("Roll call in 19:00 in 17:00 in 17:00")
  tab.click("Join incidents")
  expect tab.texts(css("#incident-4 .facts")) == ["Live TAC 1 Structure fire + Gas leak"]
}

test "a live incident can't be joined to practice" {
  tab = open_tab("/")
  start_incident(tab, "Oak Street")
  expect tab.is_disabled("Join #4")
  tab.click("Join #1")
  expect tab.texts(css("dialog option")) == ["#2 Quarry Road", "#3 5th and Alder"]
}

test "a join can't go ahead once another tab has ended its partner" {
  (tab, other) = (open_tab("/"), open_tab("/"))
  tab.click("Join #1")
  other.click("End #2")
  other.click("End incident")
  expect tab.is_disabled("Join incidents")
}

test "a unit that's missing from one report's roll call is still missing after a join" {
  set_time_limit(120s)
  tab = open_quiet_desk()
  start_incident(tab, "Oak Street", units: "E1, L1", minutes_ago: "20")
  answer(tab, 4, ["E1", "L1"])
  start_incident(tab, "Elm Street", units: "E1", minutes_ago: "19")
  wait(1m)
  expect tallies(tab) == ["Every unit has answered.", "Waiting for E1"]
  tab.click(each("Join #4", "Join #5"))
  tab.click("Join incidents")
  expect tallies(tab) == ["Waiting for E1"]
}

test "an air check that only the later report has is due at once if the fire is past its time" {
  tab = open_oak_and_elm(oak_minutes_ago: "30")
  (other, kept) = each((5, 4), (4, 5))
  join(tab, other)
  steps = steps_of(tab, kept)
  expect steps.has("Air check at 25 min, then every 15 min due now")
  expect steps.has("Station cover at 28 min in 28:00")
  expect steps.has("Fire marshal at 35 min in 35:00")
  tab.click("Done: Air check, #{kept}")
  expect steps_of(tab, kept).has("Air check at 25 min, then every 15 min in 10:00")
}

test "the preview and the join both time that air check from the earlier start" {
  tab = open_oak_and_elm(oak_minutes_ago: "10")
  tab.click("Join #5")
  expect tab.texts(css("dialog tbody tr")).has("Air check – in 25:00 in 15:00")
  tab.click("Join incidents")
  expect steps_of(tab, 4).has("Air check at 25 min, then every 15 min in 15:00")
}

test "a unit that answered one report, and then called a mayday at the other, has to answer again" {
  tab = open_oak()
  start_incident(tab, "Elm", units: "E1, E7", minutes_ago: "20")
  answer(tab, 5, ["E1", "E7"])
  wait(1m)
  declare(tab, 4, "E1")
  join(tab, 5)
  expect tallies(tab) == ["Waiting for E1, L1, E7", "Waiting for E1, L1"]
  answer_mayday(tab, 4, ["L1", "E7"])
  expect tallies(tab) == ["Waiting for E1", "Waiting for E1"]
  expect tab.is_disabled("Close: Mayday roll call, #4") and tab.is_disabled("Close: Roll call, #4")
}

test "a join takes a tick off the Mayday roll call if the other report is waiting for that unit" {
  tab = open_oak()
  start_incident(tab, "Elm", units: "E1, E7", minutes_ago: "20")
  declare(tab, 4, "L1")
  answer_mayday(tab, 4, ["E1", "L1"])
  join(tab, 5)
  expect next_calls(tab)[1] == "Mayday roll call #4 Oak due now"
  expect tallies(tab) == ["Waiting for E1, E7", "Waiting for E1, L1, E7"]
}
