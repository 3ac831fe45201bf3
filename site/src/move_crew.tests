// The call that a join adds for a crew on another channel: when it comes, and whom it names.
import test_tabs { css, open_tab }
import ./helpers {
  banners, clear_mayday, close_mayday_roll, crew_of, declare, join, later_calls, later_scripts,
  moves, next_calls, next_scripts, open_first_version, open_oak, open_oak_and_elm, open_quiet_desk,
  start_incident, tallies,
}

with test_tabs

test "a crew is moved before the roll call that it couldn't hear" {
  tab = open_tab("/")
  join(tab, 3)
  expect next_calls(tab) == ["Move crew of #3 #1 Alder Street due now"]
  expect tab.texts(css(".action header"))
    == ["TAC 3 Practice", "TAC 2 3 calls on this channel Practice", "Phone Practice"]
  expect later_calls(tab) == [
    "Roll call #1 Alder Street 0:20 late",
    "Elapsed time #1 Alder Street 0:20 late",
    "Elapsed time #2 Quarry Road 0:10 late",
    "Duty chief #1 Alder Street 1:50 late",
  ]
}

test "Move crew doesn't name a unit that has been released, and stays when none is left" {
  tab = open_oak_and_elm()
  join(tab, 5)
  tab.click("Remove: M3")
  expect next_scripts(tab) == ["E7: you are now part of Oak. Switch to TAC 1."]
  tab.click("Remove: E7")
  expect next_calls(tab) == ["Move crew of #5 #4 Oak due now"]
  expect next_scripts(tab) == ["Nobody is left to move."]
  tab.click("Done: Move crew of #5, #4")
  expect next_calls(tab) == ["Rescue team #4 Oak due now"]
}

test "Move crew names a unit that comes back, however it's spelled, but not one that's new" {
  tab = open_oak_and_elm()
  join(tab, 5)
  tab.click("Remove: E7")
  tab.paste("Units of #4", "e-7, T9,")
  expect next_scripts(tab) == ["E7, M3: you are now part of Oak. Switch to TAC 1."]
}

test "Move crew leaves out each unit in trouble, and names them again once the mayday is cleared" {
  tab = open_oak_and_elm()
  join(tab, 5)
  expect not tab.is_visible("No answer: Move crew of #5, #4")
  for (unit, words) in [
    ("E7", "M3: you are now part of Oak. Switch to TAC 1."),
    ("M3", "Nobody is left to move."),
  ] {
    declare(tab, 4, unit)
    expect later_calls(tab)[0] == "Move crew of #5 #4 Oak due now"
    expect later_scripts(tab)[0] == words
  }

  close_mayday_roll(tab, 4, ["E1", "L1", "E7", "M3"])
  clear_mayday(tab, 4)
  expect next_scripts(tab) == ["E7, M3: you are now part of Oak. Switch to TAC 1."]
}

test "Move crew leaves out a unit that's in trouble at another incident, if that's of its mode" {
  mode = each("Live", "Practice")
  tab = open_quiet_desk()
  start_incident(tab, "Oak", mode: mode)
  start_incident(tab, "Elm", channel: "TAC 2", units: "E1, E7")
  start_incident(tab, "Pine", channel: "TAC 3", units: "E9")
  declare(tab, 4, "E1")
  join(tab, 5, into: "#6 Pine")
  named = if mode == "Live" { "E7" } else { "E1, E7" }
  expect moves(tab) == ["{named}: you are now part of Pine. Switch to TAC 3."]

  close_mayday_roll(tab, 4, ["E1", "L1"])
  clear_mayday(tab, 4)
  expect moves(tab) == ["E1, E7: you are now part of Pine. Switch to TAC 3."]
}

test "Move crew tells any unit in trouble to stay, until its mayday names one" {
  tab = open_oak()
  start_incident(tab, "Elm", channel: "TAC 2", units: "E7, M3")
  join(tab, 5)
  declare(tab, 4, "Unknown")
  expect moves(tab) == [
    "E7, M3: you are now part of Oak. Switch to TAC 1. Any unit in trouble: stay on this channel.",
  ]
  declare(tab, 4, "E7")
  expect moves(tab) == ["M3: you are now part of Oak. Switch to TAC 1."]
}

test "a Move crew call that the first version saved leaves out a unit that's released" {
  tab = open_first_version()
  tab.click("Remove: E7")
  expect next_scripts(tab) == ["M3: you are now part of Oak. Switch to TAC 1."]
}

test "a Move crew call that the first version saved leaves out a unit in trouble" {
  tab = open_first_version()
  declare(tab, 4, "E7")
  expect later_scripts(tab)[0] == "M3: you are now part of Oak. Switch to TAC 1."
}

test "only its own incident's mayday for Unknown makes Move crew tell any unit in trouble to stay" {
  tab = open_oak()
  start_incident(tab, "Elm", channel: "TAC 2", units: "E1, E7")
  start_incident(tab, "Pine", channel: "TAC 3", units: "E9")
  declare(tab, 4, "Unknown")
  join(tab, 5, into: "#6 Pine")
  switch = "you are now part of Pine. Switch to TAC 3."
  expect moves(tab) == ["E1, E7: {switch}"]
  declare(tab, 6, "Unknown")
  expect moves(tab) == ["E1, E7: {switch} Any unit in trouble: stay on this channel."]
  declare(tab, 4, "E1")
  expect moves(tab) == ["E7: {switch} Any unit in trouble: stay on this channel."]
}

test "a unit in trouble that another report has released isn't moved, even after the clearing" {
  tab = open_oak()
  start_incident(tab, "Elm", channel: "TAC 2", units: "E1, E7")
  declare(tab, 4, "E1")
  tab.click(css("#incident-5 [aria-label='Remove: E1']"))
  expect tab.count(css("dialog")) == 0
  expect crew_of(tab, 5) == ["E7"] and crew_of(tab, 4) == ["E1", "L1"]

  // The crew that's joined in doesn't open the Mayday roll call again.
  close_mayday_roll(tab, 4, ["E1", "L1"])
  join(tab, 5)
  expect tallies(tab) == []
  clear_mayday(tab, 4)
  expect banners(tab) == [] and next_calls(tab) == ["Move crew of #5 #4 Oak due now"]
  expect moves(tab) == ["E7: you are now part of Oak. Switch to TAC 1."]
}
