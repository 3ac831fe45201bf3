// One unit, channel or step that's written in two ways, through the page.
import test_tabs { css, open_tab }
import ./helpers {
  crew_of, declare, held_calls, import_text, join, later_scripts, logged, name_procedure,
  next_calls, open_oak, open_quiet_desk, plant, saved_text, show_board, start_incident, steps_of,
  tallies,
}

with test_tabs

test "a mayday holds the notice of an incident whose channel was pasted with a no-break space" {
  tab = open_quiet_desk()
  start_incident(tab, "Oak", units: "ENGINE 1, L1", minutes_ago: "10")
  start_incident(tab, "Elm", channel: "TAC\u{A0}1", units: "E7", minutes_ago: "10")
  declare(tab, 4, "ENGINE 1")
  expect held_calls(tab)
    == ["Elapsed time #4 Oak TAC 1 due now", "Elapsed time #5 Elm TAC 1 due now"]
}

test "an upgrade doesn't add a step again for a no-break space in its title" {
  tab = open_quiet_desk()
  start_incident(tab, "Oak")
  tab.click("Procedures")
  import_text(
    tab,
    `{"procedures":[{"name":"Pasted","steps":[{"title":"Gas\u00a0company","kind":"utility",`
      + `"route":"phone","timing":{"first":5}}]}]}`,
  )
  show_board(tab)
  tab.click("Upgrade #4")
  tab.type("New procedure", "Pasted")
  expect tab.is_visible("It already has every step of this procedure.")
  tab.click("Upgrade incident")
  expect tab.texts(css(".facts")) == ["Live TAC 1 Structure fire + Pasted"]
  expect steps_of(tab, 4).count(step => step.starts_with("Gas")) == 1
}

test "a unit in trouble isn't told to move for being pasted with an odd space or dash" {
  set_time_limit(120s)
  pasted = each("ENGINE\u{A0}1", "ENGINE\u{2011}1", "ENGINE\u{2013}1", "ENGINE 1\u{200B}")
  tab = open_quiet_desk()
  start_incident(tab, "Oak", units: "ENGINE 1, L1")
  start_incident(tab, "Elm", channel: "TAC 2", units: pasted)
  declare(tab, 4, "ENGINE 1")
  join(tab, 5)
  expect later_scripts(tab)[0] == "Nobody is left to move."
  expect tallies(tab) == ["Waiting for ENGINE 1, L1"]
}

test "a unit takes the spelling that another tab gave it while New incident was open" {
  (tab, second) = (open_quiet_desk(), open_tab("/"))
  tab.click("New incident")
  tab.type("Name", "Elm")
  tab.type("Radio channel", "TAC 2")
  tab.type("Units", "E-1,")
  start_incident(second, "Oak")
  tab.click("Start the clock")
  expect crew_of(tab, 5) == ["E1"]
  declare(tab, 4, "E1")
  join(tab, 5)
  expect crew_of(tab, 4) == ["E1", "L1"] and tab.is_visible("Nobody is left to move.")
  tab.paste("Units of #4", "E5,")
  expect crew_of(tab, 4) == ["E1", "L1", "E5"] and tab.count(css("dialog")) == 0
}

test "a name takes the spelling that another tab saved while this one was frozen" {
  tab = open_quiet_desk()
  quiet = saved_text(tab)
  start_incident(tab, "Oak", channel: "OPS 5")
  with_oak = saved_text(tab)
  plant(tab, quiet)
  tab.reload()

  plant(tab, with_oak, is_heard: false)
  start_incident(tab, "Elm", channel: "ops-5", units: "E-1,")
  expect crew_of(tab, 5) == ["E1"]
  expect tab.texts(css("#incident-5 .facts")) == ["Live OPS 5 Structure fire"]
}

test "a channel that's only a zero-width space is no channel" {
  tab = open_quiet_desk()
  start_incident(tab, "Oak", channel: "\u{200B}")
  expect tab.is_visible("Say which radio channel it's on.")
}

test "a channel keeps its spelling for as long as a crew has still to be moved from it" {
  tab = open_quiet_desk()
  start_incident(tab, "Oak Street")
  start_incident(tab, "Elm Street", channel: "OPS 5", units: "E2")
  join(tab, 5)
  start_incident(tab, "Mill Lane", procedure: "Second alarm", channel: "ops5", units: "E3")
  expect tab.texts(css(".action h3")) == ["OPS 5"]
  expect next_calls(tab).size == 2
}

test "a unit that the crew has is no change, and a new incident's chip shows the known spelling" {
  tab = open_oak()
  tab.type("Units of #4", "e-1")
  tab.press("enter")
  expect crew_of(tab, 4) == ["E1", "L1"]
  expect logged(tab) == ["Started Structure fire on TAC 1, with E1, L1"]

  tab.click("New incident")
  tab.type("Units", "l 1,")
  expect tab.texts(css("dialog .chip")) == ["L1 ×"]
  tab.click("Cancel")
  tab.click("Undo")
  expect tab.is_visible("No open incidents")
}

test "an en dash is kept in the name of an incident or a procedure, but not of a channel or a unit" {
  tab = open_quiet_desk()
  start_incident(tab, "Oak\u{2013}Elm", channel: "ops\u{2013}5", units: "e\u{2013}5,")
  expect tab.texts(css(".incident h3")) == ["#4 Oak\u{2013}Elm"]
  expect tab.texts(css(".facts")) == ["Live OPS-5 Structure fire"] and crew_of(tab, 4) == ["E-5"]

  tab.click("Procedures")
  for name in ["Barn\u{2013}fire", "Barn-fire", "barn-FIRE"] {
    name_procedure(tab, "New procedure", name)
  }

  expect tab.is_visible("There's already a procedure with that name.")
  tab.click("Cancel")
  expect tab.texts(css(".choice b"))[4..] == ["Barn\u{2013}fire", "Barn-fire"]
}
