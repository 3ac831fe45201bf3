import test_tabs { css, open_tab, wait }
import ../helpers {
  name_procedure, next_scripts, open_quiet_desk, show_board, start_incident, steps_of,
}

with test_tabs

test "a procedure that she writes prompts in her own words, on her own channel" {
  tab = open_quiet_desk()
  tab.click("Procedures")
  name_procedure(tab, "New procedure", "Water rescue")
  tab.click("Add a step")
  tab.type("Title", "Diver check")
  tab.type("Kind", "Safety check")
  tab.type("Goes out on", "Another channel")
  tab.type("Radio channel", "marine 16")
  tab.type("First due at minute", "3")
  tab.type("Minutes between repeats", "25")
  tab.type("What to say", "[incident], divers have been down for [elapsed].")
  tab.click("Save step")
  expect tab.texts(css(".about")) == ["Safety check on MARINE 16, at 3 min, then every 25 min"]
  expect tab.count(css(".dot")) == 3
  expect tab.attribute(css(".dot:last-child"), "data-tip") == "53 min"

  start_incident(tab, "Mill Pond", procedure: "Water rescue")
  wait(3m)
  expect tab.texts(css("#next h3")) == ["MARINE 16"]
  expect next_scripts(tab) == ["Mill Pond, divers have been down for 3 minutes."]
}

test "a step can be borrowed from another procedure, but not listed twice" {
  tab = open_tab("/")
  tab.click("Procedures")
  tab.click("Add a step")
  tab.click("Save step")
  expect tab.is_visible("Give the step a title.")
  tab.type("Title", "ELAPSED TIME")
  tab.click("Save step")
  expect tab.has_text(css("dialog .alert"), "can't have the same step twice")
  tab.type("Title", "wind")
  tab.click(css("[role=option]"))
  tab.click("Save step")
  expect tab.texts(css(".about"))[3]
    == "Safety check on the incident's channel, at 8 min, then every 20 min"
}

test "an interval of zero, or no first time, isn't saved" {
  tab = open_tab("/")
  tab.click("Procedures")
  before = tab.texts(css(".about"))
  for (first, repeat) in [("20", "0"), ("", "5")] {
    tab.click("Edit Roll call")
    tab.type("First due at minute", first)
    tab.type("Minutes between repeats", repeat)
    tab.click("Save step")
    tab.click("Cancel")
  }

  expect tab.texts(css(".about")) == before
}

test "changing or deleting a procedure leaves open incidents as they were" {
  tab = open_tab("/")
  before = steps_of(tab, 3)
  tab.click("Procedures")
  tab.click("Edit Roll call")
  tab.type("First due at minute", "45")
  tab.click("Save step")
  tab.click("Remove Duty chief")
  expect tab.texts(css("li b"))
    == ["Water supply", "Gas company", "Power company", "Elapsed time", "Roll call"]
  tab.click("Delete")
  tab.click("Delete procedure")
  expect tab.texts(css(".choice b")) == ["Second alarm", "Brush fire", "Gas leak"]
  show_board(tab)
  expect steps_of(tab, 3) == before
}

test "a duplicate has the same steps, and needs a name of its own" {
  tab = open_tab("/")
  tab.click("Procedures")
  tab.click("Gas leak")
  name_procedure(tab, "Duplicate", "gas LEAK")
  expect tab.is_visible("There's already a procedure with that name.")
  tab.click("Cancel")
  name_procedure(tab, "Duplicate", "Propane")
  name_procedure(tab, "Rename", "Propane leak")
  expect tab.texts(css(".choice"))[3..] == ["Gas leak 4 steps", "Propane leak 4 steps"]
  expect tab.texts(css(".panel h2")) == ["Propane leak"]
}

test "with no procedures, the page says how to get going" {
  tab = open_tab("/")
  tab.click("Procedures")
  for _ in 0..4 {
    tab.click("Delete")
    tab.click("Delete procedure")
  }

  expect tab.is_visible("No procedures yet")
  tab.click("New incident")
  tab.click("Start the clock")
  expect tab.is_visible("Choose a procedure. If there are none, add one under Procedures.")
}

test "opening a step and saving it changes nothing" {
  tab = open_tab("/")
  tab.click("Procedures")
  tab.click("Second alarm")
  before = tab.texts(css(".panel li"))
  for title in ["Air check", "Station cover", "Fire marshal"] {
    tab.click("Edit {title}")
    tab.click("Save step")
  }

  expect tab.texts(css(".panel li")) == before
}

test "a step's dots stand at its minutes on the ruler" {
  tab = open_tab("/")
  tab.resize(1200, 800)
  tab.click("Procedures")
  ruler = tab.bounding_box(css("li:last-child .ruler"))
  expect tab.count(css("li:last-child .dot")) == 3
  for third in 1..=3 {
    dot = tab.bounding_box(css("li:last-child .dot:nth-child({third})"))
    expect (dot.x + dot.width / 2.0 - ruler.x - ruler.width * F64(third) / 3.0).abs() < 2.0
  }
}

test "a step's channel takes the spelling that's in use" {
  tab = open_tab("/")
  tab.click("Procedures")
  tab.click("Edit Water supply")
  tab.type("Goes out on", "Another channel")
  tab.type("Radio channel", "tac2")
  tab.click("Save step")
  expect tab.texts(css(".about"))[0] == "Safety check on TAC 2, at 4 min"
}
