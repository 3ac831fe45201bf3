import test_tabs { css, open_tab, wait }
import ../helpers { catch_up, join, log_column, show_board, start_incident, steps_of }

with test_tabs

test "the log lists each call with its clock and its delay, and adds them up" {
  tab = open_tab("/")
  expect tab.texts(css(".due-count")) == ["4 due"]
  catch_up(tab)
  expect tab.count(css(".due-count")) == 0
  tab.click("Log")
  expect log_column(tab, 5) == [
    "Duty chief done",
    "Elapsed time done",
    "Elapsed time done",
    "Roll call closed, with E1, E4, L2, BC1",
    "BC1 answered",
    "L2 answered",
    "E4 answered",
  ]
  expect log_column(tab, 2)[..3] == ["#3 5th and Alder", "#2 Quarry Road", "#1 Alder Street"]
  expect log_column(tab, 4)[..3] == ["13:50", "15:10", "20:20"]
  expect log_column(tab, 6)[..5] == ["1:50", "0:10", "0:20", "0:20", ""]
  expect tab.texts(css(".stats dd")) == ["4", "3", "1:50"]

  tab.type(css("input[type=search]"), "quarry")
  wait(1s)
  expect tab.texts(css(".stats dd")) == ["1", "1", "0:10"]
}

test "the log follows incidents from start to end, and outlasts clearing practice" {
  tab = open_tab("/")
  tab.click("Done: Duty chief, #3")
  start_incident(tab, "Oak Street")
  start_incident(tab, "Elm Street", units: "E2")
  tab.click("Upgrade #4")
  tab.click("Upgrade incident")
  join(tab, 5)
  tab.click("Remove: L1")
  tab.click("End #4")
  tab.click("End incident")
  tab.click("Clear practice")
  tab.click("Log")
  expect log_column(tab, 5) == [
    "Ended",
    "Released L1",
    "Joined into #4 Oak Street",
    "Upgraded to Second alarm, adding 4 steps",
    "Started Structure fire on TAC 1, with E2",
    "Started Structure fire on TAC 1, with E1, L1",
  ]
}

test "the log downloads as a spreadsheet" {
  tab = open_tab("/")
  tab.click("Log")
  expect tab.is_disabled("Download CSV") and tab.texts(css(".stats dd")) == ["0", "0", "–"]
  show_board(tab)
  tab.click("Done: Duty chief, #3")
  tab.click("Log")
  tab.click("Download CSV")
  lines = tab.downloads()[0].text().lines()
  expect lines.size == 2
  expect lines[1].ends_with(`"#3 5th and Alder","practice","830","Duty chief done","110"`)
}

test "the log says what each order was, and whether it was practice" {
  tab = open_tab("/")
  tab.click("E1 answered, #1")
  tab.paste("Units of #2", "T1,")
  _ = steps_of(tab, 2)
  tab.click("Call now: Wind check, #2")
  tab.click("Edit #3")
  tab.type("Name", "Alder Court")
  tab.click("Save")
  start_incident(tab, "Oak Street", units: "")
  tab.click("Log")
  expect log_column(tab, 5) == [
    "Started Structure fire on TAC 1, with no units",
    "Changed to Alder Court, on TAC 3",
    "Wind check asked for",
    "Assigned T1",
    "Took back the answer of E1",
  ]
  expect log_column(tab, 3) == ["Live", "Practice", "Practice", "Practice", "Practice"]

  // Practice is stamped with the real time too.
  expect log_column(tab, 1).all(time => time.starts_with("3/1/27, 9:00:0"))
}
