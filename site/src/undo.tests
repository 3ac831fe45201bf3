// Undo and Redo: what they put back, when they ask first, and that they spare another tab's work.
import json
import test_tabs { BrowserTab, css, open_tab, wait }
import ./helpers {
  answer, banners, clear_mayday, close_mayday_roll, coming, declare, later_calls, next_calls,
  open_oak, open_quiet_desk, plant, saved_text, show_board, start_incident, tallies,
}
import ./rules/center { Center }
import ./rules/clock { Clocks }
import ./rules/incident { Report }

with test_tabs

test "Undo takes back a call and its log entry, and Redo puts them back" {
  tab = open_tab("/")
  expect tab.is_disabled("Undo")
  tab.click("Done: Duty chief, #3")
  tab.click("Clear practice")
  tab.click("Undo")
  expect tab.is_visible("Undone: Cleared practice")
  expect next_calls(tab).size == 3 and later_calls(tab) == []
  tab.click("Undo")
  expect tab.is_visible("Undone: Duty chief done (#3 5th and Alder)") and tab.is_disabled("Undo")
  expect later_calls(tab) == ["Duty chief #3 5th and Alder 1:50 late"]
  tab.click("Log")
  expect tab.texts(css(".stats dd"))[0] == "0"
  tab.click("Redo")
  expect tab.texts(css(".stats dd"))[0] == "1"
}

test "Undo goes back fifty changes, and no further" {
  set_time_limit(120s)
  tab = open_tab("/")
  answer(tab, 1, ["L2"])
  for _ in 0..50 { tab.press_in("E4 answered, #1", "enter") }
  for _ in 0..50 { tab.press("ctrl+z") }
  expect tab.is_disabled("Undo") and tab.is_visible("Waiting for E4, BC1")
}

test "Undo doesn't wind back a clock" {
  tab = open_tab("/")
  tab.click("Done: Duty chief, #3")
  tab.click("Skip to next call")
  tab.click("Undo")
  expect later_calls(tab).has("Duty chief #3 5th and Alder 8:00 late")
}

test "Undo takes back a practice shift or a procedure's edit by itself" {
  tab = open_quiet_desk()
  tab.click("Run the practice shift")
  tab.click("Procedures")
  tab.click("Remove Duty chief")
  tab.click("Undo")
  expect tab.is_visible("Remove Duty chief") and tab.texts(css(".due-count")) == ["4 due"]
  tab.click("Undo")
  expect tab.is_visible("Undone: Began the practice shift") and tab.count(css(".due-count")) == 0
}

test "Undo and Redo go on working when the browser has no room to save" {
  tab = open_tab("/")
  answer(tab, 1, ["E4"])
  tab.set_storage_full(true)
  start_incident(tab, "Mill Lane", procedure: "Brush fire")
  answer(tab, 1, ["L2"])
  for key in ["ctrl+z", "ctrl+z", "ctrl+shift+z"] { tab.press(key) }
  expect tab.count(css(".incident")) == 4 and tab.is_visible("Waiting for L2, BC1")
}

test "an answer to a live roll call is undone and redone without a question" {
  tab = open_quiet_desk()
  start_incident(tab, "Oak Street", minutes_ago: "20")
  answer(tab, 4, ["E1"])
  tab.press("ctrl+z")
  expect tab.is_visible("Waiting for E1, L1")
  tab.press("ctrl+shift+z")
  expect tab.is_visible("Waiting for L1")
}

test "Redo doesn't end an incident whose roll call has opened since, without a yes" {
  tab = open_quiet_desk()
  start_incident(tab, "Oak Street", minutes_ago: "19")
  tab.click("End #4")
  tab.click("End incident")
  tab.click("Undo")
  wait(1m)
  tab.click("Redo")
  expect tab.count(css(".incident")) == 1
  expect tab.is_visible("A roll call is waiting for E1, L1")
  tab.click("Cancel")
  expect tab.is_visible("Waiting for E1, L1")
  tab.click("Redo")
  tab.click("Redo anyway")
  expect tab.count(css(".incident")) == 0
}

test "Undo doesn't take a unit off a roll call that's waiting for it, without a yes" {
  tab = open_quiet_desk()
  start_incident(tab, "Oak Street", minutes_ago: "19")
  tab.paste("Units of #4", "M9,")
  wait(1m)
  tab.click("Undo")
  expect tallies(tab) == ["Waiting for E1, L1, M9"]
  expect tab.is_visible("A roll call is waiting for M9")
  tab.click("Undo anyway")
  expect tallies(tab) == ["Waiting for E1, L1"]
}

test "Undo asks before it removes a live mayday" {
  tab = open_oak()
  declare(tab, 4, "E1")
  tab.click("Undo")
  expect tab.is_visible("A mayday is under way at #4")
  expect tab.is_visible("It will be removed if this is undone: Mayday declared for E1 (#4 Oak).")
  tab.click("Cancel")
  expect banners(tab) == ["Mayday E1 #4 Oak Live 0:00"] and next_calls(tab).size == 2
  tab.click("Undo")
  tab.click("Undo anyway")
  expect banners(tab) == [] and next_calls(tab) == [] and coming(tab).size == 6
  expect not tab.screen().contains("Mayday time")
}

test "Undo asks before it removes a unit in trouble, but not for a declaration that added none" {
  tab = open_oak()
  for unit in ["E1", "L1", "Unknown"] { declare(tab, 4, unit) }
  for _ in 0..2 { tab.press("ctrl+z") }
  expect banners(tab) == ["Mayday E1, L1 #4 Oak Live 0:00"]
  expect tab.has_text(css("dialog"), "It will lose a unit in trouble if this is undone")
  tab.click("Undo anyway")
  expect banners(tab) == ["Mayday E1 #4 Oak Live 0:00"]
}

test "Undo brings back a cleared mayday with no question, and Redo asks before clearing it again" {
  tab = open_oak()
  declare(tab, 4, "Unknown")
  close_mayday_roll(tab, 4, ["E1", "L1"])
  clear_mayday(tab, 4)
  tab.click("Undo")
  tab.click("Redo")
  expect banners(tab) == ["Mayday unit unknown #4 Oak Live 0:00"]
  tab.click("Redo anyway")
  expect banners(tab) == []
}

test "Undo removes a practice mayday with no question" {
  tab = open_tab("/")
  declare(tab, 1, "L2")
  tab.click("Undo")
  expect banners(tab) == [] and tallies(tab) == ["Waiting for E4, L2, BC1"]
}

test "Undo can't erase what another tab has done" {
  (first, second) = (open_tab("/"), open_tab("/"))
  answer(first, 1, ["E4"])
  expect not first.is_disabled("Undo")
  answer(second, 1, ["L2"])
  expect first.is_disabled("Undo")
}

test "a yes to Undo can't erase what another tab did while the question was open" {
  (first, second) = (open_quiet_desk(), open_tab("/"))
  start_incident(first, "Oak Street", minutes_ago: "20")
  first.click("Undo")
  answer(second, 4, ["E1"])
  first.click("Undo anyway")
  expect first.is_visible("Waiting for L1") and first.is_disabled("Undo")
  expect first.is_visible("Another tab has made a change since, so nothing was put back.")
}

// Another tab starts a live incident while this one is frozen, and so isn't told.
fn start_unheard(tab: BrowserTab) {
  var center = json.decode<Center>(saved_text(tab))
  report = Report { name: "Oak Street", mode: :live, channel: "TAC 1", start: 0, crew: [] }
  _ = center.carry_out(:start(report, center.procedures[0]), Clocks { wall: 0, practice: 0 })
  plant(tab, json.encode(center), is_heard: false)
}

test "Undo doesn't erase an incident that this tab hadn't heard of" {
  tab = open_tab("/")
  answer(tab, 1, ["E4"])
  start_unheard(tab)
  tab.click("Undo")
  expect tab.texts(css(".incident h3"))[0] == "#4 Oak Street"
  expect tab.is_visible("Waiting for L2, BC1") and tab.is_disabled("Undo")
}

// There's one of these for each way that a tab saves a change.
type Change = order | revision | practice_shift

fn make(tab: BrowserTab, change: Change) {
  match change {
    :order => start_incident(tab, "Elm Street")
    :revision => {
      tab.click("Procedures")
      tab.click("Remove Duty chief")
      show_board(tab)
    }
    :practice_shift => tab.click("Run the practice shift")
  }
}

test "whenever another tab's incident goes unheard, no change, Undo or Redo erases it" {
  set_time_limit(120s)
  (change, unheard_at) = (each(Change.order, :revision, :practice_shift), each(0..4))
  tab = open_quiet_desk()
  for position, key in ["", "ctrl+z", "ctrl+z", "ctrl+shift+z"] {
    if position == unheard_at { start_unheard(tab) }
    if key.is_empty() { make(tab, change) } else { tab.press(key) }
  }

  tab.reload()
  expect tab.texts(css(".incident h3")).count(title => title.ends_with("Oak Street")) == 1
}
