import json
import test_tabs { BrowserTab, css, open_tab, wait }
import ./helpers { answer, open_quiet_desk, plant, saved_text, show_board, start_incident }
import ./rules/clock { Clocks }
import ./rules/incident { Report }
import ./rules/journal

with test_tabs

// Thirty live second alarms that began at the epoch, and a log that's full.
fn busiest_night() -> Center {
  var center = Center.for_first_visit()
  long_ago = Clocks { wall: 0, practice: 0 }
  for i in 0..30 {
    crew = List.filled_by(12, unit => "E{i}-{unit}")
    report = Report { name: "Fire {i}", mode: :live, channel: "TAC {i % 5}", start: 0, crew }
    _ = center.carry_out(:start(report, center.procedures[1]), long_ago)
  }

  center.log = List.filled(journal.capacity, copy center.log[0])
  center
}

test "the page copes with thirty incidents that are long overdue, and a full log" {
  set_time_limit(120s)
  tab = open_tab("/")
  plant(tab, json.encode(busiest_night()))
  wait(2s)
  expect tab.texts(css(".due-count")) == ["244 due"]

  // Its six incidents each owe three safety calls, and other channels' safety calls are waiting.
  expect tab.texts(css("#next header")) == ["TAC 0 18 calls on this channel Live"]
  tab.click("Done: Rescue team, #4")
  tab.click("Log")
  expect tab.texts(css(".due-count")) == ["243 due"] and tab.is_visible("1–25 of 1,000")
  show_board(tab)
  tab.click("No answer: Gas company, #33")
  expect tab.texts(css(".due-count")) == ["242 due"]
}

// Another tab starts a live incident while this one is frozen, and so isn't told.
fn start_unheard(tab: BrowserTab) {
  var center = json.decode<Center>(saved_text(tab))
  report = Report { name: "Oak Street", mode: :live, channel: "TAC 1", start: 0, crew: [] }
  _ = center.carry_out(:start(report, center.procedures[0]), Clocks { wall: 0, practice: 0 })
  plant(tab, json.encode(center), is_heard: false)
}

test "Undo doesn't erase an incident that this tab hadn't heard of" {
  tab = open_tab("/")
  answer(tab, 1, ["E4"])
  start_unheard(tab)
  tab.click("Undo")
  expect tab.texts(css(".incident h3"))[0] == "#4 Oak Street"
  expect tab.is_visible("Waiting for L2, BC1") and tab.is_disabled("Undo")
}

// There's one of these for each way that a tab saves a change.
type Change = order | revision | practice_shift

fn make(tab: BrowserTab, change: Change) {
  match change {
    :order => start_incident(tab, "Elm Street")
    :revision => {
      tab.click("Procedures")
      tab.click("Remove Duty chief")
      show_board(tab)
    }
    :practice_shift => tab.click("Run the practice shift")
  }
}

test "whenever another tab's incident goes unheard, no change, Undo or Redo erases it" {
  set_time_limit(120s)
  (change, unheard_at) = (each(Change.order, :revision, :practice_shift), each(0..4))
  tab = open_quiet_desk()
  for position, key in ["", "ctrl+z", "ctrl+z", "ctrl+shift+z"] {
    if position == unheard_at { start_unheard(tab) }
    if key.is_empty() { make(tab, change) } else { tab.press(key) }
  }

  tab.reload()
  expect tab.texts(css(".incident h3")).count(title => title.ends_with("Oak Street")) == 1
}
