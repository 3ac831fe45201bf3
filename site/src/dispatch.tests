// Saving the desk, and reading it back.
import json
import test_tabs { css, open_tab, wait }
import ./helpers { answer, next_calls, plant, saved_text, show_board, start_incident }
import ./rules/clock { Clocks }
import ./rules/incident { Report }
import ./rules/journal

with test_tabs

test "answers outlast a reload, and two tabs work the same roll call" {
  (first, second) = (open_tab("/"), open_tab("/"))
  answer(first, 1, ["E4"])
  answer(second, 1, ["L2"])
  first.reload()
  expect first.is_visible("Waiting for BC1") and second.is_visible("Waiting for BC1")
}

test "saved text that breaks a rule is refused, and the page says so" {
  tab = open_tab("/")
  answer(tab, 1, ["E4"])
  saved = saved_text(tab)

  // This leaves an answer from a unit that isn't on the crew.
  plant(tab, saved.replace(`"crew":["E1","E4",`, `"crew":["E1",`))
  tab.reload()
  expect tab.has_text(css(".alert"), "can't be read")
}

test "the desk goes on working when the browser has no room to save it" {
  tab = open_tab("/")
  answer(tab, 1, ["E4"])
  tab.set_storage_full(true)
  start_incident(tab, "Mill Lane", procedure: "Gas leak")
  answer(tab, 1, ["L2"])
  expect next_calls(tab) == ["Gas company #4 Mill Lane due now"]
    and tab.is_visible("Waiting for BC1")
  expect tab.screen().contains("saved")
}

// Thirty live second alarms that began at the epoch, and a log that's full.
fn busiest_night() -> Center {
  var center = Center.for_first_visit()
  long_ago = Clocks { wall: 0, practice: 0 }
  for i in 0..30 {
    crew = List.filled_by(12, unit => "E{i}-{unit}")
    report = Report { name: "Fire {i}", mode: :live, channel: "TAC {i % 5}", start: 0, crew }
    _ = center.carry_out(:start(report, center.procedures[1]), long_ago)
  }

  center.log = List.filled(journal.capacity, copy center.log[0])
  center
}

test "the page copes with thirty incidents that are long overdue, and a full log" {
  set_time_limit(120s)
  tab = open_tab("/")
  plant(tab, json.encode(busiest_night()))
  wait(2s)
  expect tab.texts(css(".due-count")) == ["244 due"]

  // Its six incidents each owe three safety calls, and other channels' safety calls are waiting.
  expect tab.texts(css("#next header")) == ["TAC 0 18 calls on this channel Live"]
  tab.click("Done: Rescue team, #4")
  tab.click("Log")
  expect tab.texts(css(".due-count")) == ["243 due"] and tab.is_visible("1–25 of 1,000")
  show_board(tab)
  tab.click("No answer: Gas company, #33")
  expect tab.texts(css(".due-count")) == ["242 due"]
}
