import test_tabs { becomes_true, css, open_tab, wait }
import ./helpers { answer, next_calls, open_quiet_desk, start_incident }

with test_tabs

test "a roll call can be worked from the keys, which can't close it early" {
  tab = open_tab("/")
  wait(1s)
  for key in ["2", "4", "9", "d"] { tab.press(key) }
  expect tab.is_visible("Waiting for L2")
    and tab.is_visible("A roll call is still waiting for answers.")
  for key in ["3", "d"] { tab.press(key) }
  expect next_calls(tab)[0] == "Elapsed time #1 Alder Street 0:20 late"

  // A second tap is too quick to be about the call that has moved up.
  tab.press("d")
  expect next_calls(tab).size == 2
  wait(1s)
  tab.press("d")
  expect next_calls(tab) == ["Elapsed time #2 Quarry Road 0:10 late"]
}

test "a key doesn't finish a call that has only just displaced the one she was making" {
  tab = open_quiet_desk()
  start_incident(tab, "Mill Lane", procedure: "Gas leak")
  wait(299s)
  expect becomes_true(2s, () => next_calls(tab)[0].starts_with("Meter readings"))
  tab.press("d")
  expect tab.texts(css(".due-count")) == ["2 due"]
}

test "the keys leave calls alone from another screen, or while she's typing" {
  tab = open_tab("/")
  wait(1s)
  tab.press("l")
  expect tab.is_visible("Download CSV")
  tab.press("2")
  tab.press("b")
  tab.press_in("Units of #2", "3")
  expect tab.is_visible("Waiting for E4, L2, BC1")
}

test "the help lists the keys, and the welcome stays hidden once it's dismissed" {
  tab = open_tab("/")
  tab.press("?")
  expect tab.is_visible("Finish the first call")
  tab.click("Close")
  tab.click("Hide this welcome")
  tab.reload()
  expect not tab.is_visible("Hide this welcome")
}

test "the keys leave calls alone while a dialog hides them" {
  tab = open_quiet_desk()
  start_incident(tab, "Mill Lane", procedure: "Gas leak")
  wait(1s)
  for (button, way_out) in [
    ("How it works", "Close"), ("Upgrade #4", "Cancel"), ("End #4", "Cancel"),
  ] {
    tab.click(button)
    tab.press_in(way_out, "d")
    tab.click(way_out)
    expect tab.texts(css(".due-count")) == ["1 due"]
  }

  tab.press("d")
  expect tab.count(css(".due-count")) == 0
}

test "a unit's key takes its answer back, but not by being held down" {
  tab = open_tab("/")
  wait(1s)
  tab.key_down("2")
  tab.key_repeat("2")
  tab.key_up("2")
  expect tab.is_visible("Waiting for L2, BC1")
  tab.press("2")
  expect tab.is_visible("Waiting for E4, L2, BC1")
}

test "the keys undo, redo and start an incident" {
  tab = open_tab("/")
  answer(tab, 1, ["E4"])
  tab.press("ctrl+z")
  expect tab.is_visible("Waiting for E4, L2, BC1")
  tab.press("ctrl+shift+z")
  expect tab.is_visible("Waiting for L2, BC1")
  tab.press("n")
  expect tab.is_visible("Start the clock")
}
