import test_tabs { css, open_tab }
import ../helpers { answer, next_calls, open_quiet_desk, start_incident, steps_of }

with test_tabs

test "an upgrade adds the steps that its preview lists, and disturbs nothing else" {
  tab = open_tab("/")
  answer(tab, 1, ["L2"])
  before = steps_of(tab, 1)
  tab.click("Upgrade #1")
  expect tab.value("New procedure") == "Second alarm"
  added: List<Text> = [
    "Rescue team at once due now",
    "Air check at 25 min, then every 15 min in 4:40",
    "Station cover at 28 min in 7:40",
    "Fire marshal at 35 min in 14:40",
  ]

  expect tab.texts(css(".added li")) == added
  expect tab.texts(css(".kept li")).sorted() == before.sorted()
  tab.click("Upgrade incident")
  expect steps_of(tab, 1).sorted() == (before + added).sorted()
  expect next_calls(tab)[1] == "Rescue team #1 Alder Street due now"
  expect tab.is_visible("Waiting for E4, BC1") and tab.is_visible("Structure fire + Second alarm")
}

test "upgrading to the procedure that it already follows adds nothing" {
  tab = open_tab("/")
  before = steps_of(tab, 2)
  tab.click("Upgrade #2")
  tab.type("New procedure", "Brush fire")
  expect tab.is_visible("It already has every step of this procedure.")
  tab.click("Upgrade incident")
  expect steps_of(tab, 2) == before
}

test "the preview warns when a kept step repeats less often than the new procedure asks" {
  tab = open_tab("/")
  tab.click("Upgrade #2")
  tab.type("New procedure", "Second alarm")
  expect tab.texts(css("dialog .alert")) == [
    "Second alarm has Elapsed time every 10 min, but this incident keeps its own timing.",
    "Second alarm has Roll call every 20 min, but this incident keeps its own timing.",
  ]
  tab.click("Cancel")
  tab.click("Upgrade #1")
  tab.type("New procedure", "Brush fire")
  expect tab.count(css("dialog .alert")) == 0
}

test "a live incident's upgrade is previewed and timed by the wall clock" {
  tab = open_tab("/")
  start_incident(tab, "Oak Street", minutes_ago: "26")
  tab.click("Upgrade #4")
  added: List<Text> = [
    "Rescue team at once due now",
    "Air check at 25 min, then every 15 min due now",
    "Station cover at 28 min in 2:00",
    "Fire marshal at 35 min in 9:00",
  ]

  expect tab.texts(css(".added li")) == added
  tab.click("Upgrade incident")
  expect steps_of(tab, 4).filter(row => added.has(row)) == added
}

test "the preview warns of a sooner first time unless the step is done, and the upgrade keeps it" {
  is_done = each(false, true)
  tab = open_quiet_desk()
  start_incident(tab, "Oak", minutes_ago: "1")
  if is_done {
    _ = steps_of(tab, 4)
    tab.click("Call now: Gas company, #4")
    tab.click("Done: Gas company, #4")
  }

  tab.click("Upgrade #4")
  tab.type("New procedure", "Gas leak")
  warnings = tab.texts(css("dialog .alert"))
  tab.click("Upgrade incident")
  if is_done {
    expect warnings.is_empty()
  } else {
    expect warnings == ["Gas leak has Gas company at once, but this incident keeps its own timing."]
    expect steps_of(tab, 4).has("Gas company at 5 min in 4:00")
  }
}
