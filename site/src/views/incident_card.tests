import test_tabs { css, open_tab, wait }
import ../helpers { catch_up, next_calls, open_quiet_desk, start_incident, steps_of }

with test_tabs

test "each incident shows its own clock, channel and steps" {
  tab = open_tab("/")
  expect tab.texts(css(".incident h3")) == ["#1 Alder Street", "#2 Quarry Road", "#3 5th and Alder"]
  expect tab.texts(css(".elapsed")) == ["20:20", "15:10", "13:50"]
  expect tab.texts(css(".facts .line-name")) == ["TAC 2", "TAC 2", "TAC 3"]
  expect tab.texts(css("#incident-3 .steps-toggle")) == ["6 steps, 3 finished"]
  expect steps_of(tab, 2) == [
    "Elapsed time every 15 min 0:10 late",
    "State forestry at 22 min in 6:50",
    "Wind check at 8 min, then every 20 min in 12:50",
    "Roll call every 30 min in 14:50",
  ]
}

test "the timeline draws each pin at its time" {
  tab = open_tab("/")
  line = tab.bounding_box(css("#incident-2 .timeline"))
  expected = [
    ("Elapsed time, 0:10 late", 0),
    ("State forestry, in 6:50", 410),
    ("Wind check, in 12:50", 770),
    ("Roll call, in 14:50", 890),
    ("Elapsed time, in 14:50", 890),
    ("Elapsed time, in 29:50", 1790),
  ]

  expect tab.count(css("#incident-2 .pin")) == expected.size
  for (label, wait) in expected {
    pin = tab.bounding_box(css("#incident-2 .pin[aria-label='{label}']"))
    expect (pin.x + pin.width / 2.0 - line.x - line.width * F64(wait) / 1800.0).abs() < 1.0
  }
}

test "a call that's asked for early is due at once, and its mark stays" {
  tab = open_tab("/")
  catch_up(tab)
  _ = steps_of(tab, 2)
  tab.click("Call now: Wind check, #2")
  expect next_calls(tab) == ["Wind check #2 Quarry Road due now"]
  tab.click("Done: Wind check, #2")
  expect steps_of(tab, 2).has("Wind check at 8 min, then every 20 min in 12:50")
}

test "a step that's finished can be asked for again" {
  tab = open_tab("/")
  catch_up(tab)
  _ = steps_of(tab, 1)
  tab.click("Call now: Water supply, #1")
  expect next_calls(tab) == ["Water supply #1 Alder Street due now"]
}

test "an early safety check is prompted again at its own time, but an early utility call isn't" {
  set_time_limit(180s)
  tab = open_quiet_desk()
  start_incident(tab, "Oak", minutes_ago: "1")
  _ = steps_of(tab, 4)
  for title in ["Water supply", "Gas company"] {
    tab.click("Call now: {title}, #4")
    tab.click("Done: {title}, #4")
  }

  expect steps_of(tab, 4).has("Water supply at 4 min in 3:00")
  expect steps_of(tab, 4).has("Gas company at 5 min done")
  wait(3m)
  expect next_calls(tab) == ["Water supply #4 Oak due now"]
  tab.click("Done: Water supply, #4")
  expect steps_of(tab, 4).has("Water supply at 4 min done")
}
