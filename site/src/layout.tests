// The page in a small window.
import test_tabs { css, open_tab }
import ./helpers { start_incident }

with test_tabs

test "every screen fits a phone" {
  tab = open_tab("/")
  tab.resize(360, 740)
  start_incident(
    tab,
    "W".repeat(60),
    channel: "W".repeat(24),
    units: "W".repeat(40),
    minutes_ago: "25",
  )
  expect not tab.overflows_horizontally(css("html"))
  for screen in ["Procedures", "Log"] {
    tab.click(screen)
    expect not tab.overflows_horizontally(css("html"))
  }
}

test "the help opens at its top in a short window" {
  tab = open_tab("/")
  tab.resize(1280, 600)
  tab.click("How it works")
  expect tab.bounding_box(css("dialog h2")).y > 0.0
}
