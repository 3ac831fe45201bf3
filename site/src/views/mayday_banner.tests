import test_tabs { css, open_tab, wait }
import ../helpers {
  banners, close_mayday_roll, declare, open_oak, show_board, start_incident, steps_of,
}

with test_tabs

test "every screen and every tab shows each mayday, on its own mode's clock, with live ones first" {
  (tab, other) = (open_tab("/"), open_tab("/"))
  expect banners(tab) == []
  declare(tab, 2, "Unknown")
  start_incident(tab, "Oak", minutes_ago: "3")
  for unit in ["L1", "E1"] { declare(tab, 4, unit) }
  wait(5s)
  shown: List<Text> = [
    "Mayday L1, E1 #4 Oak Live 0:05",
    "Mayday unit unknown #2 Quarry Road Practice 0:00",
  ]
  for screen in ["Procedures", "Log"] {
    tab.click(screen)
    expect banners(tab) == shown
  }

  tab.reload()
  expect banners(tab) == shown and banners(other) == shown
  tab.click("Clear practice")
  expect banners(tab) == shown[..1]
}

test "the banner stays in sight on a phone and on a desk, wherever she has scrolled" {
  tab = open_tab("/")
  (width, height) = each((360, 640), (1280, 500))
  tab.resize(width, height)
  start_incident(tab, "W".repeat(60), units: "W".repeat(40))
  declare(tab, 4, "W".repeat(40))
  tab.focus("End #3")
  expect tab.bounding_box(css("#next")).y < 0.0
  box = tab.bounding_box(css(".mayday"))
  expect box.y >= 0.0 and box.y + box.height < F64(height) / 2.0
  expect not tab.overflows_horizontally(css("html"))
    and not tab.overflows_horizontally(css(".maydays"))
}

test "clearing takes a yes, which doesn't count if another tab has declared again meanwhile" {
  (tab, other) = (open_oak(), open_tab("/"))
  declare(tab, 4, "E1")
  close_mayday_roll(tab, 4, ["E1", "L1"])
  tab.click("Clear mayday #4")
  tab.click("Cancel")
  expect banners(tab) == ["Mayday E1 #4 Oak Live 0:00"]

  tab.click("Clear mayday #4")
  declare(other, 4, "L1")
  tab.click("Clear the mayday")
  expect tab.is_visible("A mayday can't be cleared until the Mayday roll call is closed.")
  expect banners(tab) == ["Mayday E1, L1 #4 Oak Live 0:00"]
}

test "a step with a mayday call's title is listed, previewed and asked for apart from that call" {
  tab = open_tab("/")
  tab.click("Procedures")
  tab.click("Edit Water supply")
  tab.type("Title", "Mayday time")
  tab.click("Save step")
  show_board(tab)
  for name in ["Oak", "Elm"] { start_incident(tab, name) }
  declare(tab, 4, "E1")
  expect steps_of(tab, 4).filter(row => row.starts_with("Mayday time"))
    == ["Mayday time at 4 min in 4:00", "Mayday time every 5 min in 5:00"]

  tab.click(css("#incident-4 .steps li:nth-child(3) button"))
  expect steps_of(tab, 4).filter(row => row.starts_with("Mayday time"))
    == ["Mayday time at 4 min due now", "Mayday time every 5 min in 5:00"]

  tab.click("Upgrade #4")
  expect tab.count(css(".added li")) == 4 and tab.count(css(".kept li")) == 9
  tab.click("Cancel")
  tab.click("Join #5")
  expect tab.count(css("dialog td", text: "Mayday time")) == 2
}
