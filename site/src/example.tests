// The example in README.md, step by step.
import test_tabs { BrowserTab, css, open_tab, wait }
import ./helpers { answer, crew_of, moves, next_scripts, start_incident, tallies }

with test_tabs

// The next action's channel, and then the title of each of its calls.
fn next_action(tab: BrowserTab) -> List<Text> { tab.texts(css("#next h3, #next .what b")) }

fn due_count(tab: BrowserTab) -> List<Text> { tab.texts(css(".due-count")) }

test "the README's example runs as shown, at once or at a reader's pace" {
  set_time_limit(180s)
  (pause, oak_clock) = each((0s, "20:00"), (45s, "23:00"))
  tab = open_tab("/")
  tab.click("Clear practice")
  expect tab.is_visible("No open incidents")

  start_incident(tab, "Oak", channel: "TAC 1", units: "E1, L1", minutes_ago: "20")
  expect tab.texts(css(".incident h3")) == ["#4 Oak"] and due_count(tab) == ["6 due"]
  expect next_action(tab) == ["TAC 1", "Water supply", "Roll call", "Elapsed time"]
  wait(pause)

  start_incident(tab, "Elm", channel: "TAC 2", units: "E7", minutes_ago: "12")
  expect tab.texts(css(".incident h3")) == ["#4 Oak", "#5 Elm"] and due_count(tab) == ["11 due"]
  expect next_action(tab) == ["TAC 1", "Water supply", "Roll call"]
  wait(pause)

  expect next_scripts(tab)[0] == "Oak Command, do you have water?"
  tab.click("Done: Water supply, #4")
  expect next_action(tab) == ["TAC 1", "Roll call"] and tallies(tab) == ["Waiting for E1, L1"]
  expect tab.is_disabled("Close: Roll call, #4")
  wait(pause)

  answer(tab, 4, ["E1", "L1"])
  expect tallies(tab) == ["Every unit has answered."]
  tab.click("Close: Roll call, #4")
  expect next_action(tab) == ["TAC 2", "Water supply", "Elapsed time"]
  expect due_count(tab) == ["9 due"]
  wait(pause)

  tab.click("Join #5")
  expect tab.texts(css("dialog tbody tr")).has("Units E1, L1 E7 E1, L1, E7")
  tab.click("Join incidents")
  expect tab.texts(css(".incident h3")) == ["#4 Oak"] and crew_of(tab, 4) == ["E1", "L1", "E7"]
  expect tab.texts(css(".elapsed")) == [oak_clock]
  expect next_action(tab) == ["TAC 2", "Move crew of #5"]
  expect moves(tab) == ["E7: you are now part of Oak. Switch to TAC 1."]
  tab.click("Done: Move crew of #5, #4")
  expect next_action(tab) == ["TAC 1", "Water supply", "Elapsed time"]
  wait(pause)

  tab.click("Upgrade #4")
  expect tab.value("New procedure") == "Second alarm" and tab.is_visible("Adds 4 steps")
  expect tab.count(css(".added li")) == 4
  for position, title in ["Rescue team", "Air check", "Station cover", "Fire marshal"] {
    expect tab.texts(css(".added li"))[position].starts_with(title)
  }

  tab.click("Upgrade incident")
  expect tab.is_visible("Structure fire + Second alarm")
  expect next_action(tab) == ["TAC 1", "Water supply", "Rescue team", "Elapsed time"]
}
