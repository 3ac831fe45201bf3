import test_tabs { BrowserTab, becomes_true, css, open_tab, wait }
import ../helpers { answer, next_calls, open_quiet_desk, start_incident }

with test_tabs

test "a click doesn't finish a safety check that has only just come up under the pointer" {
  set_time_limit(120s)
  tab = open_quiet_desk()
  start_incident(tab, "Mill Lane", procedure: "Gas leak", minutes_ago: "4")
  wait(59s)
  tab.hover("Done: Gas company, #4")
  expect becomes_true(2s, () => next_calls(tab)[0].starts_with("Meter readings"))
  tab.pointer_down()
  tab.pointer_up()
  expect tab.texts(css(".due-count")) == ["2 due"]
}

// Each call in the queue, from the top down, as in ("Roll call", "#4").
fn calls(tab: BrowserTab) -> List<(Text, Text)> {
  places = tab.texts(css(".call .place"))
  titles = tab.texts(css(".call .what b"))
  List.filled_by(titles.size, i => (copy titles[i], Text(places[i].cut(' ').0)))
}

fn press(tab: BrowserTab, call: (Text, Text)) {
  (title, number) = call
  tab.click(if title == "Roll call" { "E1 answered, {number}" } else { "Done: {title}, {number}" })
}

fn progress(tab: BrowserTab) -> List<Text> { tab.texts(css(".due-count, .tally")) }

test "as a call comes due, each press counts unless another call was just in that place" {
  set_time_limit(120s)
  tab = open_quiet_desk()
  start_incident(tab, "Oak Street", minutes_ago: "20")

  // A minute later, these bring a safety check, a roll call, a utility call and a courtesy call.
  (procedure, minutes_ago) = each(
    ("Brush fire", "7"),
    ("Structure fire", "19"),
    ("Structure fire", "7"),
    ("Structure fire", "11"),
  )
  start_incident(
    tab,
    "Elm Street",
    procedure: procedure,
    channel: "TAC 2",
    minutes_ago: minutes_ago,
  )
  wait(59s)
  before = calls(tab)
  expect becomes_true(2s, () => calls(tab).size > before.size)
  after = calls(tab)
  first_moved = before.find_where(call => before.find(call) != after.find(call)) else after.size

  untouched = progress(tab)
  for call in after[first_moved..] {
    press(tab, call)
    expect progress(tab) == untouched
  }

  press(tab, after[first_moved - 1])
  expect progress(tab) != untouched
}

test "No answer doesn't count on a call that has only just been pushed down" {
  tab = open_quiet_desk()
  start_incident(tab, "Mill Lane", procedure: "Gas leak", minutes_ago: "4")
  expect becomes_true(61s, () => next_calls(tab)[0].starts_with("Meter readings"))
  tab.click("No answer: Gas company, #4")
  expect tab.is_visible("The calls had just moved, so that press wasn't counted.")
  expect tab.texts(css(".due-count")) == ["2 due"]
}

test "a call that has moved can be pressed half a second later" {
  tab = open_quiet_desk()
  start_incident(tab, "Mill Lane", procedure: "Gas leak", minutes_ago: "4")
  expect becomes_true(61s, () => next_calls(tab)[0].starts_with("Meter readings"))
  wait(500ms)
  tab.click("Done: Meter readings, #4")
  expect tab.texts(css(".due-count")) == ["1 due"]
}

test "a roll call can't be closed until the last unit answers, and a slip can be taken back" {
  tab = open_tab("/")
  answer(tab, 1, ["E4", "BC1"])
  expect tab.is_visible("Waiting for L2") and tab.is_disabled("Close: Roll call, #1")
  answer(tab, 1, ["L2"])
  expect tab.is_visible("Every unit has answered.") and not tab.is_disabled("Close: Roll call, #1")
  answer(tab, 1, ["E1"])
  expect tab.is_visible("Waiting for E1") and tab.is_disabled("Close: Roll call, #1")
}

test "a double click makes one call, and not the one that moves up too" {
  tab = open_tab("/")
  tab.double_click("Done: Elapsed time, #1")
  tab.double_click("E4 answered, #1")
  expect next_calls(tab).size == 2 and tab.is_visible("Waiting for L2, BC1")
}

test "each action says whether it's live or practice" {
  tab = open_tab("/")
  start_incident(tab, "Mill Lane", procedure: "Gas leak")
  expect tab.texts(css(".action header"))
    == ["Phone Live", "TAC 2 3 calls on this channel Practice", "Phone Practice"]
}
