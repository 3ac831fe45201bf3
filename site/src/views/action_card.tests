import test_tabs { becomes_true, css, wait }
import ../helpers { next_calls, open_quiet_desk, start_incident }

with test_tabs

test "a click doesn't finish a safety check that has only just come up under the pointer" {
  set_time_limit(120s)
  tab = open_quiet_desk()
  start_incident(tab, "Mill Lane", procedure: "Gas leak", minutes_ago: "4")
  wait(59s)
  tab.hover("Done: Gas company, #4")
  expect becomes_true(2s, () => next_calls(tab)[0].starts_with("Meter readings"))
  tab.pointer_down()
  tab.pointer_up()
  expect tab.texts(css(".due-count")) == ["2 due"]
}
