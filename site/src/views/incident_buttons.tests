import test_tabs { BrowserTab, css, open_tab, wait }
import ../helpers {
  answer, banners, declare, held_calls, later_calls, logged, next_calls, open_oak, open_quiet_desk,
  start_incident, steps_of,
}

with test_tabs

test "correcting an incident's channel regroups its calls" {
  tab = open_tab("/")
  tab.click("Edit #2")
  tab.type("Name", "")
  tab.click("Save")
  expect tab.is_visible("Give the incident a name.")
  tab.type("Name", "Quarry Ridge")
  tab.type("Radio channel", "tac 5")
  tab.click("Save")
  expect tab.texts(css(".action h3")) == ["TAC 2", "TAC 5", "Phone"]
  expect later_calls(tab)[0] == "Elapsed time #2 Quarry Ridge 0:10 late"
}

test "correcting an incident's channel adds no call" {
  tab = open_oak()
  tab.click("Edit #4")
  tab.type("Radio channel", "tac3")
  tab.click("Save")
  expect tab.texts(css(".facts")) == ["Live TAC 3 Structure fire"]
  expect tab.is_visible("Nothing is due") and logged(tab)[0] == "Changed to Oak, on TAC 3"
}

test "an incident ends only once its roll call is answered" {
  tab = open_tab("/")
  tab.click("End #1")
  expect tab.is_visible("#1 can't end until every unit has answered its roll call.")
  answer(tab, 1, ["E4", "L2", "BC1"])
  tab.click("End #1")
  expect tab.is_visible("It still has 2 calls due. Its prompts will stop.")
  tab.click("End incident")
  expect next_calls(tab) == ["Elapsed time #2 Quarry Road 0:10 late"]
}

test "a roll call that comes due while the question is open still stops the end" {
  tab = open_quiet_desk()
  start_incident(tab, "Oak Street", minutes_ago: "19")
  tab.click("End #4")
  wait(61s)
  tab.click("End incident")
  expect tab.is_visible("A roll call is still waiting for answers.")
  expect tab.count(css(".incident")) == 1
}

test "a live incident's open roll call stops its end before any question is asked" {
  tab = open_quiet_desk()
  start_incident(tab, "Oak Street", minutes_ago: "20")
  tab.click("End #4")
  expect tab.is_visible("#4 can't end until every unit has answered its roll call.")
}

test "an incident whose channel is corrected to another's joins its calls, however that's typed" {
  tab = open_quiet_desk()
  start_incident(tab, "Oak Street", procedure: "Second alarm", channel: "OPS 5")
  start_incident(tab, "Elm Street", procedure: "Second alarm")
  tab.click("Edit #5")
  tab.type("Radio channel", "ops-5")
  tab.click("Save")
  expect tab.texts(css(".action header")) == ["OPS 5 2 calls on this channel Live"]
}

test "a key that names no unit in the Mayday menu neither ticks nor finishes a call" {
  tab = open_tab("/")
  answer(tab, 1, ["E4", "L2", "BC1"])
  wait(1s)
  tab.click("Mayday #2")
  tab.press(each("1", "d"))
  expect tab.is_visible("Every unit has answered.")
}

test "typing a unit's name in the Mayday menu picks it, and sets off none of the page's keys" {
  tab = open_quiet_desk()
  start_incident(tab, "Oak", procedure: "Second alarm", units: "E1, L1, L2, DC1")
  wait(1s)
  unit = each("L2", "DC1")
  tab.click("Mayday #4")
  for key in unit.lower_ascii().chars { tab.press("{key}") }
  tab.press("enter")
  expect banners(tab) == ["Mayday {unit} #4 Oak Live 0:00"]
  expect next_calls(tab)[2] == "Rescue team #4 Oak 0:01 late"
}

// Presses End, reads its warning and says no.
fn end_warning(tab: BrowserTab, number: Int) -> Text {
  tab.click("End #{number}")
  warning = tab.texts(css("dialog p")).join(" ")
  tab.click("Cancel")
  warning
}

test "End warns of the calls that are waiting after No answer, and still takes a yes" {
  set_time_limit(180s)
  tab = open_oak()
  wait(5m)
  tab.click("No answer: Gas company, #4")
  expect end_warning(tab, 4)
    == "It still has 1 call due. 1 call is waiting after No answer. Its prompts will stop."
  tab.click("Done: Water supply, #4")
  expect end_warning(tab, 4) == "1 call is waiting after No answer. Its prompts will stop."
  wait(3m)
  expect end_warning(tab, 4) == "It still has 2 calls due. Its prompts will stop."
  for call in ["Gas company", "Power company"] { tab.click("No answer: {call}, #4") }
  expect end_warning(tab, 4) == "2 calls are waiting after No answer. Its prompts will stop."
  tab.click("End #4")
  tab.click("End incident")
  expect tab.count(css(".incident")) == 0
}

// What has become of a call that came due.
type Fate = untouched | done | tried | tried_and_back | tried_and_done

fn meet(tab: BrowserTab, call: Str, fate: Fate) {
  buttons: List<Text> = match fate {
    :untouched => []
    :done => ["Done"]
    :tried => ["No answer"]
    :tried_and_back => ["No answer", "Call now"]
    :tried_and_done => ["No answer", "Call now", "Done"]
  }

  for button in buttons { tab.click("{button}: {call}, #4") }
}

test "End counts each of its own calls that came due and wasn't made, once" {
  set_time_limit(180s)
  fates = [each(Fate.all), each(Fate.all)]
  tab = open_tab("/")
  tab.click("No answer: Duty chief, #3")
  start_incident(tab, "Oak", minutes_ago: "10")
  _ = steps_of(tab, 4)
  for call in ["Water supply", "Power company"] { meet(tab, call, :done) }
  for i, call in ["Gas company", "Elapsed time"] { meet(tab, call, fates[i]) }

  due = ["", "It still has 1 call due. ", "It still has 2 calls due. "]
  waiting = ["", "1 call is waiting after No answer. ", "2 calls are waiting after No answer. "]
  expect end_warning(tab, 4)
    == due[fates.count(it => it is :untouched | :tried_and_back)]
      + waiting[fates.count(it => it == :tried)]
      + "Its prompts will stop."
}

test "End counts a held call, though the Board doesn't" {
  tab = open_oak()
  start_incident(tab, "Elm", units: "E7", minutes_ago: "10")
  declare(tab, 4, "E1")
  expect tab.texts(css(".due-count")) == ["5 due"]
  expect held_calls(tab) == ["Elapsed time #5 Elm TAC 1 due now"]
  expect end_warning(tab, 5) == "It still has 4 calls due. Its prompts will stop."
}
