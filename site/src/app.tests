// The page as a first visit finds it.
import test_tabs { css, open_tab }
import ./helpers { catch_up, later_calls, next_calls, next_scripts }

with test_tabs

test "the first visit groups one channel's calls, ahead of a courtesy call that's later" {
  tab = open_tab("/")
  expect tab.texts(css(".action h3")) == ["TAC 2", "Phone"]
  expect next_calls(tab) == [
    "Roll call #1 Alder Street 0:20 late",
    "Elapsed time #1 Alder Street 0:20 late",
    "Elapsed time #2 Quarry Road 0:10 late",
  ]
  expect later_calls(tab) == ["Duty chief #3 5th and Alder 1:50 late"]
  expect next_scripts(tab)[1..] == [
    "Alder Street Command, you are 20 minutes in.",
    "Quarry Road Command, you are 15 minutes in.",
  ]
}

test "the tab's title names the next action" {
  tab = open_tab("/")
  expect tab.title() == "(4) Roll call, Alder Street, TAC 2 (practice)"
  catch_up(tab)
  expect tab.title() == "Ten Mark"
}

test "clicking and typing at random breaks nothing" {
  set_time_limit(180s)
  open_tab("/").run_random_steps(80)
}
