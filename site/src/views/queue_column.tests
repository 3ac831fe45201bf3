import test_tabs { css, open_tab }
import ../helpers { catch_up, coming, start_incident }

with test_tabs

test "with every call made, the page counts down to the next, and the late ones kept their marks" {
  tab = open_tab("/")
  catch_up(tab)
  expect tab.texts(css(".all-clear p"))
    == ["Nothing is due", "6:10", "until Roll call for 5th and Alder"]
  expect coming(tab) == [
    "Roll call 5th and Alder TAC 3 in 6:10",
    "Elapsed time 5th and Alder TAC 3 in 6:10",
    "State forestry Quarry Road Phone in 6:50",
    "Elapsed time Alder Street TAC 2 in 9:40",
    "Wind check Quarry Road TAC 2 in 12:50",
    "Roll call Quarry Road TAC 2 in 14:50",
  ]
  expect tab.is_visible("and 2 more after these")
}

test "a paused practice call never hides the countdown to a live one" {
  tab = open_tab("/")
  catch_up(tab)
  start_incident(tab, "Ridge Trail", procedure: "Brush fire")
  expect tab.texts(css(".all-clear p"))[1..] == ["8:00", "until Wind check for Ridge Trail"]
  expect coming(tab)[3..5]
    == ["Roll call Ridge Trail TAC 1 in 30:00", "Roll call 5th and Alder Practice TAC 3 in 6:10"]
}
