import test_tabs { css, open_tab }

with test_tabs

test "the help explains a mayday from its declaration to its clearing" {
  tab = open_tab("/")
  tab.click("How it works")
  expect tab.texts(css("dialog li b"))
    == ["Declaring.", "Its calls.", "Declaring again", "Holding.", "While it lasts,", "Clearing."]
}

test "the help explains No answer, and whom Move crew leaves out" {
  tab = open_tab("/")
  tab.click("How it works")
  expect tab.has_text(css("#no-answer-help"), "is due again in 3 minutes")
  expect tab.has_text(css("dialog"), "Move crew leaves out a unit in trouble")
}
