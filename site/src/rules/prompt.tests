import ./fixtures { gas, minutes, notice, prompts, roll_call, started, step }

test "each unfinished duty has a prompt, on its own line" {
  var fire = started([notice(), gas(), step("Cover", :utility, 3, route: :other_channel("MAIN"))])
  expect prompts(fire, minutes(4)).map(it => (it.line, it.wait))
    == [(Line.radio("TAC 2"), 360), (Line.phone, 60), (Line.radio("MAIN"), -60)]

  fire.complete(gas().key(), minutes(5))
  expect prompts(fire, minutes(5)).map(it => it.step.title) == ["Time notice", "Cover"]
}

test "a roll call's prompt says who is still to answer" {
  var fire = started([roll_call()])
  fire.set_answer(roll_call().key(), "E1", true, minutes(20))
  expect prompts(fire, minutes(20))[0].unticked() == ["L1"]
}

test "a script gives the minutes that have really passed, however late it's read" {
  fire = started([Step { ..notice(), script: "[incident] Command, [elapsed] in." }], start: 30)
  expect prompts(fire, minutes(14))[0].words() == "Oak Street Command, 13 minutes in."
  expect prompts(fire, minutes(2))[0].words() == "Oak Street Command, 1 minute in."
}

test "a name with brackets in it is read as it's written" {
  var fire = started([Step { ..notice(), script: "[incident], [elapsed] in." }])
  fire.amend("Pier [elapsed]", "TAC 2")
  expect prompts(fire, minutes(10))[0].words() == "Pier [elapsed], 10 minutes in."
}
