const every_ten = Timing { first: 5, repeat: 10 }

test "a repeating step's marks are counted from its first" {
  expect every_ten.repeat_after(-30) == 300
  expect every_ten.repeat_after(299) == 300
  expect every_ten.repeat_after(300) == 900
  expect every_ten.repeat_after(899) == 900
  expect every_ten.repeat_after(2000) == 2100
}

test "a step that happens once has no repeat" { expect Timing { first: 5 }.repeat_after(0) is none }

test "the stricter timing starts sooner and repeats more often" {
  expect every_ten.stricter(Timing { first: 2, repeat: 20 }) == Timing { first: 2, repeat: 10 }
  expect Timing { first: 8 }.stricter(every_ten) == every_ten
}

test "steps are told apart by kind and title, and not by case or timing" {
  step = Step { title: "Roll call", kind: :roll_call, route: :phone, timing: every_ten }
  expect step.key() == Step { ..step, title: " ROLL CALL", timing: Timing { first: 1 } }.key()
  expect step.key() != Step { ..step, kind: :courtesy }.key()
}
