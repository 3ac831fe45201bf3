import ./fixtures { gas, minutes, notice, roll_call, started, water }

test "the outlook has each coming mark, and stacks those that coincide" {
  var fire = started([notice(), roll_call(), gas()])
  fire.complete(gas().key(), minutes(5))
  expect pins(fire, minutes(12)).map(pin => (pin.step.title, pin.wait / 60, pin.row)) == [
    ("Time notice", -2, 0),
    ("Roll call", 8, 0),
    ("Time notice", 8, 1),
    ("Time notice", 18, 0),
    ("Roll call", 28, 0),
    ("Time notice", 28, 1),
  ]
}

test "a call that's hours late has one pin for all the marks that it missed" {
  expect pins(started([notice()]), minutes(605)).map(pin => pin.wait / 60) == [-595, 5, 15, 25]
}

test "a safety check that's asked for early keeps the pin at its own time" {
  var fire = started([water(), gas()])
  for call in [water(), gas()] { fire.call_now(call.key(), minutes(1)) }
  expect pins(fire, minutes(1)).map(pin => (pin.step.title, pin.wait / 60))
    == [("Water supply", 0), ("Gas company", 0), ("Water supply", 3)]
}
