import ./fixtures {
  deadline, gas, minutes, notice, procedure, report, roll_call, started, step, water,
}

fn answer(edit fire: Incident, unit: Str, at: Int) {
  fire.set_answer(roll_call().key(), unit, true, minutes(at))
}

test "a late notice leaves the next one on its mark" {
  var fire = started([notice()])
  fire.complete(notice().key(), minutes(17))
  expect deadline(fire, notice()) == minutes(20)
}

test "a very late notice stands for the marks that it missed" {
  var fire = started([notice()])
  fire.complete(notice().key(), minutes(34))
  expect deadline(fire, notice()) == minutes(40)
}

test "a call can't be completed early, or twice" {
  var fire = started([notice(), gas()])
  expect fire.complete(notice().key(), minutes(10) - 1) fails :not_due
  for call in [notice(), gas()] {
    fire.complete(call.key(), minutes(10))
    expect fire.complete(call.key(), minutes(10)) fails :not_due
  }

  expect deadline(fire, gas()) is none
}

test "an extra call leaves the marks where they were" {
  var fire = started([notice()])
  fire.call_now(notice().key(), minutes(4))
  fire.complete(notice().key(), minutes(5))
  expect deadline(fire, notice()) == minutes(10)
}

test "a utility call that happens once is finished by an early call" {
  var fire = started([gas()])
  fire.call_now(gas().key(), minutes(1))
  fire.complete(gas().key(), minutes(1))
  expect deadline(fire, gas()) is none
}

test "a call that nobody answers is due again 3 minutes after each try" {
  var fire = started([gas()])
  expect fire.try_later(gas().key(), minutes(4)) fails :not_due
  for at in [6, 9, 20] {
    fire.try_later(gas().key(), minutes(at))
    expect deadline(fire, gas()) == minutes(at + 3)
  }

  fire.complete(gas().key(), minutes(23))
  expect fire.try_later(gas().key(), minutes(30)) fails :not_due
}

test "a notice that nobody answers never pushes back the next one" {
  (tried, back, next) = each((11, 14, 20), (17, 20, 30), (19, 20, 30), (20, 23, 30), (9, 10, 20))
  var fire = started([notice()], start: 45)
  fire.call_now(notice().key(), 45 + minutes(tried))
  fire.try_later(notice().key(), 45 + minutes(tried))
  expect deadline(fire, notice()) == 45 + minutes(back)
  fire.complete(notice().key(), 45 + minutes(back))
  expect deadline(fire, notice()) == 45 + minutes(next)
}

test "a once-only call that's tried early is due 3 minutes later, whatever its own time" {
  at = each(0, 4)
  var fire = started([gas()])
  fire.call_now(gas().key(), minutes(at))
  fire.try_later(gas().key(), minutes(at))
  expect deadline(fire, gas()) == minutes(at + 3)
}

test "a join keeps the higher count and the sooner deadline, whichever report is kept" {
  var often = started([gas(), notice()]), seldom = started([gas()])
  seldom.try_later(gas().key(), minutes(9))
  for at in [5, 8, 11] { often.try_later(gas().key(), minutes(at)) }
  often.try_later(notice().key(), minutes(11))
  (kept, other) = each((often, seldom), (seldom, often))
  var joined = copy kept
  joined.absorb(other, minutes(11))
  expect [gas(), notice()].map(it => (deadline(joined, it), joined.duties[it.key()].tries))
    == [(minutes(12), 3), (minutes(14), 1)]
}

test "a roll call waits for a unit that's assigned while it's open" {
  var fire = started([roll_call()])
  answer(edit fire, "E1", 20)
  answer(edit fire, "L1", 20)
  fire.assign("M3")
  expect fire.complete(roll_call().key(), minutes(21)) fails :unanswered
  answer(edit fire, "M3", 22)
  fire.complete(roll_call().key(), minutes(22))
  expect deadline(fire, roll_call()) == minutes(40)

  // The next roll call starts from nothing.
  expect fire.missing_from_open_roll(roll_call().key(), minutes(40)) == ["E1", "L1", "M3"]
}

test "a released unit isn't waited for, and has to answer again if it comes back" {
  var fire = started([roll_call()])
  answer(edit fire, "E1", 20)
  fire.release("E1")
  fire.assign("E1")
  fire.release("L1")
  expect fire.missing_from_open_roll(roll_call().key(), minutes(20)) == ["E1"]
}

test "an answer counts only from the crew, and only while the roll call is open" {
  var fire = started([roll_call()])
  expect answer(edit fire, "E1", 19) fails :not_due
  expect answer(edit fire, "E9", 20) fails :not_assigned
}

test "a roll call that drags past the next mark doesn't stand for that one too" {
  var fire = started([roll_call()])
  answer(edit fire, "E1", 21)
  answer(edit fire, "L1", 43)
  fire.complete(roll_call().key(), minutes(43))
  expect deadline(fire, roll_call()) == minutes(40)
}

test "an upgrade adds only the steps that are lacking" {
  var fire = started([notice(), gas()])
  fire.complete(gas().key(), minutes(6))
  sooner_notice = step("TIME NOTICE", :notice, 2, repeat: 2)
  marshal = step("Fire marshal", :courtesy, 3)
  fire.upgrade(procedure([sooner_notice, gas(), roll_call(), marshal]), minutes(7))

  expect fire.duties.size == 4
  expect deadline(fire, notice()) == minutes(10)
  expect deadline(fire, gas()) is none
  expect deadline(fire, roll_call()) == minutes(20)
  expect deadline(fire, marshal) == minutes(7)
}

test "a step that starts sooner and repeats too is warned of once, even when it's done" {
  var fire = started([gas()])
  often = step("Gas company", :utility, 0, repeat: 5)
  expect fire.stricter_steps(procedure([often])) == [often]
  fire.complete(gas().key(), minutes(5))
  expect fire.stricter_steps(procedure([often])) == [often]
}

test "an incident that's entered late is timed from when it began" {
  var fire = Incident(report(), procedure([notice(), roll_call()]), minutes(13))
  expect deadline(fire, roll_call()) == minutes(20)
  fire.complete(notice().key(), minutes(13))
  expect deadline(fire, notice()) == minutes(20)
}

test "a join keeps the earlier start and the sooner of each deadline, whichever report is kept" {
  var early = started([notice(), roll_call()], crew: ["E1", "L1"])
  early.complete(notice().key(), minutes(10))
  late = started([notice(), roll_call(), gas()], start: minutes(4), crew: ["L1", "M3"])

  for (kept, other) in [(early, late), (late, early)] {
    var joined = copy kept
    joined.absorb(other, minutes(12))
    expect joined.start == 0
    expect joined.crew.keys().sorted() == ["E1", "L1", "M3"]
    expect deadline(joined, notice()) == minutes(14)
    expect deadline(joined, roll_call()) == minutes(20)
    expect deadline(joined, gas()) == minutes(9)

    // From then on, the notices follow the earlier clock.
    joined.complete(notice().key(), minutes(14))
    expect deadline(joined, notice()) == minutes(20)
  }
}

test "a call that only one report has made is still owed after a join" {
  var fire = started([gas()])
  fire.complete(gas().key(), minutes(5))
  fire.absorb(started([gas()], start: minutes(3)), minutes(6))
  expect deadline(fire, gas()) == minutes(8)
}

test "a joined step repeats at the shorter interval" {
  var fire = started([roll_call()], crew: [])
  fire.absorb(started([step("Roll call", :roll_call, 20, repeat: 5)], crew: []), 0)
  fire.complete(roll_call().key(), minutes(20))
  expect deadline(fire, roll_call()) == minutes(25)
}

test "a joined step keeps the wording and the line of the report that's kept" {
  own = Step { ..gas(), script: "Shut it off." }
  theirs = Step { ..step("GAS COMPANY", :utility, 2, route: :other_channel("MAIN")), script: "Go." }
  var fire = started([own])
  fire.absorb(started([theirs]), 0)
  expect fire.duties[own.key()].step == Step { ..own, timing: theirs.timing }
}

test "a roll call that's open at a join keeps its answers, and waits for the other crew" {
  var fire = started([roll_call()])
  answer(edit fire, "E1", 20)
  answer(edit fire, "L1", 20)
  var second_report = started([roll_call()], start: minutes(6), crew: ["M3"])
  second_report.absorb(fire, minutes(21))
  expect second_report.missing_from_open_roll(roll_call().key(), minutes(21)) == ["M3"]
  expect second_report.complete(roll_call().key(), minutes(21)) fails :unanswered
}

test "practice can't be joined to a live incident" {
  var fire = started([notice()])
  expect fire.absorb(Incident(report(mode: :practice), procedure([]), 0), 0) fails :mixed_modes
}

test "a unit that answered at both reports counts from its earlier answer" {
  var fire = started([roll_call()], crew: ["E1"])
  var other = started([roll_call()], crew: ["E1"])
  answer(edit fire, "E1", 21)
  answer(edit other, "E1", 41)
  fire.absorb(other, minutes(41))
  fire.complete(roll_call().key(), minutes(42))
  expect deadline(fire, roll_call()) == minutes(40)
}

test "a unit on both crews keeps its answer at a join, unless the other roll call has opened" {
  var fire = started([roll_call()], crew: ["E1"])
  answer(edit fire, "E1", 21)
  other = started([roll_call()], start: minutes(6), crew: ["E1"])
  for (now, missing) in [(minutes(26) - 1, 0), (minutes(26), 1)] {
    var joined = copy fire
    joined.absorb(other, now)
    expect joined.missing_from_open_roll(roll_call().key(), now).size == missing
  }
}

// Tries the join each way round.
fn joined_at(now: Int, one: Incident, two: Incident) -> Incident {
  (kept, other) = each((one, two), (two, one))
  var joined = copy kept
  joined.absorb(other, minutes(now))
  joined
}

test "of the steps that only one report has, a join brings forward just the later's safety steps" {
  steps = [
    step("Roll", :roll_call, 25),
    step("Air", :safety_check, 25),
    step("Time", :notice, 25),
    step("Gas", :utility, 25),
    step("Chief", :courtesy, 25),
  ]

  joined = joined_at(12, started([]), started(steps, start: minutes(10)))
  expect steps.map(it => deadline(joined, it)) == [25, 25, 35, 35, 35].map(it => some(minutes(it)))
}

test "a repeating check that has been made is owed again only to a crew that came earlier" {
  air = step("Air check", :safety_check, 25, repeat: 15)
  var checked = started([air], start: minutes(10))
  checked.complete(air.key(), minutes(35))
  (other_start, expected) = each((9, 36), (10, 50), (11, 50))
  expect deadline(joined_at(36, checked, started([], start: minutes(other_start))), air)
    == minutes(expected)
}

test "a later report's check that's late stays as late, and one that's done stays done" {
  var later = started([water()], start: minutes(10))
  expect deadline(joined_at(16, started([]), later), water()) == minutes(14)
  later.complete(water().key(), minutes(15))
  expect deadline(joined_at(16, started([]), later), water()) is none
}

test "a once-only roll call that's made early is made afresh at its own time" {
  once = step("Roll call", :roll_call, 10)
  var fire = started([once])
  fire.call_now(once.key(), minutes(5))
  for (now, next) in [(5, some(minutes(10))), (10, none)] {
    expect fire.missing_from_open_roll(once.key(), minutes(now)) == ["E1", "L1"]
    for unit in ["E1", "L1"] { answer(edit fire, unit, now) }
    fire.complete(once.key(), minutes(now))
    expect deadline(fire, once) == next
  }
}

test "a once-only roll call is early just if its first answer is" {
  once = step("Roll call", :roll_call, 10)
  for (first_answer, next) in [(9, some(minutes(10))), (10, none)] {
    var fire = started([once])
    fire.call_now(once.key(), minutes(5))
    answer(edit fire, "E1", first_answer)
    answer(edit fire, "L1", 11)
    fire.complete(once.key(), minutes(11))
    expect deadline(fire, once) == next
  }
}

type Few = Int where 1 <= it <= 6

// One report's start and timing of a check, and what's done about that check before a join.
data Side { start: Few, first: Few, repeat: Few?, is_made: Bool, is_asked: Bool }

fn make(edit fire: Incident, key: StepKey, now: Int) {
  for unit in fire.missing_from_open_roll(key, now) { fire.set_answer(key, unit, true, now) }
  fire.complete(key, now)
}

test "an early check never cancels the one that would have been prompted without it" (
  is_roll_call: Bool,
  one: Side,
  two: Side,
) {
  (now, has_both) = (minutes(each(6, 8)), each(false, true))
  check = step("Check", if is_roll_call { :roll_call } else { :safety_check }, 0)
  var plain = List<Incident>(), asked = List<Incident>()
  for (side, has_check) in [(one, true), (two, has_both)] {
    timed = step("Check", check.kind, side.first, repeat: side.repeat.map(it => it))
    var fire = started([timed].filter(_ => has_check), start: minutes(side.start))
    if has_check and side.is_made and fire.duties[check.key()].is_due(now) {
      make(edit fire, check.key(), now)
    }

    plain.push(fire)
    if has_check and side.is_asked { fire.call_now(check.key(), now) }
    asked.push(fire)
  }

  kept = each(0, 1)
  var undisturbed = copy plain[kept], early = copy asked[kept]
  undisturbed.absorb(plain[1 - kept], now)
  early.absorb(asked[1 - kept], now)
  early.call_now(check.key(), now)
  make(edit early, check.key(), now)

  own = undisturbed.duties[check.key()]
  if own.step.timing.repeat is none {
    expect deadline(early, check) == if own.is_due(now) { none } else { own.due }
  } else if own.due is some(time) and time > now {
    expect deadline(early, check) is some(next) and now < next <= time
  }
}

test "a deadline that a join left between marks outlasts two early checks" {
  repeating = step("Air check", :safety_check, 4, repeat: 20)
  (check, last) = each<(Step, Int?)>((repeating, some(minutes(24))), (water(), none))
  var first = started([check])
  first.complete(check.key(), minutes(4))
  var fire = joined_at(10, first, started([check], start: minutes(10)))
  for now in [11, 12] {
    fire.call_now(check.key(), minutes(now))
    fire.complete(check.key(), minutes(now))
    expect deadline(fire, check) == minutes(14)
  }

  fire.complete(check.key(), minutes(14))
  expect deadline(fire, check) == last
}

test "a join drops a unit's answers to one report if any roll call of the other is waiting for it" {
  sector = step("Sector roll", :roll_call, 5)
  crew: List<Text> = ["E1", "L1", "M3"]
  var one = started([roll_call(), sector], crew: crew)
  var two = started([step("Floor roll", :roll_call, 5), step("Late", :roll_call, 30)], crew: crew)
  floor = two.duties.keys()[0]
  for unit in crew { answer(edit one, unit, 20) }
  for unit in ["L1", "M3"] { one.set_answer(sector.key(), unit, true, minutes(20)) }
  for unit in ["E1", "M3"] { two.set_answer(floor, unit, true, minutes(20)) }

  // E1 keeps its answer to Roll call, since only that report's own Sector roll is waiting for it.
  joined = joined_at(21, one, two)
  expect [roll_call().key(), sector.key(), floor].map(
    key => joined.missing_from_open_roll(key, minutes(21))
  ) == [["L1"], ["E1", "L1"], ["E1", "L1"]]
}
