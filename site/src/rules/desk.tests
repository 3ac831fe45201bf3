import ./fixtures { deadline, gas, minutes, notice, procedure, report, roll_call, step }

fn at(count: Int) -> Clocks { Clocks { wall: minutes(count), practice: 0 } }

fn desk_with(reports: [Report]) -> Desk {
  var desk = Desk()
  for each_report in reports {
    desk.carry_out(:start(each_report, procedure([notice(), roll_call()])), at(0))
  }

  desk
}

test "each incident's prompts are timed by its own mode's clock" {
  desk = desk_with([report(), report(mode: :practice)])
  expect desk.prompts(Clocks { wall: 60, practice: 540 }).map(it => it.wait) == [540, 1140, 60, 660]
}

test "each order is timed by its own incident's clock" {
  clocks = Clocks { wall: minutes(7), practice: minutes(9) }
  for (mode, now) in [(Mode.live, minutes(7)), (Mode.practice, minutes(9))] {
    var desk = desk_with([report(mode: mode)])
    desk.carry_out(:upgrade(1, procedure([gas()])), clocks)
    desk.carry_out(:call_now(roll_call_at(1)), clocks)
    desk.carry_out(
      :start(Report { ..report(mode: mode), channel: "TAC 4" }, procedure([gas()])),
      clocks,
    )
    expect deadline(desk.incidents[2], gas()) == now
    desk.carry_out(:join(1, 2), clocks)
    expect desk.incidents[1].duties.values().map(duty => duty.due) == [minutes(10), now, now, now]
  }
}

test "an incident can't end while its roll call waits for a unit" {
  var desk = desk_with([report(crew: ["E1"])])
  expect desk.carry_out(:end(1), at(20)) fails Refusal.unanswered
  desk.carry_out(:answer(PromptId { incident: 1, step: roll_call().key() }, "E1", true), at(20))
  desk.carry_out(:end(1), at(20))
  expect desk.incidents.is_empty()
  expect desk.carry_out(:assign(1, "E2"), at(20)) fails Refusal.no_such_incident
}

test "an incident with a mayday can't be ended or joined away, even once everyone has answered" {
  var desk = desk_with([report(crew: []), report(crew: [])])
  for number in [1, 2] { desk.carry_out(:declare_mayday(number, none), at(1)) }
  expect desk.carry_out(:end(1), at(1)) fails Refusal.mayday_ended
  expect desk.carry_out(:join(2, 1), at(1)) fails Refusal.mayday_joined
}

test "a mayday holds just the routine calls of its mode that go out on its channel" {
  var desk = Desk()
  steps = [
    step("Roll", :roll_call, 1),
    step("Air", :safety_check, 1),
    step("Time", :notice, 1),
    step("Water board", :utility, 2, route: :other_channel("TAC 2")),
    step("Cover", :courtesy, 1, route: :other_channel("TAC 3")),
    step("Chief", :courtesy, 1, route: :phone),
  ]

  for it in [report(), Report { ..report(), channel: "TAC 3" }, report(mode: :practice)] {
    desk.carry_out(:start(it, procedure(steps)), at(0))
  }

  now = Clocks { wall: minutes(3), practice: minutes(3) }
  desk.carry_out(:declare_mayday(1, "E1"), now)
  expect held_at(desk, now) == ["Time #1", "Water board #1", "Water board #2"]
  time = PromptId { incident: 1, step: steps[2].key() }
  expect desk.carry_out(:complete(time), now) fails Refusal.held

  desk.carry_out(:amend(1, "Oak Street", "TAC 3"), now)
  expect held_at(desk, now) == ["Time #1", "Cover #1", "Time #2", "Cover #2"]
}

test "No answer is refused for a roll call, a safety check, Move crew, a mayday's call or a held one" {
  var desk = desk_with([report(), Report { ..report(crew: ["E7"]), channel: "TAC 4" }])
  steps = [step("Air", :safety_check, 1, route: :phone), gas()]
  for order in [Order.upgrade(1, procedure(steps)), :join(1, 2), :declare_mayday(1, "E1")] {
    desk.carry_out(order, at(1))
  }

  var refused = List<(Text, Refusal)>()
  for call in desk.prompts(at(20)) {
    desk.carry_out(:no_answer(call.id), at(20)) catch refusal {
      refused.push((call.step.title, refusal))
    }
  }

  expect refused == [
    ("Time notice", :held),
    ("Roll call", :cannot_wait),
    ("Air", :cannot_wait),
    ("Move crew of #2", :cannot_wait),
    ("Emergency traffic", :cannot_wait),
    ("Mayday roll call", :cannot_wait),
    ("Mayday time", :cannot_wait),
  ]
  expect deadline(desk.incidents[1], gas()) == minutes(23)
}

fn held_at(desk: Desk, now: Clocks) -> List<Text> {
  queue.held(desk.prompts(now)).map(call => "{call.step.title} #{call.id.incident}")
}

test "a join tells a crew on another channel to move, on the channel that it's listening to" {
  var desk = desk_with([report(), Report { ..report(crew: ["E7", "M3"]), channel: "TAC 4" }])
  desk.carry_out(:join(1, 2), at(3))
  due = desk.prompts(at(3)).filter(it => it.is_due())
  expect due.map(it => (it.line, it.words()))
    == [(Line.radio("TAC 4"), "E7, M3: you are now part of Oak Street. Switch to TAC 2.")]
}

test "telling a crew to move goes ahead of a notice that's late" {
  var desk = desk_with([report(), Report { ..report(crew: ["E7"]), channel: "TAC 4" }])
  desk.carry_out(:join(1, 2), at(15))
  expect queue.actions(desk.prompts(at(15))).map(action => action.lead().step.title)
    == ["Move crew of #2", "Time notice"]
}

test "a crew that has still to be moved is sent to the channel that the incident is now on" {
  var desk = desk_with([
    report(),
    Report { ..report(crew: ["E7"]), channel: "TAC 3" },
    Report { ..report(crew: ["M3"]), channel: "TAC 4" },
  ])

  desk.carry_out(:join(2, 3), at(1))
  desk.carry_out(:join(1, 2), at(1))
  desk.carry_out(:amend(1, "Oak Street", "TAC 5"), at(1))
  expect desk.prompts(at(1)).filter(it => it.is_due()).map(it => (it.line, it.words())) == [
    (Line.radio("TAC 4"), "M3: you are now part of Oak Street. Switch to TAC 5."),
    (Line.radio("TAC 3"), "E7, M3: you are now part of Oak Street. Switch to TAC 5."),
  ]
}

fn moves(desk: Desk) -> List<Text> {
  desk.prompts(at(1)).filter(it => it.to_move is not none).map(it => it.words())
}

test "Move crew leaves out a unit that's in trouble at its incident, or at another" {
  var desk = desk_with([
    report(),
    Report { ..report(crew: ["E1", "E7", "M3"]), channel: "TAC 4" },
    report(crew: ["M3"]),
  ])

  for order in [Order.declare_mayday(1, "E1"), :declare_mayday(3, "M3"), :join(1, 2)] {
    desk.carry_out(order, at(1))
  }

  expect moves(desk) == ["E7: you are now part of Oak Street. Switch to TAC 2."]
}

// Incident 1 has taken in a crew from another channel. 3 and 4 list it too, and 4 is practice.
test "whatever maydays there are, Move crew says just what's safe to" (
  declared: List<(Few, Few?)>,
) {
  crew: List<Text> = ["U1", "U2", "U3"]
  var desk = desk_with([
    report(crew: []),
    Report { ..report(crew: crew), channel: "TAC 4" },
    report(crew: crew),
    report(crew: crew, mode: :practice),
  ])

  desk.carry_out(:join(1, 2), at(1))
  var free = copy crew, has_mayday = false, has_name = false
  for (place, who) in declared {
    (number, unit) = ([1, 3, 4][place - 1], who.map(it => "U{it}"))
    desk.carry_out(:declare_mayday(number, unit), at(1))
    if number != 4 { free.retain(other => other != unit) }
    if number == 1 { has_mayday = true }
    if number == 1 and unit is not none { has_name = true }

    switch = "{free.join(", ")}: you are now part of Oak Street. Switch to TAC 2."
    expect moves(desk)
      == if free.is_empty() {
        ["Nobody is left to move."]
      } else if has_mayday and not has_name {
        ["{switch} Any unit in trouble: stay on this channel."]
      } else {
        [switch]
      }
  }
}

test "a Move crew call that's done doesn't come back for the unit that it left out" {
  var desk = desk_with([report(crew: []), Report { ..report(crew: ["E7"]), channel: "TAC 4" }])
  for order in [Order.join(1, 2), :declare_mayday(1, "E7")] { desk.carry_out(order, at(1)) }
  expect moves(desk) == ["Nobody is left to move."]

  move = PromptId { incident: 1, step: step("Move crew of #2", :safety_check, 0).key() }
  roll = PromptId { incident: 1, step: MaydayCall.roll_call.key() }
  for order in [
    Order.complete(move),
    :answer(roll, "E7", true),
    :complete(roll),
    :clear_mayday(1),
  ] {
    desk.carry_out(order, at(1))
  }

  expect moves(desk) == []
  desk.carry_out(:call_now(move), at(1))
  expect moves(desk) == ["E7: you are now part of Oak Street. Switch to TAC 2."]
}

test "a report with no crew has nobody to move" {
  var desk = desk_with([report(), Report { ..report(crew: []), channel: "TAC 4" }])
  desk.carry_out(:join(1, 2), at(3))
  expect desk.prompts(at(3)).size == 2
}

test "a join on one channel adds no step" {
  var desk = desk_with([report(), report(crew: ["E7"])])
  expect desk.carry_out(:join(2, 2), at(3)) fails Refusal.same_incident
  desk.carry_out(:join(2, 1), at(3))
  expect desk.incidents.keys() == [2]
  expect desk.prompts(at(3)).size == 2
}

test "clearing practice leaves live incidents, and numbers aren't used again" {
  var desk = desk_with([report(), report(mode: :practice)])
  desk.carry_out(:clear_practice, at(1))
  desk.carry_out(:start(report(), procedure([gas()])), at(1))
  expect desk.incidents.keys() == [1, 3]
}

type Few = Int where 1 <= it <= 3

type Move =
  | pass(Few)
  | open
  | answer(Few, Few)
  | close(Few)
  | assign(Few, Few)
  | release(Few, Few)
  | join(Few, Few)
  | declare(Few)
  | answer_mayday(Few, Few)

// The model knows only what a listener would: who is on each crew, and who has been heard.
data Heard {
  crew: Set<Text>,
  answered: Set<Text> = Set(),
  // This is none until there's a mayday, whose roll call no move closes.
  answered_mayday: Set<Text>? = none,
}

fn Heard.misses(self, unit: Str, is_calling: Bool) -> Bool {
  @crew.has(unit)
    and ((is_calling and not @answered.has(unit))
      or (@answered_mayday is some(answered) and not answered.has(unit)))
}

fn Heard.forget(edit self, units: [Text]) {
  @answered.retain(unit => not units.has(unit))
  if edit @answered_mayday is some(answered) { answered.retain(unit => not units.has(unit)) }
}

test "whatever is done at the desk, a roll call closes just when its whole crew has been heard" (
  moves: List<Move>,
) {
  var desk = desk_with([report(crew: ["U1"]), report(crew: ["U2"]), report(crew: ["U1", "U3"])])
  var model = Map.of(desk.incidents.keys(), n => (n, Heard { crew: desk.incidents[n].crew }))
  var now = 20
  for move in moves {
    order = match move {
      :pass(count) => {
        now += 7 * count
        continue
      }
      :open => Order.call_now(roll_call_at(1))
      :answer(number, unit) => Order.answer(roll_call_at(number), "U{unit}", true)
      :close(number) => Order.complete(roll_call_at(number))
      :assign(number, unit) => Order.assign(number, "U{unit}")
      :release(number, unit) => Order.release(number, "U{unit}")
      :join(kept, other) => Order.join(kept, other)
      :declare(number) => Order.declare_mayday(number, none)
      :answer_mayday(number, unit) => {
        Order.answer(
          PromptId { incident: number, step: MaydayCall.roll_call.key() },
          "U{unit}",
          true,
        )
      }
    }

    calls = desk.prompts(at(now)).filter(it => it.id == roll_call_at(it.id.incident))
    calling = calls.filter(it => it.is_due()).map(it => it.id.incident)
    desk.carry_out(order, at(now)) catch refusal {
      if refusal == :unanswered and order is :complete(id) {
        expect not model[id.incident].answered.has_all(model[id.incident].crew)
      }

      continue
    }

    follow(edit model, order, calling)
    for number, incident in desk.incidents {
      expect incident.crew == model[number].crew
      expect Set.of(incident.duties[roll_call().key()].answers.keys()) == model[number].answered
      expect incident.duties.get(MaydayCall.roll_call.key()).map(it => Set.of(it.answers.keys()))
        == model[number].answered_mayday
    }
  }
}

fn roll_call_at(number: Int) -> PromptId { PromptId { incident: number, step: roll_call().key() } }

// `calling` has the incidents whose roll calls were open.
fn follow(edit model: Map<Int, Heard>, order: Order, calling: [Int]) {
  match order {
    :answer(id, unit, _) => {
      edit heard = model[id.incident]
      if calling.has(id.incident) { heard.answered.add(unit) }
      if id.step.mayday is not none and edit heard.answered_mayday is some(answered) {
        answered.add(unit)
      }
    }
    :declare_mayday(number, _) => {
      model[number].answered.clear()
      model[number].answered_mayday = Set<Text>()
    }
    :assign(number, unit) => model[number].crew.add(unit)
    :release(number, unit) => {
      model[number].crew.swap_remove(unit)
      model[number].forget([unit])
    }
    :complete(id) => {
      expect model[id.incident].answered.has_all(model[id.incident].crew)
      model[id.incident].answered.clear()
    }
    :join(kept, other) => {
      (own, theirs) = (copy model[kept], copy model[other])
      model[kept].forget(own.crew.keys().filter(unit => theirs.misses(unit, calling.has(other))))
      model[other].forget(theirs.crew.keys().filter(unit => own.misses(unit, calling.has(kept))))
      absorbed = model.swap_remove(other) else panic("only an open incident is joined")
      model[kept].crew.add_all(absorbed.crew)
      model[kept].answered.add_all(absorbed.answered)
    }
    else => {}
  }
}

test "a unit is forgotten by a desk where its live roll call neither waits for it nor has heard it" {
  desk = desk_with([report(), report(crew: ["M3"], mode: :practice)])
  now = Clocks { wall: minutes(20), practice: minutes(20) }
  expect desk.forgotten_by(Desk(), now).keys() == ["E1", "L1"]
  expect desk.forgotten_by(Desk(), at(19)).is_empty()

  var next = copy desk
  next.carry_out(:answer(roll_call_at(1), "E1", true), now)
  expect desk.forgotten_by(next, now).is_empty()
  next.carry_out(:release(1, "L1"), now)
  expect desk.forgotten_by(next, now).keys() == ["L1"]
}

test "only the call that a join adds is a Move crew call, and it's still one if it's asked for again" {
  var desk = desk_with([report(), Report { ..report(crew: ["E7", "M3"]), channel: "TAC 4" }])
  desk.carry_out(:join(1, 2), at(3))
  move = copy desk.prompts(at(3))[2]
  desk.carry_out(:start(report(), procedure([move.step])), at(3))
  desk.carry_out(:complete(move.id), at(3))
  desk.carry_out(:call_now(move.id), at(3))
  expect desk.prompts(at(3)).filter(it => it.to_move is not none) == [move]
}
