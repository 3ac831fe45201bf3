import ./fixtures { Hand, gas, minutes, procedure, report, step }
import ./prompt { PromptId }

// A state that can't be read back would lose every open incident at the next reload.
test "whatever she types, what's saved reads back the same" (
  name: Text,
  channel: Text,
  crew: List<Text>,
  typed: Procedure,
) {
  var center = Center.for_first_visit()
  clocks = Clocks { wall: minutes(20), practice: 0 }
  _ = center.carry_out(:start(report(), center.procedures[0]), clocks)
  _ = center.carry_out(:start(Report { ..report(crew: crew), name, channel }, typed), clocks)
  _ = center.carry_out(:join(4, 5), clocks)
  _ = center.carry_out(:declare_mayday(1, none), clocks)
  assigned = center.desk.incidents[4].crew.keys()
  for unit in assigned { _ = center.carry_out(:declare_mayday(4, unit), clocks) }
  roll_call = PromptId { incident: 4, step: fixtures.roll_call().key() }
  for unit in assigned { _ = center.carry_out(:answer(roll_call, unit, true), clocks) }
  for key in center.desk.incidents[3].duties.keys() {
    _ = center.carry_out(:call_now(PromptId { incident: 3, step: key }), clocks)
  }

  _ = center.carry_out(:no_answer(PromptId { incident: 3, step: fixtures.gas().key() }), clocks)
  center.procedures.push(typed)
  expect json.try_decode<Center>(json.encode(center)) == center
}

table Sign | unit: Str | channel: Str {
  closed   | "E1"      | "OPS5"
  spaced   | "E 1"     | "OPS 5"
  dashed   | "E-1"     | "OPS-5"
}

// Each way that a name reaches an incident, and one that it leaves by.
type Change = start | assign | amend | upgrade | practice_shift | end

test "however they're written, open incidents have one name for each unit, channel and step" (
  changes: List<(Change, Sign, Hand)>,
) {
  var center = Center { procedures: [], desk: Desk() }
  clocks = Clocks { wall: 0, practice: 0 }
  for (change, sign, hand) in changes {
    (unit, channel) = (hand.write(sign.unit), hand.write(sign.channel))
    typed = procedure([
      step(hand.write("Size-up"), :notice, 1, route: :other_channel(channel)),
      step(hand.write("Roll call"), :roll_call, 20),
    ])

    numbers = center.desk.incidents.keys()
    order: Order = match (change, numbers.last()) {
      (:practice_shift, _) => {
        known = center.spellings()
        if numbers.size < 4 { samples.add_practice_shift(edit center.desk, clocks, known) }
        continue
      }
      (:start, _) | (_, none) => :start(Report { ..report(crew: [unit]), channel }, typed)
      (:assign, some(number)) => :assign(number, unit)
      (:amend, some(number)) => :amend(number, "Oak", channel)
      (:upgrade, some(number)) => :upgrade(number, typed)
      (:end, _) => :end(numbers[0])
    }

    _ = center.carry_out(order, clocks) catch :unanswered { continue }
    expect has_one_of_each(center.desk)
  }
}

// The practice shift has names of its own too.
fn has_one_of_each(desk: Desk) -> Bool {
  incidents = desk.incidents.values()
  steps = incidents.flat_map(it => it.duties.map((_, duty) => duty.step))
  units = incidents.flat_map(it => it.crew.keys())
  channels = incidents.map(it => it.channel)
    + steps.filter_map(it => if it.route is :other_channel(channel) { some(channel) } else { none })

  Set.of(units.filter(unit => unit.contains("1") and unit != "BC1")).size <= 1
    and Set.of(channels.filter(channel => channel.contains("5"))).size <= 1
    and Set.of(steps.filter(it => it.timing.first == 1).map(it => it.key())).size <= 1
    and Set.of(steps.filter(it => it.kind == :roll_call).map(it => it.key())).size <= 1
}

fn on_channels(channels: [Text]) -> Procedure {
  procedure(channels.map(it => Step { ..gas(), title: it, route: :other_channel(it) }))
}

test "a file's channels take the spellings in use here, or else the file's first" {
  var center = Center { procedures: [], desk: Desk() }
  _ = center.revise(:take_in([on_channels(["tac-2", "Marine 16", "MARINE16"])]))
  expect channels_of(center.procedures[0].steps) == ["TAC 2", "MARINE 16", "MARINE 16"]
}

test "a step that's saved takes its channel's spelling" {
  var center = Center { procedures: [procedure([])], desk: Desk() }
  _ = center.revise(:save_step("Fire", none, Step { ..gas(), route: :other_channel("tac-2") }))
  expect center.procedures[0].steps[0].route == :other_channel("TAC 2")
}

test "a copy's channels are made plain, and otherwise keep their spellings" {
  var center = Center { procedures: [], desk: Desk() }
  _ = center.revise(:add(on_channels(["TAC2", "OPS\u{2013}5", "OPS 5"])))
  expect channels_of(center.procedures[0].steps) == ["TAC2", "OPS-5", "OPS 5"]
}

test "a blank channel is refused, however its step comes in" {
  blank = Step { ..gas(), route: :other_channel(each("", " ", "\u{200B}")) }
  var center = Center { procedures: [procedure([])], desk: Desk() }
  flood = Procedure { name: "Flood", steps: [blank] }
  for revision in [Revision.save_step("Fire", none, blank), :take_in([flood]), :add(flood)] {
    expect center.revise(revision) fails :no_channel
  }
}
