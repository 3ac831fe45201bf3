import ./fixtures { minutes, report }
import ./incident { Report }
import ./prompt { PromptId }

// A state that can't be read back would lose every open incident at the next reload.
test "whatever she types, what's saved reads back the same" (
  name: Text,
  channel: Text,
  crew: List<Text>,
  typed: Procedure,
) {
  var center = Center.for_first_visit()
  clocks = Clocks { wall: minutes(20), practice: 0 }
  _ = center.carry_out(:start(report(), center.procedures[0]), clocks)
  _ = center.carry_out(:start(Report { ..report(crew: crew), name, channel }, typed), clocks)
  _ = center.carry_out(:join(4, 5), clocks)
  _ = center.carry_out(:declare_mayday(1, none), clocks)
  for unit in crew { _ = center.carry_out(:declare_mayday(4, unit), clocks) }
  roll_call = PromptId { incident: 4, step: fixtures.roll_call().key() }
  for unit in crew { _ = center.carry_out(:answer(roll_call, unit, true), clocks) }
  for key in center.desk.incidents[3].duties.keys() {
    _ = center.carry_out(:call_now(PromptId { incident: 3, step: key }), clocks)
  }

  _ = center.carry_out(:no_answer(PromptId { incident: 3, step: fixtures.gas().key() }), clocks)
  center.procedures.push(typed)
  expect json.try_decode<Center>(json.encode(center)) == center
}
