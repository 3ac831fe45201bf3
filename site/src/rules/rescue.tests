import ./fixtures { deadline, minutes, notice, procedure, prompts, roll_call, started, step }
import ./outlook

const traffic = MaydayCall.emergency_traffic
const roll = MaydayCall.roll_call
const time = MaydayCall.time

// The mayday's calls that are still owed, with their waits in minutes.
fn owed(fire: Incident, at: Int) -> List<(Text, Int)> {
  prompts(fire, minutes(at))
    .filter(it => it.id.step.mayday is not none)
    .map(it => (it.step.title, it.wait / 60))
}

fn words(fire: Incident, call: MaydayCall, at: Int) -> Text? {
  prompts(fire, minutes(at)).first_where(it => it.id.step == call.key())?.words()
}

fn close_roll(edit fire: Incident, at: Int) {
  for unit in fire.crew.keys() { fire.set_answer(roll.key(), unit, true, minutes(at)) }
  fire.complete(roll.key(), minutes(at))
}

test "a mayday has two calls at once, and a third that keeps its marks however late it is" {
  var fire = started([])
  fire.declare_mayday("E1", minutes(7))
  expect owed(fire, 7) == [("Emergency traffic", 0), ("Mayday roll call", 0), ("Mayday time", 5)]
  expect words(fire, traffic, 7) == "Mayday at Oak Street: E1. Emergency traffic only on TAC 2."
  expect words(fire, time, 14) == "Oak Street Command, the mayday is 7 minutes old."
  fire.complete(traffic.key(), minutes(14))
  close_roll(edit fire, 14)
  fire.complete(time.key(), minutes(14))
  expect owed(fire, 14) == [("Mayday time", 3)]
  expect outlook.pins(fire, minutes(14)).map(pin => pin.wait / 60) == [3, 8, 13, 18, 23, 28]
}

test "a mayday is declared only for one of the crew, or for no unit" {
  var fire = started([])
  expect fire.declare_mayday("E9", 0) fails :not_assigned
  fire.declare_mayday(none, 0)
  expect words(fire, traffic, 0)
    == "Mayday at Oak Street: unit unknown. Emergency traffic only on TAC 2."
}

test "declaring again names each unit once, keeps the clock, and asks everyone afresh" {
  var fire = started([])
  fire.declare_mayday("L1", 0)
  close_roll(edit fire, 1)
  for unit in [some("E1"), none, some("L1")] { fire.declare_mayday(unit.map(it => it), minutes(2)) }
  expect fire.in_trouble() == ["L1", "E1"]
  expect owed(fire, 2) == [("Emergency traffic", -2), ("Mayday roll call", 0), ("Mayday time", 3)]
  expect fire.missing_from_open_roll(roll.key(), minutes(2)) == ["E1", "L1"]
  close_roll(edit fire, 3)
  expect owed(fire, 3) == [("Emergency traffic", -3), ("Mayday time", 2)]
}

test "each declaration takes back every answer, even if the computer's clock was set back" {
  var fire = started([roll_call()])
  for at in [21, 22, 19] {
    fire.set_answer(roll_call().key(), "E1", true, minutes(22))
    if fire.mayday is not none { fire.set_answer(roll.key(), "L1", true, minutes(22)) }
    fire.declare_mayday("E1", minutes(at))
    expect fire.duties.all((_, duty) => duty.answers.is_empty())
    expect fire.missing_from_open_roll(roll.key(), minutes(at)) == ["E1", "L1"]
    expect deadline(fire, roll_call()) == minutes(20)
  }
}

test "a procedure's step that's just like a mayday's call is a separate one, whichever came first" {
  twins = procedure(MaydayCall.all.map(call => call.step()))
  var fire = started(each(twins.steps, []))
  fire.declare_mayday("E1", minutes(2))
  fire.upgrade(twins, minutes(2))
  expect fire.duties.size == 6
  fire.complete(traffic.step().key(), minutes(2))
  expect owed(fire, 2) == [("Emergency traffic", 0), ("Mayday roll call", 0), ("Mayday time", 5)]
  expect deadline(fire, time.step()) == minutes(5)
}

test "a tick on the Mayday roll call counts on the others that are open, and not the other way" {
  (also_open, later) = (step("Sector roll", :roll_call, 5), step("Late roll", :roll_call, 25))
  var fire = started([roll_call(), also_open, later, notice()])
  fire.declare_mayday(none, minutes(20))
  keys = [roll.key(), roll_call().key(), also_open.key(), later.key()]
  for (key, unit, has_answered, heard) in [
    (roll.key(), "E1", true, ["E1", "E1", "E1", ""]),
    (roll_call().key(), "L1", true, ["E1", "E1 L1", "E1", ""]),
    (also_open.key(), "E1", false, ["E1", "E1 L1", "", ""]),
    (roll.key(), "L1", true, ["E1 L1", "E1 L1", "L1", ""]),
    (roll.key(), "L1", false, ["E1", "E1", "", ""]),
  ] {
    fire.set_answer(key, unit, has_answered, minutes(21))
    expect keys.map(it => fire.duties[it].answers.keys().join(" ")) == heard.map(it => Text(it))
  }

  // One that opens afterwards hasn't heard anyone.
  expect fire.missing_from_open_roll(later.key(), minutes(25)) == ["E1", "L1"]
}

test "a unit in trouble can't be released, even after it answers, though another can" {
  var fire = started([])
  fire.declare_mayday("E1", 0)
  expect fire.release("E1") fails :in_trouble
  fire.assign("M3")
  fire.release("L1")
  expect fire.missing_from_open_roll(roll.key(), 0) == ["E1", "M3"]
  close_roll(edit fire, 1)
  expect fire.release("E1") fails :in_trouble
}

test "an earlier report that's joined in leaves the mayday's calls alone, and owes its roll call" {
  var fire = started([], start: minutes(10))
  var earlier = started([], crew: ["E7"])
  fire.declare_mayday("E1", minutes(11))
  fire.set_answer(roll.key(), "L1", true, minutes(11))
  expect earlier.absorb(fire, minutes(12)) fails :mayday_joined
  fire.absorb(earlier, minutes(12))
  expect owed(fire, 12) == [("Emergency traffic", -1), ("Mayday roll call", -1), ("Mayday time", 4)]
  expect fire.missing_from_open_roll(roll.key(), minutes(12)) == ["E1", "E7"]
  fire.complete(time.key(), minutes(17))
  expect fire.start == 0 and fire.duties[time.key()].due == minutes(21)
}

test "a mayday is cleared only once its roll call is closed, and the next starts afresh" {
  quiet = started([notice()])
  var fire = copy quiet
  expect fire.clear_mayday() fails :no_mayday
  fire.declare_mayday("E1", minutes(1))
  for unit in ["E1", "L1"] { fire.set_answer(roll.key(), unit, true, minutes(2)) }
  expect fire.clear_mayday() fails :mayday_roll_open
  fire.complete(roll.key(), minutes(2))
  fire.clear_mayday()
  expect fire == quiet

  fire.declare_mayday("L1", minutes(3))
  expect fire.in_trouble() == ["L1"]
  expect owed(fire, 3) == [("Emergency traffic", 0), ("Mayday roll call", 0), ("Mayday time", 5)]
}

test "a Mayday roll call that's asked for again has to close again before the clearing" {
  var fire = started([])
  fire.declare_mayday("E1", 0)
  close_roll(edit fire, 1)
  fire.call_now(roll.key(), minutes(2))
  expect fire.clear_mayday() fails :mayday_roll_open
  close_roll(edit fire, 3)
  fire.clear_mayday()
}
