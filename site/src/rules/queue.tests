import ./fixtures
import ./mayday { MaydayCall }
import ./procedure { Kind }
import ./prompt { Line, PromptId }

fn call(title: Str, kind: Kind, line: Line, late: Int = 0, mode: Mode = :live) -> Prompt {
  step = fixtures.step(title, kind, 0)
  id = PromptId { incident: 1, step: step.key() }
  Prompt {
    id,
    place: "Oak Street",
    channel: "TAC 2",
    mode,
    step,
    line,
    wait: -late,
    elapsed: 0,
    roll: [],
  }
}

fn tac(number: Int) -> Line { :radio("TAC {number}") }

fn titles(prompts: [Prompt]) -> List<Text> {
  actions(prompts).map(action => action.calls.map(it => it.step.title).join(" + "))
}

test "nothing is queued until it's due" {
  expect titles([]) == []
  expect titles([call("soon", :notice, tac(2), late: -1), call("now", :notice, tac(2))]) == ["now"]
}

test "a safety check goes before a courtesy call that has waited an hour" {
  expect titles([call("press", :courtesy, :phone, late: 3600), call("air", :safety_check, tac(2))])
    == ["air", "press"]
}

test "among equals the latest goes first, and takes its channel with it" {
  prompts = [
    call("a", :notice, tac(2), late: 10),
    call("b", :notice, tac(3), late: 20),
    call("c", :notice, tac(2), late: 30),
  ]

  expect titles(prompts) == ["c + a", "b"]
}

test "a courtesy call shares a transmission only if nothing more urgent is waiting" {
  together = [call("thanks", :courtesy, tac(2)), call("roll", :roll_call, tac(2), late: 5)]
  expect titles(together) == ["roll + thanks"]
  expect titles(together + [call("air", :safety_check, tac(3))]) == ["roll", "air", "thanks"]
}

test "phone calls are made one at a time" {
  expect titles([call("gas", :utility, :phone), call("power", :utility, :phone)])
    == ["gas", "power"]
}

test "practice waits for live traffic, and is never grouped with it" {
  prompts = [call("drill", :roll_call, tac(2), mode: :practice), call("real", :courtesy, tac(2))]
  expect titles(prompts) == ["real", "drill"]
}

fn move(title: Str, line: Line, late: Int = 0, mode: Mode = :live) -> Prompt {
  Prompt { ..call(title, :safety_check, line, late: late, mode: mode), to_move: some(["E7"]) }
}

test "crews are moved first, the most overdue ahead, but a practice one waits for live traffic" {
  prompts = [
    move("drill", tac(5), late: 900, mode: :practice),
    call("thanks", :courtesy, :phone),
    call("roll", :roll_call, tac(3), late: 600),
    move("newer", tac(3)),
    move("older", tac(4), late: 5),
  ]

  expect titles(prompts) == ["older", "newer + roll", "thanks", "drill"]
}

fn of_mayday(which: MaydayCall, line: Line, late: Int = 0, mode: Mode = :live) -> Prompt {
  Prompt {
    ..call(which.step().title, which.step().kind, line, late: late, mode: mode),
    id: PromptId { incident: 1, step: which.key() },
  }
}

test "Emergency traffic goes first, then Move crew, then the mayday's other calls by lateness" {
  prompts = [
    of_mayday(:emergency_traffic, tac(1), late: 999, mode: :practice),
    call("thanks", :courtesy, :phone),
    call("roll", :roll_call, tac(3), late: 900),
    of_mayday(:roll_call, tac(1), late: 10),
    of_mayday(:time, tac(1), late: 20),
    move("move", tac(2), late: 5),
    of_mayday(:emergency_traffic, tac(1)),
  ]

  expect titles(prompts) == [
    "Emergency traffic",
    "move",
    "Mayday time + Mayday roll call",
    "roll",
    "thanks",
    "Emergency traffic",
  ]
}

test "a procedure's step that's titled Emergency traffic has only its own rank" {
  expect titles([
    call("Emergency traffic", :safety_check, tac(2), late: 60),
    of_mayday(:time, tac(1)),
  ]) == ["Mayday time", "Emergency traffic"]
}

type Few = Int where 0 <= it <= 2

test "neighboring actions never share a channel, and the first is the most pressing" (
  drawn: List<(Kind, Few, Few)>,
) {
  prompts = drawn.map(((kind, line, late)) => {
    call("any", kind, if line == 0 { :phone } else { tac(line) }, late: late)
  })

  queue = actions(prompts)
  for i in 1..queue.size {
    expect queue[i].lead().line == :phone or queue[i].lead().line != queue[i - 1].lead().line
  }

  lead = queue.first()?.lead() else return
  for other in prompts.filter(it => it.step.kind.rank == lead.step.kind.rank) {
    expect lead.wait <= other.wait
  }
}
