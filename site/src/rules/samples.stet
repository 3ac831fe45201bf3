// What a first visit starts with: example procedures, and a practice shift that's under way.
import ./clock { Clocks }
import ./desk { Desk }
import ./incident { Report }
import ./procedure { Interval, Kind, Minutes, Procedure, Step, Timing, minute }
import ./prompt { PromptId }
import ./spellings { Spellings }

fn radio(title: Str, kind: Kind, first: Minutes, repeat: Interval?, script: Str) -> Step {
  Step { title, kind, route: :incident_channel, timing: Timing { first, repeat }, script }
}

fn phone(title: Str, kind: Kind, first: Minutes, script: Str) -> Step {
  Step { title, kind, route: :phone, timing: Timing { first }, script }
}

fn time_notice(interval: Interval) -> Step {
  radio("Elapsed time", :notice, interval, interval, "[incident] Command, you are [elapsed] in.")
}

fn roll_call(interval: Interval) -> Step {
  radio(
    "Roll call",
    :roll_call,
    interval,
    interval,
    "All units at [incident], stand by for a roll call.",
  )
}

fn gas_company(first: Minutes) -> Step {
  phone("Gas company", :utility, first, "Ask for the gas to be shut off at [incident].")
}

fn power_company() -> Step {
  phone("Power company", :utility, 8, "Ask for the power to be cut at [incident].")
}

fn duty_chief() -> Step {
  phone("Duty chief", :courtesy, 12, "Crews have been working at [incident] for [elapsed].")
}

fn structure_fire() -> Procedure {
  water = radio("Water supply", :safety_check, 4, none, "[incident] Command, do you have water?")
  steps = [water, gas_company(5), power_company(), time_notice(10), duty_chief(), roll_call(20)]
  Procedure { name: "Structure fire", steps }
}

fn second_alarm() -> Procedure {
  steps = [
    radio(
      "Rescue team",
      :safety_check,
      0,
      none,
      "[incident] Command, is a rescue team standing by?",
    ),
    gas_company(5),
    power_company(),
    time_notice(10),
    roll_call(20),
    radio("Air check", :safety_check, 25, 15, "[incident] Command, check your crews' air."),
    Step {
      ..radio("Station cover", :courtesy, 28, none, "All stations, [incident] is a second alarm."),
      route: :other_channel("DISPATCH"),
    },
    phone("Fire marshal", :courtesy, 35, "Ask for an investigator at [incident]."),
  ]

  Procedure { name: "Second alarm", steps }
}

fn brush_fire() -> Procedure {
  wind =
    radio("Wind check", :safety_check, 8, 20, "[incident] Command, report any change in the wind.")
  forestry =
    phone("State forestry", :courtesy, 22, "Give the size and spread of the fire at [incident].")
  Procedure { name: "Brush fire", steps: [wind, time_notice(15), forestry, roll_call(30)] }
}

fn gas_leak() -> Procedure {
  meter =
    radio("Meter readings", :safety_check, 5, 10, "[incident] Command, what do your meters read?")
  Procedure { name: "Gas leak", steps: [gas_company(0), meter, time_notice(10), roll_call(20)] }
}

pub fn procedures() -> List<Procedure> {
  [structure_fire(), second_alarm(), brush_fire(), gas_leak()]
}

// How long the practice shift's first fire has been burning when the dispatcher sits down.
pub const shift_length = 20 * minute + 20

// Adds three practice incidents, two of which are the same fire, as they stand at `clocks`.
pub fn add_practice_shift(edit desk: Desk, clocks: Clocks, known: Spellings) {
  began = clocks.practice - shift_length
  (structure, brush) = (known.procedure(structure_fire()), known.procedure(brush_fire()))
  alder = add_worked(
    edit desk,
    known.report(drill("Alder Street", "TAC 2", began, ["E1", "E4", "L2", "BC1"])),
    structure,
    15,
  )
  _ = add_worked(
    edit desk,
    known.report(drill("Quarry Road", "TAC 2", began + 310, ["B6", "T9"])),
    brush,
    10,
  )
  _ = add_worked(
    edit desk,
    known.report(drill("5th and Alder", "TAC 3", began + 390, ["E7", "M3"])),
    structure,
    11,
  )
  roll = structure.steps.first_where(it => it.kind == :roll_call) else panic("it has a roll call")
  desk.carry_out(
    :answer(PromptId { incident: alder, step: roll.key() }, known.unit("E1"), true),
    clocks,
  )
}

fn drill(name: Str, channel: Str, start: Int, crew: [Text]) -> Report {
  Report { name, mode: :practice, channel, start, crew }
}

// Starts an incident, makes the calls of its first `worked` minutes, and returns its number.
fn add_worked(edit desk: Desk, report: Report, procedure: Procedure, worked: Int) -> Int {
  number = desk.next_number
  desk.carry_out(:start(report, procedure), Clocks { wall: 0, practice: report.start })
  later = Clocks { wall: 0, practice: report.start + worked * minute }
  for step in procedure.steps.filter(it => it.timing.first <= worked) {
    desk.carry_out(:complete(PromptId { incident: number, step: step.key() }), later)
  }

  number
}

test "the practice shift opens with four calls due, at three incidents" {
  var desk = Desk()
  clocks = Clocks { wall: 0, practice: 5000 }
  add_practice_shift(edit desk, clocks, Spellings {})
  expect desk.prompts(clocks)
      .filter(it => it.is_due())
      .map(it => (it.place, it.step.title, it.wait))
    == [
      ("Alder Street", "Elapsed time", -20),
      ("Alder Street", "Roll call", -20),
      ("Quarry Road", "Elapsed time", -10),
      ("5th and Alder", "Duty chief", -110),
    ]
}
