// Steps, procedures and incidents for the tests of the rules.
import ./incident { Incident, Mode, Report }
import ./procedure { Interval, Kind, Minutes, Procedure, Route, Step, Timing }

pub fn minutes(count: Int) -> Int { count * 60 }

pub fn step(
  title: Str,
  kind: Kind,
  first: Minutes,
  repeat: Interval? = none,
  route: Route = :incident_channel,
) -> Step {
  Step { title, kind, route, timing: Timing { first, repeat } }
}

pub fn notice() -> Step { step("Time notice", :notice, 10, repeat: 10) }
pub fn roll_call() -> Step { step("Roll call", :roll_call, 20, repeat: 20) }
pub fn water() -> Step { step("Water supply", :safety_check, 4) }
pub fn gas() -> Step { step("Gas company", :utility, 5, route: :phone) }

pub fn procedure(steps: [Step]) -> Procedure { Procedure { name: "Fire", steps } }

pub fn report(start: Int = 0, crew: [Text] = ["E1", "L1"], mode: Mode = :live) -> Report {
  Report { name: "Oak Street", mode, channel: "TAC 2", start, crew }
}

pub fn started(steps: [Step], start: Int = 0, crew: [Text] = ["E1", "L1"]) -> Incident {
  Incident(report(start: start, crew: crew), procedure(steps), start)
}

pub fn deadline(incident: Incident, step: Step) -> Int? { incident.duties[step.key()].due }
