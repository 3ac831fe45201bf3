// A mayday, and the three calls that it adds to its incident's duties.
import ./procedure { Kind, Step, StepKey, Timing }

// `declared` is on its incident's clock. The units in trouble are in the order declared.
pub data Mayday { declared: Int, units: List<Text> = [] }

pub type MaydayCall = emergency_traffic | roll_call | time

// Its timing counts from the declaration, and so does the [elapsed] in its script.
pub fn MaydayCall.step(self) -> Step {
  match self {
    :emergency_traffic => radio("Emergency traffic", :safety_check, at_once, emergency_script([]))
    :roll_call => radio(
      "Mayday roll call",
      :roll_call,
      at_once,
      "All units at [incident], stand by for a mayday roll call.",
    )
    :time => radio(
      "Mayday time",
      :safety_check,
      Timing { first: 5, repeat: 5 },
      "[incident] Command, the mayday is [elapsed] old.",
    )
  }
}

pub fn MaydayCall.key(self) -> StepKey { StepKey { ..@step().key(), mayday: self } }

const at_once = Timing { first: 0 }

fn radio(title: Str, kind: Kind, timing: Timing, script: Str) -> Step {
  Step { title, kind, route: :incident_channel, timing, script }
}

pub fn emergency_script(units: [Text]) -> Text {
  "Mayday at [incident]: {unit_names(units)}. Emergency traffic only on [channel]."
}

pub fn unit_names(units: [Text]) -> Text {
  if units.is_empty() { "unit unknown" } else { units.join(", ") }
}
