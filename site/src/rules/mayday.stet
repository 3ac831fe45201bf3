// A mayday, and the three calls that it adds to its incident's duties.
import ./procedure { Kind, Step, StepKey, Timing }

// `declared` is on its incident's clock. The units in trouble are in the order declared.
pub data Mayday { declared: Int, units: List<Text> = [] }

pub table MaydayCall | title: Str          | kind: Kind {
  emergency_traffic  | "Emergency traffic" | :safety_check
  roll_call          | "Mayday roll call"  | :roll_call
  time               | "Mayday time"       | :safety_check
}

pub fn MaydayCall.key(self) -> StepKey { StepKey { kind: @kind, title: @name, mayday: self } }

// Its timing counts from the declaration, and so does the [elapsed] in its script.
pub fn MaydayCall.step(self) -> Step {
  Step {
    title: @title,
    kind: @kind,
    route: :incident_channel,
    timing: if self == :time { Timing { first: 5, repeat: 5 } } else { Timing { first: 0 } },
    script: match self {
      :emergency_traffic => emergency_script([])
      :roll_call => "All units at [incident], stand by for a mayday roll call."
      :time => "[incident] Command, the mayday is [elapsed] old."
    },
  }
}

pub fn emergency_script(units: [Text]) -> Text {
  "Mayday at [incident]: {unit_names(units)}. Emergency traffic only on [channel]."
}

pub fn unit_names(units: [Text]) -> Text {
  if units.is_empty() { "unit unknown" } else { units.join(", ") }
}
