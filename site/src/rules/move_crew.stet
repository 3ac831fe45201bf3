// Move crew, the call that a join adds for a crew on another channel: when there is one, whom it
// names, and what it says.
import ./duty { Duty }
import ./incident { Incident, Mode }
import ./mayday { Mayday }
import ./procedure { Step, Timing }

// The step to add when report `number` is joined into an incident on `channel`. A crew that's left
// on its own channel would miss every later call.
pub fn step_for(number: Int, absorbed: Incident, channel: Str) -> Step? {
  claim (result is none) == (absorbed.channel == channel or absorbed.crew.is_empty())

  // It's a safety check, made once and straight away, on the channel that the crew can hear.
  claim if result is some(step) {
    step.kind == :safety_check
      and step.route == :other_channel(absorbed.channel)
      and step.timing == Timing { first: 0, repeat: none }
  }

  if absorbed.channel == channel or absorbed.crew.is_empty() { return none }
  Step {
    title: "Move crew of #{number}",
    kind: :safety_check,
    route: :other_channel(absorbed.channel),
    timing: Timing { first: 0 },
    // These words are never read out, since whom to name is worked out afresh for each prompt. They
    // are saved because the queue shows no words at all for a step whose script is empty.
    script: script(absorbed.crew.keys(), none),
  }
}

// The crew that a duty is for, as it was at the join, if it's a Move crew call.
pub fn crew_of(duty: Duty) -> List<Text>? {
  claim if duty.origin is :procedure | :mayday { result is none }
  claim if duty.origin is :join(crew) { result == crew }

  match duty.origin {
    :procedure | :mayday => none
    :join(crew) => crew
    :unrecorded => crew_named_by(duty.step)
  }
}

// Only its words mark a Move crew call that an earlier version saved.
fn crew_named_by(step: Step) -> List<Text>? {
  if step.kind != :safety_check or not step.title.starts_with("Move crew of #") { return none }
  (units, some(_)) = step.script.cut_text(": you are now part of [incident]. ") else return none
  units.split_text(", ").list().map(unit => Text(unit))
}

// The units that no Move crew call of this mode may name, whichever incident their mayday is at.
pub fn units_in_trouble(incidents: Map<Int, Incident>, mode: Mode) -> List<Text> {
  claim every unit: Text { result.has(unit) == is_in_trouble(unit, incidents, mode) }

  var units = List<Text>()
  for _, incident in incidents {
    if incident.mode == mode { units.append(incident.in_trouble()) }
  }

  units
}

pub spec fn is_in_trouble(unit: Text, incidents: Map<Int, Incident>, mode: Mode) -> Bool {
  any _, it in incidents { it.mode == mode and it.in_trouble().has(unit) }
}

// The units to name now, if the duty is a Move crew call.
pub fn left_to_move(duty: Duty, incident: Incident, in_trouble: [Text]) -> List<Text>? {
  crew = try crew_of(duty)
  crew.filter(unit => incident.crew.has(unit) and not in_trouble.has(unit))
}

// `mayday` is that of the call's own incident. If it names no unit, any of these may be the one in
// trouble. The channel to move to is left as a blank, since it may change before the call is made.
pub fn script(units: [Text], mayday: Mayday?) -> Text {
  if units.is_empty() { return "Nobody is left to move." }
  switch = "{units.join(", ")}: you are now part of [incident]. Switch to [channel]."
  if mayday is some(under_way) and under_way.units.is_empty() {
    "{switch} Any unit in trouble: stay on this channel."
  } else {
    switch
  }
}
