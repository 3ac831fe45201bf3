// A prompt is a duty as the dispatcher sees it: what to say, on which line, and how soon.
import ./duty { Duty }
import ./incident { Incident, Mode }
import ./mayday { Mayday, emergency_script }
import ./move_crew
import ./procedure { Step, StepKey, minute }

pub type Line = radio(channel: Text) | phone

pub data PromptId { incident: Int, step: StepKey }

pub data Answer { key unit: Text, has_answered: Bool }

// A line that a mayday is keeping clear, at every incident of its mode.
pub data Hold { mode: Mode, line: Line }

pub data Prompt {
  key id: PromptId,
  place: Text,
  // Its incident's channel, which needn't be its own line.
  channel: Text,
  mode: Mode,
  step: Step,
  line: Line,
  // The seconds until it's due, which go below zero as it gets late.
  wait: Int,
  // The seconds since its incident began, or since the declaration if it's a mayday's call.
  elapsed: Int,
  // This is empty unless it's a roll call.
  roll: List<Answer>,
  // The units to name, if it's a Move crew call.
  to_move: List<Text>? = none,
  // Its incident's mayday, which the words of Emergency traffic and Move crew depend on.
  mayday: Mayday? = none,
  is_held: Bool = false,
  // How often nobody has answered it.
  tries: Int = 0,
}

// Returns a prompt for each of the incident's duties that isn't finished. `in_trouble` has the
// units in trouble at every incident of its mode.
pub fn prompts_for(
  number: Int,
  incident: Incident,
  now: Int,
  holds: [Hold],
  in_trouble: [Text],
) -> List<Prompt> {
  claim every key, duty in incident.duties {
    if duty.due is some(due) {
      any prompt in result { prompt.is_for(number, key, duty.step, due - now) }
    }
  }

  // None is made up, and none is there twice.
  claim every prompt in result { prompt.id.incident == number and prompt.shows(incident, now) }
  claim result.all_distinct(prompt => prompt.id)
  claim every prompt in result { prompt.is_held == is_held(prompt.step, incident, holds) }
  claim every prompt in result {
    every unit: Text {
      prompt.moves(unit) == (prompt.is_for_crew(unit, incident) and not in_trouble.has(unit))
    }
  }

  incident.duties.filter_map((key, duty) => {
    Prompt {
      id: PromptId { incident: number, step: key },
      place: incident.name,
      channel: incident.channel,
      mode: incident.mode,
      step: duty.step,
      line: line_for(duty.step, incident),
      wait: (try duty.due) - now,
      elapsed: now - incident.start_of(key),
      roll: roll_for(duty, incident),
      to_move: move_crew.left_to_move(duty, incident, in_trouble),
      mayday: incident.mayday,
      is_held: is_held(duty.step, incident, holds),
      tries: duty.tries,
    }
  })
}

pub spec fn Prompt.is_for(self, number: Int, key: StepKey, step: Step, wait: Int) -> Bool {
  @id.incident == number and @id.step == key and @step == step and @wait == wait
}

// Whether it tells the truth about a duty that the incident still owes.
pub spec fn Prompt.shows(self, incident: Incident, now: Int) -> Bool {
  incident.duties.get(@id.step) is some(duty)
    and duty.due == now + @wait
    and @step == duty.step
    and @tries == duty.tries
    and @place == incident.name
    and @channel == incident.channel
    and @mode == incident.mode
    and @elapsed == now - incident.start_of(@id.step)
    and @mayday == incident.mayday
    and match @step.route {
      :incident_channel => @line == :radio(incident.channel)
      :other_channel(channel) => @line == :radio(channel)
      :phone => @line == :phone
    }
    and is_roll(@roll, duty, incident)
    and (@to_move is none) == (move_crew.crew_of(duty) is none)
}

// Whether it tells the unit to change channel.
pub spec fn Prompt.moves(self, unit: Text) -> Bool { @to_move is some(units) and units.has(unit) }

// Whether it's a Move crew call, and the unit is one of its crew who are now assigned.
pub spec fn Prompt.is_for_crew(self, unit: Text, incident: Incident) -> Bool {
  incident.duties.get(@id.step) is some(duty)
    and move_crew.crew_of(duty) is some(crew)
    and crew.has(unit)
    and incident.crew.has(unit)
}

// A roll lists each unit that's now assigned, once, and ticks off just those that have answered.
spec fn is_roll(roll: [Answer], duty: Duty, incident: Incident) -> Bool {
  if duty.step.kind != :roll_call { return roll.is_empty() }
  roll.map(answer => answer.unit) == incident.crew.keys()
    and (every answer in roll { answer.has_answered == duty.answers.has(answer.unit) })
}

pub fn line_for(step: Step, incident: Incident) -> Line {
  match step.route {
    :incident_channel => :radio(incident.channel)
    :other_channel(channel) => :radio(channel)
    :phone => :phone
  }
}

pub fn is_held(step: Step, incident: Incident, holds: [Hold]) -> Bool {
  step.kind.rank != :safety
    and holds.has(Hold { mode: incident.mode, line: line_for(step, incident) })
}

fn roll_for(duty: Duty, incident: Incident) -> List<Answer> {
  claim is_roll(result, duty, incident)

  if not duty.is_roll_call() { return [] }
  incident.crew.map(unit => Answer { unit, has_answered: duty.answers.has(unit) })
}

pub fn Prompt.is_due(self) -> Bool { @wait <= 0 }

// Whether she should be making this call now.
pub fn Prompt.is_ready(self) -> Bool { @is_due() and not @is_held }

// The units on its roll that have no tick.
pub fn Prompt.unticked(self) -> List<Text> {
  claim every unit: Text {
    result.has(unit) == @roll.has(Answer { unit, has_answered: false })
  }

  @roll.filter(answer => not answer.has_answered).map(answer => answer.unit)
}

// The step's script, with its blanks filled in. The place goes in last, so that a name with
// brackets in it is read as it's written.
pub fn Prompt.words(self) -> Text {
  @script()
    .replace("[elapsed]", (@elapsed / minute).with_noun("minute", "minutes"))
    .replace("[channel]", @channel)
    .replace("[incident]", @place)
}

// Two calls name units that can change while they wait, so their saved scripts aren't used.
fn Prompt.script(self) -> Text {
  if @id.step.mayday == :emergency_traffic { return emergency_script(@mayday?.units else []) }
  if @to_move is some(units) { move_crew.script(units, @mayday) } else { @step.script }
}
