// A prompt is a duty as the dispatcher sees it: what to say, on which line, and how soon.
import ./duty { Duty }
import ./incident { Incident, Mode }
import ./procedure { Step, StepKey, minute }

pub type Line = radio(channel: Text) | phone

pub data PromptId { incident: Int, step: StepKey }

pub data Answer { key unit: Text, has_answered: Bool }

pub data Prompt {
  key id: PromptId,
  place: Text,
  mode: Mode,
  step: Step,
  line: Line,
  // The seconds until it's due, which go below zero as it gets late.
  wait: Int,
  // The seconds since its incident began.
  elapsed: Int,
  // This is empty unless it's a roll call.
  roll: List<Answer>,
}

// Returns a prompt for each of the incident's duties that isn't finished.
pub fn prompts_for(number: Int, incident: Incident, now: Int) -> List<Prompt> {
  claim every key, duty in incident.duties {
    if duty.due is some(due) {
      any prompt in result { prompt.is_for(number, key, duty.step, due - now) }
    }
  }

  incident.duties.filter_map((key, duty) => {
    Prompt {
      id: PromptId { incident: number, step: key },
      place: incident.name,
      mode: incident.mode,
      step: duty.step,
      line: line_for(duty.step, incident),
      wait: (try duty.due) - now,
      elapsed: now - incident.start,
      roll: roll_for(duty, incident),
    }
  })
}

pub spec fn Prompt.is_for(self, number: Int, key: StepKey, step: Step, wait: Int) -> Bool {
  @id.incident == number and @id.step == key and @step == step and @wait == wait
}

pub fn line_for(step: Step, incident: Incident) -> Line {
  match step.route {
    :incident_channel => :radio(incident.channel)
    :other_channel(channel) => :radio(channel)
    :phone => :phone
  }
}

fn roll_for(duty: Duty, incident: Incident) -> List<Answer> {
  if not duty.is_roll_call() { return [] }
  incident.crew.map(unit => Answer { unit, has_answered: duty.answers.has(unit) })
}

pub fn Prompt.is_due(self) -> Bool { @wait <= 0 }

pub fn Prompt.unanswered(self) -> List<Text> {
  @roll.filter(answer => not answer.has_answered).map(answer => answer.unit)
}

// The step's script, with its blanks filled in. The place goes in last, so that a name with
// brackets in it is read as it's written.
pub fn Prompt.words(self) -> Text {
  @step.script
    .replace("[elapsed]", (@elapsed / minute).with_noun("minute", "minutes"))
    .replace("[incident]", @place)
}
