// What each change to an incident does, said once, so that the methods here and the desk's orders
// are held to the same words.
part of incident

// It owes just the procedure's steps, each at its first mark, or at once if that has passed.
pub spec fn Incident.is_started(self, report: Report, procedure: Procedure, now: Int) -> Bool {
  @name == report.name
    and @channel == report.channel
    and @mode == report.mode
    and @start == report.start
    and @mayday is none
    and (every unit: Text { @crew.has(unit) == report.crew.has(unit) })
    and (every step in procedure.steps { @duties.has(step.key()) })
    and (every _, duty in @duties { duty.is_from(procedure) and duty.is_new(@start, now) })
}

// Every step that it had is just as it was, whether that's waiting, half answered or done. It has
// all of the procedure's steps, and nothing else is new.
pub spec fn Incident.is_upgraded(self, before: Incident, procedure: Procedure, now: Int) -> Bool {
  @has_header_of(before)
    and @crew == before.crew
    and (every key, duty in before.duties { @duties.get(key) == duty })
    and (every step in procedure.steps { @duties.has(step.key()) })
    and (every key, duty in @duties {
      before.duties.has(key) or (duty.is_from(procedure) and duty.is_new(@start, now))
    })
}

// Whether it has this step, but repeats it less often, or starts it later and has yet to finish it.
spec fn Incident.is_laxer_than(self, step: Step) -> Bool {
  duty = @duties.get(step.key()) else return false
  own = duty.step.timing
  (duty.due is not none and step.timing.first < own.first)
    or (step.timing.repeat is some(wanted) and (if own.repeat is some(kept) { wanted < kept }))
}

pub spec fn Incident.can_complete(self, key: StepKey, now: Int) -> Bool {
  @duties.get(key) is some(duty)
    and duty.due is some(due)
    and due <= now
    and (duty.step.kind != :roll_call or (every unit in @crew { duty.answers.has(unit) }))
}

pub spec fn Incident.is_completed(self, before: Incident, key: StepKey, now: Int) -> Bool {
  @differs_only_in(key, before)
    and before.duties.get(key) is some(was)
    and @duties.get(key) is some(duty)
    and duty.answers.is_empty()
    and duty.asked is none
    and duty.tries == 0
    and was.is_followed_by(duty.due, @start_of(key), now)
}

pub spec fn Incident.can_try_later(self, key: StepKey, now: Int) -> Bool {
  @duties.get(key) is some(duty)
    and duty.step.kind is :notice | :utility | :courtesy
    and duty.due is some(due)
    and due <= now
}

pub spec fn Incident.is_put_off(self, before: Incident, key: StepKey, now: Int) -> Bool {
  @differs_only_in(key, before)
    and before.duties.get(key) is some(was)
    and @duties.get(key) is some(duty)
    and duty.is_retry_of(was, @start_of(key), now)
}

pub spec fn Incident.is_called(self, before: Incident, key: StepKey, now: Int) -> Bool {
  @differs_only_in(key, before)
    and before.duties.get(key) is some(was)
    and @duties.get(key) is some(duty)
    and duty.answers == was.answers
    and duty.tries == was.tries
    and duty.due == min(was.due else now, now)
    and duty.own_due() == was.own_due()
}

pub spec fn Incident.can_answer(self, key: StepKey, unit: Str, now: Int) -> Bool {
  @crew.has(unit)
    and @duties.get(key) is some(duty)
    and duty.step.kind == :roll_call
    and duty.due is some(due)
    and due <= now
}

// Whether this roll call is open, and has yet to hear from the unit.
pub spec fn Incident.waits_for(self, key: StepKey, unit: Str, now: Int) -> Bool {
  @can_answer(key, unit, now) and @duties.get(key) is some(duty) and not duty.answers.has(unit)
}

// Whether any open roll call has yet to hear from the unit.
pub spec fn Incident.misses(self, unit: Str, now: Int) -> Bool {
  any key, _ in @duties { @waits_for(key, unit, now) }
}

// Whether any open roll call has yet to hear from any unit.
pub spec fn Incident.awaits_answers(self, now: Int) -> Bool {
  any _, duty in @duties {
    duty.step.kind == :roll_call
      and duty.is_due(now)
      and (any unit in @crew { not duty.answers.has(unit) })
  }
}

// It counts on this roll call, and if that's the mayday's, on each other that's open.
pub spec fn Incident.is_answered(
  self,
  before: Incident,
  key: StepKey,
  unit: Str,
  has_answered: Bool,
  now: Int,
) -> Bool {
  @has_header_of(before)
    and @crew == before.crew
    and (every other, _ in @duties { before.duties.has(other) })
    and (every other, was in before.duties {
      @duties.get(other) is some(duty)
        and if other == key or (key.mayday == :roll_call and before.can_answer(other, unit, now)) {
          duty.is_answered(was, unit, has_answered, now)
        } else {
          identical(duty, was)
        }
    })
}

pub spec fn Incident.is_amended(self, before: Incident, name: Str, channel: Str) -> Bool {
  @name == name
    and @channel == channel
    and @mode == before.mode
    and @start == before.start
    and @crew == before.crew
    and @duties == before.duties
    and @mayday == before.mayday
}

pub spec fn Incident.is_assigned(self, before: Incident, unit: Str) -> Bool {
  @has_header_of(before)
    and @duties == before.duties
    and (every other: Text {
      @crew.has(other) == (other == unit or before.crew.has(other))
    })
}

// The unit's answers go with it, and everyone else's stay.
pub spec fn Incident.is_released(self, before: Incident, unit: Str) -> Bool {
  @has_header_of(before)
    and (every other: Text {
      @crew.has(other) == (other != unit and before.crew.has(other))
    })
    and (every key, _ in @duties { before.duties.has(key) })
    and (every key, was in before.duties {
      @duties.get(key) is some(duty)
        and duty.step == was.step
        and duty.origin == was.origin
        and duty.due == was.due
        and duty.asked == was.asked
        and duty.tries == was.tries
        and (every other: Text {
          duty.answers.get(other) == (if other == unit { none } else { was.answers.get(other) })
        })
    })
}

spec fn Incident.has_header_of(self, before: Incident) -> Bool {
  @name == before.name
    and @channel == before.channel
    and @mode == before.mode
    and @start == before.start
    and @mayday == before.mayday
}

// Whether all is as it was, apart from this one duty's deadline, answers and tries.
spec fn Incident.differs_only_in(self, key: StepKey, before: Incident) -> Bool {
  @has_header_of(before)
    and @crew == before.crew
    and @duties.get(key)?.step == before.duties.get(key)?.step
    and @duties.get(key)?.origin == before.duties.get(key)?.origin
    and (every other: StepKey {
      other == key or @duties.get(other) == before.duties.get(other)
    })
}
