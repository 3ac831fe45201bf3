// What each change to an incident does, said once, so that its methods and the desk's orders are
// held to the same words.
part of incident

// It owes just the procedure's steps, each at its first mark, or at once if that has passed.
pub spec fn Incident.is_started(self, report: Report, procedure: Procedure, now: Int) -> Bool {
  @name == report.name
    and @channel == report.channel
    and @mode == report.mode
    and @start == report.start
    and @mayday is none
    and (every unit: Text { @crew.has(unit) == report.crew.has(unit) })
    and (every step in procedure.steps { @duties.has(step.key()) })
    and (every _, duty in @duties { duty.is_from(procedure) and duty.is_new(@start, now) })
}

// Every step that it had is just as it was, whether that's waiting, half answered or done. It has
// all of the procedure's steps, and nothing else is new.
pub spec fn Incident.is_upgraded(self, before: Incident, procedure: Procedure, now: Int) -> Bool {
  @has_header_of(before)
    and @crew == before.crew
    and (every key, duty in before.duties { @duties.get(key) == duty })
    and (every step in procedure.steps { @duties.has(step.key()) })
    and (every key, duty in @duties {
      before.duties.has(key) or (duty.is_from(procedure) and duty.is_new(@start, now))
    })
}

// Whether it has this step, but repeats it less often, or starts it later and has yet to finish it.
spec fn Incident.is_laxer_than(self, step: Step) -> Bool {
  duty = @duties.get(step.key()) else return false
  own = duty.step.timing
  (duty.due is not none and step.timing.first < own.first)
    or (step.timing.repeat is some(wanted) and (if own.repeat is some(kept) { wanted < kept }))
}

pub spec fn Incident.can_complete(self, key: StepKey, now: Int) -> Bool {
  @duties.get(key) is some(duty)
    and duty.due is some(due)
    and due <= now
    and (duty.step.kind != :roll_call or (every unit in @crew { duty.answers.has(unit) }))
}

pub spec fn Incident.is_completed(self, before: Incident, key: StepKey, now: Int) -> Bool {
  @differs_only_in(key, before)
    and before.duties.get(key) is some(was)
    and @duties.get(key) is some(duty)
    and duty.answers.is_empty()
    and duty.asked is none
    and duty.tries == 0
    and was.is_followed_by(duty.due, @start_of(key), now)
}

pub spec fn Incident.can_try_later(self, key: StepKey, now: Int) -> Bool {
  @duties.get(key) is some(duty)
    and duty.step.kind is :notice | :utility | :courtesy
    and duty.due is some(due)
    and due <= now
}

pub spec fn Incident.is_put_off(self, before: Incident, key: StepKey, now: Int) -> Bool {
  @differs_only_in(key, before)
    and before.duties.get(key) is some(was)
    and @duties.get(key) is some(duty)
    and duty.is_retry_of(was, @start_of(key), now)
}

pub spec fn Incident.is_called(self, before: Incident, key: StepKey, now: Int) -> Bool {
  @differs_only_in(key, before)
    and before.duties.get(key) is some(was)
    and @duties.get(key) is some(duty)
    and duty.answers == was.answers
    and duty.tries == was.tries
    and duty.due == min(was.due else now, now)
    and duty.own_due() == was.own_due()
}

pub spec fn Incident.can_answer(self, key: StepKey, unit: Str, now: Int) -> Bool {
  @crew.has(unit)
    and @duties.get(key) is some(duty)
    and duty.step.kind == :roll_call
    and duty.due is some(due)
    and due <= now
}

// Whether this roll call is open, and has yet to hear from the unit.
pub spec fn Incident.waits_for(self, key: StepKey, unit: Str, now: Int) -> Bool {
  @can_answer(key, unit, now) and @duties.get(key) is some(duty) and not duty.answers.has(unit)
}

// Whether any open roll call has yet to hear from the unit.
pub spec fn Incident.misses(self, unit: Str, now: Int) -> Bool {
  any key, _ in @duties { @waits_for(key, unit, now) }
}

// Whether any open roll call has yet to hear from any unit.
pub spec fn Incident.awaits_answers(self, now: Int) -> Bool {
  any _, duty in @duties {
    duty.step.kind == :roll_call
      and duty.is_due(now)
      and (any unit in @crew { not duty.answers.has(unit) })
  }
}

// It counts on this roll call, and if that's the mayday's, on each other that's open.
pub spec fn Incident.is_answered(
  self,
  before: Incident,
  key: StepKey,
  unit: Str,
  has_answered: Bool,
  now: Int,
) -> Bool {
  @has_header_of(before)
    and @crew == before.crew
    and (every other, _ in @duties { before.duties.has(other) })
    and (every other, was in before.duties {
      @duties.get(other) is some(duty)
        and if other == key or (key.mayday == :roll_call and before.can_answer(other, unit, now)) {
          duty.is_answered(was, unit, has_answered, now)
        } else {
          identical(duty, was)
        }
    })
}

pub spec fn Incident.is_amended(self, before: Incident, name: Str, channel: Str) -> Bool {
  @name == name
    and @channel == channel
    and @mode == before.mode
    and @start == before.start
    and @crew == before.crew
    and @duties == before.duties
    and @mayday == before.mayday
}

pub spec fn Incident.is_assigned(self, before: Incident, unit: Str) -> Bool {
  @has_header_of(before)
    and @duties == before.duties
    and (every other: Text {
      @crew.has(other) == (other == unit or before.crew.has(other))
    })
}

// The unit's answers go with it, and everyone else's stay.
pub spec fn Incident.is_released(self, before: Incident, unit: Str) -> Bool {
  @has_header_of(before)
    and (every other: Text {
      @crew.has(other) == (other != unit and before.crew.has(other))
    })
    and (every key, _ in @duties { before.duties.has(key) })
    and (every key, was in before.duties {
      @duties.get(key) is some(duty)
        and duty.step == was.step
        and duty.origin == was.origin
        and duty.due == was.due
        and duty.asked == was.asked
        and duty.tries == was.tries
        and (every other: Text {
          duty.answers.get(other) == (if other == unit { none } else { was.answers.get(other) })
        })
    })
}

// Whether this is the two reports joined, with `extra` as a Move crew call if neither has that
// step.
pub spec fn Incident.is_joined(
  self,
  kept: Incident,
  other: Incident,
  extra: Step?,
  now: Int,
) -> Bool {
  @name == kept.name
    and @channel == kept.channel
    and @mode == kept.mode
    and @mayday == kept.mayday
    and @start == min(kept.start, other.start)
    and (every unit: Text {
      @crew.has(unit) == (kept.crew.has(unit) or other.crew.has(unit))
    })
    and (every key: StepKey {
      if extra is some(step)
          and key == step.key()
          and not kept.duties.has(key)
          and not other.duties.has(key) {
        @duties.get(key) is some(duty)
          and duty.step == step
          and duty.is_new(@start, now)
          and duty.origin is :join(crew)
          and crew == other.crew.keys()
      } else {
        is_combined(@duties.get(key), key, kept, other, now)
      }
    })
}

spec fn is_combined(
  joined: Duty?,
  key: StepKey,
  own: Incident,
  theirs: Incident,
  now: Int,
) -> Bool {
  duty = joined else return not own.duties.has(key) and not theirs.duties.has(key)
  (every unit: Text {
    is_sooner(
      duty.answers.get(unit),
      standing_answer(own, theirs, key, unit, now),
      standing_answer(theirs, own, key, unit, now),
    )
  })
    and match (own.duties.get(key), theirs.duties.get(key)) {
      (some(one), some(other)) => duty.combines(one, other)
      (some(only), none) if key.mayday is not none =>
        identical(duty, Duty { ..only, answers: duty.answers })
      (some(only), none) =>
        duty.carries(Duty { ..only, answers: duty.answers }, own.start, theirs.start, now)
      (none, some(only)) =>
        duty.carries(Duty { ..only, answers: duty.answers }, theirs.start, own.start, now)
      (none, none) => false
    }
}

// When the unit answered this roll call of `report`. That doesn't stand if any roll call of the
// partner is waiting for it, since it may have answered before it went missing.
spec fn standing_answer(
  report: Incident,
  partner: Incident,
  key: StepKey,
  unit: Str,
  now: Int,
) -> Int? {
  if partner.misses(unit, now) { return none }
  (try report.duties.get(key)).answers.get(unit)
}

pub spec fn Incident.can_declare(self, unit: Text?) -> Bool {
  if unit is some(named) { @crew.has(named) }
}

// Every answer is taken back, and the first two calls are due. A mayday that was under way keeps
// its clock, its marks and the units that it had.
pub spec fn Incident.is_declared(self, before: Incident, unit: Text?, now: Int) -> Bool {
  had = before.in_trouble()
  @differs_only_in_calls(before)
    and @mayday is some(mayday)
    and mayday.declared == (before.mayday?.declared else now)
    and (if unit is some(named) and not had.has(named) {
      mayday.units == had + [named]
    } else {
      mayday.units == had
    })
    and (every key, was in before.duties {
      @duties.get(key) is some(duty) and is_asked_afresh(duty, was, key, now)
    })
    and (every key, duty in @duties {
      before.duties.has(key) or (key.mayday is some(call) and is_first_call(duty, call, now))
    })
}

spec fn is_asked_afresh(duty: Duty, was: Duty, key: StepKey, now: Int) -> Bool {
  duty.step == was.step
    and duty.origin == was.origin
    and duty.tries == was.tries
    and duty.answers.is_empty()
    and if key.mayday is some(:emergency_traffic | :roll_call) {
      duty.due == min(was.due else now, now) and duty.own_due() == was.own_due()
    } else {
      duty.due == was.due and duty.asked == was.asked
    }
}

// Claims say this and don't read the calls' steps, so that a slip there isn't in them too.
spec fn is_first_call(duty: Duty, call: MaydayCall, now: Int) -> Bool {
  duty.origin == :mayday
    and duty.is_new(now, now)
    and duty.step.route == :incident_channel
    and is_safety(duty.step)
    and (duty.step.kind == :roll_call) == (call == :roll_call)
    and duty.step.timing.first == (if call == :time { 5 } else { 0 })
    and (if call == :time { duty.step.timing.repeat == 5 } else { duty.step.timing.repeat is none })
}

pub spec fn Incident.can_clear(self) -> Bool {
  @mayday is not none
    and (every key, duty in @duties {
      if key.mayday == :roll_call { duty.due is none }
    })
}

// The mayday's calls go, and every other is just as it was.
pub spec fn Incident.is_cleared(self, before: Incident) -> Bool {
  @differs_only_in_calls(before)
    and @mayday is none
    and (every key: StepKey {
      if key.mayday is none {
        @duties.get(key) == before.duties.get(key)
      } else {
        not @duties.has(key)
      }
    })
}

spec fn Incident.has_header_of(self, before: Incident) -> Bool {
  @name == before.name
    and @channel == before.channel
    and @mode == before.mode
    and @start == before.start
    and @mayday == before.mayday
}

// Whether all is as it was, apart from this one duty's deadline, answers and tries.
spec fn Incident.differs_only_in(self, key: StepKey, before: Incident) -> Bool {
  @has_header_of(before)
    and @crew == before.crew
    and @duties.get(key)?.step == before.duties.get(key)?.step
    and @duties.get(key)?.origin == before.duties.get(key)?.origin
    and (every other: StepKey {
      other == key or @duties.get(other) == before.duties.get(other)
    })
}

spec fn Incident.differs_only_in_calls(self, before: Incident) -> Bool {
  identical(self, Incident { ..before, duties: @duties, mayday: @mayday })
}
