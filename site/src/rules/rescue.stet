// Running an incident's mayday.
part of incident

// Declares a mayday, or adds to the one that's under way. `unit` is none if it's unknown.
pub fn Incident.declare_mayday(edit self, unit: Text?, now: Int) {
  claim succeeds == (old self).can_declare(unit)
  claim if fails { identical(self, old self) } else { @is_declared(old self, unit, now) }

  if unit is some(named) and not @crew.has(named) { fail Refusal.not_assigned }
  for key, edit duty in @duties { ask_afresh(edit duty, key, now) }
  if @mayday is none {
    for call in MaydayCall.all { @duties[call.key()] = Duty(call.step(), now, now, :mayday) }
  }

  prove every key, was in old @duties {
    @duties.get(key) is some(duty) and is_asked_afresh(duty, was, key, now)
  }

  prove every key, duty in @duties {
    (old @duties).has(key) or (key.mayday is some(call) and is_first_call(duty, call, now))
  }

  var mayday = @mayday else Mayday { declared: now }
  if unit is some(named) and not mayday.units.has(named) { mayday.units.push(named) }
  @mayday = mayday
}

fn ask_afresh(edit duty: Duty, key: StepKey, now: Int) {
  claim is_asked_afresh(duty, old duty, key, now)

  duty.answers.clear()
  if key.mayday is some(:emergency_traffic | :roll_call) { duty.call_now(now) }
}

pub fn Incident.clear_mayday(edit self) {
  claim succeeds == (old self).can_clear()
  claim if fails { identical(self, old self) } else { @is_cleared(old self) }

  if @mayday is none { fail Refusal.no_mayday }
  if @has_open_mayday_roll() { fail Refusal.mayday_roll_open }
  @duties.retain((key, _) => key.mayday is none)
  @mayday = none
}

pub fn Incident.has_open_mayday_roll(self) -> Bool {
  @duties.get(MaydayCall.roll_call.key()) is some(roll) and roll.due is not none
}

// The units in trouble, in the order declared.
pub fn Incident.in_trouble(self) -> List<Text> {
  claim result == (@mayday?.units else [])

  if @mayday is some(mayday) { mayday.units } else { [] }
}

// The time that a duty's marks are counted from.
pub fn Incident.start_of(self, key: StepKey) -> Int {
  claim if key.mayday is none { result == @start }
  claim if key.mayday is not none and @mayday is some(mayday) { result == mayday.declared }

  if key.mayday is not none and @mayday is some(mayday) { mayday.declared } else { @start }
}

pub spec fn Incident.can_declare(self, unit: Text?) -> Bool {
  if unit is some(named) { @crew.has(named) }
}

// Every answer is taken back, and the first two calls are due. A mayday that was under way keeps
// its clock, its marks and the units that it had.
pub spec fn Incident.is_declared(self, before: Incident, unit: Text?, now: Int) -> Bool {
  had = before.in_trouble()
  @differs_only_in_calls(before)
    and @mayday is some(mayday)
    and mayday.declared == (before.mayday?.declared else now)
    and (if unit is some(named) and not had.has(named) {
      mayday.units == had + [named]
    } else {
      mayday.units == had
    })
    and (every key, was in before.duties {
      @duties.get(key) is some(duty) and is_asked_afresh(duty, was, key, now)
    })
    and (every key, duty in @duties {
      before.duties.has(key) or (key.mayday is some(call) and is_first_call(duty, call, now))
    })
}

spec fn is_asked_afresh(duty: Duty, was: Duty, key: StepKey, now: Int) -> Bool {
  duty.step == was.step
    and duty.origin == was.origin
    and duty.tries == was.tries
    and duty.answers.is_empty()
    and if key.mayday is some(:emergency_traffic | :roll_call) {
      duty.due == min(was.due else now, now) and duty.own_due() == was.own_due()
    } else {
      duty.due == was.due and duty.asked == was.asked
    }
}

// Claims say this and don't read the calls' steps, so that a slip there isn't in them too.
spec fn is_first_call(duty: Duty, call: MaydayCall, now: Int) -> Bool {
  duty.origin == :mayday
    and duty.is_new(now, now)
    and duty.step.route == :incident_channel
    and is_safety(duty.step)
    and (duty.step.kind == :roll_call) == (call == :roll_call)
    and duty.step.timing.first == (if call == :time { 5 } else { 0 })
    and (if call == :time { duty.step.timing.repeat == 5 } else { duty.step.timing.repeat is none })
}

pub spec fn Incident.can_clear(self) -> Bool {
  @mayday is not none
    and (every key, duty in @duties {
      if key.mayday == :roll_call { duty.due is none }
    })
}

// The mayday's calls go, and every other is just as it was.
pub spec fn Incident.is_cleared(self, before: Incident) -> Bool {
  @differs_only_in_calls(before)
    and @mayday is none
    and (every key: StepKey {
      if key.mayday is none {
        @duties.get(key) == before.duties.get(key)
      } else {
        not @duties.has(key)
      }
    })
}

spec fn Incident.differs_only_in_calls(self, before: Incident) -> Bool {
  identical(self, Incident { ..before, duties: @duties, mayday: @mayday })
}
