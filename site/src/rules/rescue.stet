// Running an incident's mayday.
part of incident

// Declares a mayday, or adds to the one that's under way. `unit` is none if it's unknown.
pub fn Incident.declare_mayday(edit self, unit: Text?, now: Int) {
  claim succeeds == (old self).can_declare(unit)
  claim if fails { identical(self, old self) } else { @is_declared(old self, unit, now) }

  if unit is some(named) and not @crew.has(named) { fail Refusal.not_assigned }
  for key, edit duty in @duties { ask_afresh(edit duty, key, now) }
  if @mayday is none {
    for call in MaydayCall.all { @duties[call.key()] = Duty(call.step(), now, now, :mayday) }
  }

  prove every key, was in old @duties {
    @duties.get(key) is some(duty) and is_asked_afresh(duty, was, key, now)
  }

  prove every key, duty in @duties {
    (old @duties).has(key) or (key.mayday is some(call) and is_first_call(duty, call, now))
  }

  var mayday = @mayday else Mayday { declared: now }
  if unit is some(named) and not mayday.units.has(named) { mayday.units.push(named) }
  @mayday = mayday
}

fn ask_afresh(edit duty: Duty, key: StepKey, now: Int) {
  claim is_asked_afresh(duty, old duty, key, now)

  duty.answers.clear()
  if key.mayday is some(:emergency_traffic | :roll_call) { duty.call_now(now) }
}

pub fn Incident.clear_mayday(edit self) {
  claim succeeds == (old self).can_clear()
  claim if fails { identical(self, old self) } else { @is_cleared(old self) }

  if @mayday is none { fail Refusal.no_mayday }
  if @has_open_mayday_roll() { fail Refusal.mayday_roll_open }
  @duties.retain((key, _) => key.mayday is none)
  @mayday = none
}

pub fn Incident.has_open_mayday_roll(self) -> Bool {
  @duties.get(MaydayCall.roll_call.key()) is some(roll) and roll.due is not none
}

// The units in trouble, in the order declared.
pub fn Incident.in_trouble(self) -> List<Text> {
  claim result == (@mayday?.units else [])

  if @mayday is some(mayday) { mayday.units } else { [] }
}

// The time that a duty's marks are counted from.
pub fn Incident.start_of(self, key: StepKey) -> Int {
  claim if key.mayday is none { result == @start }
  claim if key.mayday is not none and @mayday is some(mayday) { result == mayday.declared }

  if key.mayday is not none and @mayday is some(mayday) { mayday.declared } else { @start }
}
