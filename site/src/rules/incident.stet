// An incident: its clock, its crew and the duties that its procedures have put on the dispatcher.
import json { Json }
import unicode
import ./duty { Duty, Origin, is_sooner }
import ./mayday { Mayday, MaydayCall }
import ./procedure { Procedure, Step, StepKey, is_mark, is_safety }

part joining
part outcomes
part rescue

pub type Mode = live | practice

// What a dispatcher knows about an incident when she starts it. `start` is on its mode's clock.
pub data Report { name: Text, mode: Mode, channel: Text, start: Int, crew: List<Text> }

// Why a change was refused, in the words that the dispatcher sees.
pub table Refusal  | message: Str {
  no_such_incident | "That incident is no longer open."
  no_such_step     | "That step isn't part of this incident."
  not_due          | "That call isn't due, or has already been made."
  unanswered       | "A roll call is still waiting for answers."
  not_assigned     | "That unit isn't assigned to this incident."
  mixed_modes      | "Practice can't be joined to a live incident."
  same_incident    | "An incident can't be joined to itself."
  mayday_ended     | "An incident can't end until its mayday is cleared."
  mayday_joined    | "This incident has a mayday, so its crew can't be moved. Join the other into it."
  in_trouble       | "A unit in trouble can't be released until the mayday is cleared."
  no_mayday        | "That incident has no mayday."
  mayday_roll_open | "A mayday can't be cleared until the Mayday roll call is closed."
  held             | "That call is held while a mayday has its channel."
  cannot_wait      | "A roll call or a safety check can't be put off."
}

// Only the functions here can change an incident, so their claims cover every change.
pub type Incident {
  pub readonly name: Text,
  pub readonly channel: Text,
  pub readonly mode: Mode,
  pub readonly start: Int,
  pub readonly procedures: List<Text> = [],
  pub readonly crew: Set<Text>,
  pub readonly duties: Map<StepKey, Duty> = Map(),
  pub readonly mayday: Mayday? = none,
}
  // No step is listed twice.
  claim every key, duty in @duties {
    key.kind == duty.step.kind and match key.mayday {
      none => key.title == unicode.name_key(duty.step.title)
      some(call) => key == call.key()
    }
  }
  // An answer belongs to a roll call, and goes when its unit is released.
  claim every _, duty in @duties {
    every unit, _ in duty.answers { duty.is_roll_call() and @crew.has(unit) }
  }
  // A step that repeats is never finished.
  claim every _, duty in @duties { duty.due is not none or duty.step.timing.repeat is none }
  // An answer that was given before a roll call came due doesn't count for it.
  claim every _, duty in @duties {
    every _, heard in duty.answers { duty.due is some(due) and due <= heard }
  }
  // It has a mayday's three calls just while it has a mayday.
  claim every call in MaydayCall.all { @duties.has(call.key()) == (@mayday is not none) }
  // A unit in trouble is still assigned, so its mayday's roll call can't close without it.
  claim if @mayday is some(mayday) {
    every unit in mayday.units { @crew.has(unit) }
  }
  // These hold of any method that's added later, too.
  claim every method { @mode == old @mode }
  claim every method except [amend] { @name == old @name and @channel == old @channel }
  claim every method except [absorb] { @start == old @start }
  claim every method except [declare_mayday, clear_mayday] { @mayday == old @mayday }
  claim every method except [complete, try_later, clear_mayday] { keeps_deadlines(self, old self) }
  claim every method except [release] { @crew.has_all(old @crew) }
  claim every method except [set_answer, absorb] { adds_no_answers(self, old self) }

pub Incident is Json

pub fn Incident.new(report: Report, procedure: Procedure, now: Int) -> Incident {
  claim result.is_started(report, procedure, now)

  var incident = Incident {
    name: report.name,
    channel: report.channel,
    mode: report.mode,
    start: report.start,
    crew: Set.of(report.crew),
  }

  incident.upgrade(procedure, now)
  incident
}

// Follows `procedure` from now on, as well as those that the incident already follows.
pub fn Incident.upgrade(edit self, procedure: Procedure, now: Int) {
  claim @is_upgraded(old self, procedure, now)

  for step in procedure.steps { @add_if_lacking(step, now, :procedure) }
  if not @procedures.has(procedure.name) { @procedures.push(procedure.name) }
}

pub fn Incident.add_if_lacking(edit self, step: Step, now: Int, origin: Origin) {
  if not @duties.has(step.key()) { @duties[step.key()] = Duty(step, @start, now, origin) }
}

// The procedure's steps that repeat more often than the incident's own, or that start sooner than
// one that isn't done. An upgrade keeps the incident's timing, so its preview warns of these.
pub fn Incident.stricter_steps(self, procedure: Procedure) -> List<Step> {
  claim result == procedure.steps.filter(step => @is_laxer_than(step))

  procedure.steps.filter(step => {
    own = @duties.get(step.key()) else return false
    starts_sooner = own.due is not none and step.timing.first < own.step.timing.first
    starts_sooner or own.step.timing.stricter(step.timing).repeat != own.step.timing.repeat
  })
}

// The units that this step is waiting for. There are none unless it's a roll call that's open.
pub fn Incident.missing_from_open_roll(self, key: StepKey, now: Int) -> List<Text> {
  claim every unit: Text { result.has(unit) == @waits_for(key, unit, now) }

  duty = @duties.get(key) else return []
  @crew.keys().filter(unit => duty.is_open_for(unit, now))
}

pub fn Incident.missing_from_any_open_roll(self, now: Int) -> List<Text> {
  claim every unit: Text { result.has(unit) == @misses(unit, now) }
  claim result.is_empty() == not @awaits_answers(now)

  @crew.keys().filter(unit => @duties.any((_, duty) => duty.is_open_for(unit, now)))
}

// Records that a call was made, or closes a roll call.
pub fn Incident.complete(edit self, key: StepKey, now: Int) {
  claim succeeds == (old self).can_complete(key, now)
  claim if fails { identical(self, old self) } else { @is_completed(old self, key, now) }

  // However late this call was, the next is due on one of the step's marks, and none is skipped.
  // Only an early check can be followed by the deadline that it had, which a join may have set.
  claim if succeeds {
    @duties.get(key) is some(duty)
      and duty.step == (old @duties)[key].step
      and duty.answers.is_empty()
      and match duty.due {
        none => duty.step.timing.repeat is none
        some(next) => (is_mark(duty.step.timing, next - @start_of(key))
            or (is_safety(duty.step) and next == (old @duties)[key].own_due()))
          and (duty.step.timing.repeat is none
            or (every mark: Int {
              if mark > now and is_mark(duty.step.timing, mark - @start_of(key)) { next <= mark }
            }))
      }
  }

  duty = @duties.get(key) else fail Refusal.no_such_step
  if not duty.is_due(now) { fail Refusal.not_due }
  if not @missing_from_open_roll(key, now).is_empty() { fail Refusal.unanswered }
  @duties[key] = duty.made(@start_of(key), now)
}

// Records that nobody answered a call, which is still owed.
pub fn Incident.try_later(edit self, key: StepKey, now: Int) {
  claim succeeds == (old self).can_try_later(key, now)
  claim if fails { identical(self, old self) } else { @is_put_off(old self, key, now) }

  start = @start_of(key)
  edit duty = @duties.get(key) else fail Refusal.no_such_step
  if not duty.step.can_wait() { fail Refusal.cannot_wait }
  if not duty.is_due(now) { fail Refusal.not_due }
  duty.try_later(start, now)
}

// Makes a step due at once, as when Command asks for a roll call. Its marks stay where they are.
pub fn Incident.call_now(edit self, key: StepKey, now: Int) {
  claim succeeds == (old @duties).has(key)
  claim if fails { identical(self, old self) } else { @is_called(old self, key, now) }

  edit duty = @duties.get(key) else fail Refusal.no_such_step
  duty.call_now(now)
}

// Whether everything that `before` was waiting for is still owed, and no later than it was.
pub spec fn keeps_deadlines(after: Incident, before: Incident) -> Bool {
  every key, duty in before.duties {
    if duty.due is some(due) {
      after.duties.get(key) is some(kept) and kept.due is some(kept_due) and kept_due <= due
    }
  }
}

spec fn adds_no_answers(after: Incident, before: Incident) -> Bool {
  every key, duty in after.duties {
    every unit, _ in duty.answers {
      before.duties.get(key) is some(was) and was.answers.has(unit)
    }
  }
}

// Records a unit's answer to a roll call that's open, or takes back one that was a slip. On the
// Mayday roll call, that does the same on every other that's open.
pub fn Incident.set_answer(edit self, key: StepKey, unit: Str, has_answered: Bool, now: Int) {
  claim succeeds == (old self).can_answer(key, unit, now)
  claim if fails { identical(self, old self) }
  claim if succeeds { @is_answered(old self, key, unit, has_answered, now) }

  // It answers for no other unit, and only the Mayday roll call answers for another roll call.
  claim every other_key, duty in @duties {
    every other, _ in duty.answers {
      (other == unit and (other_key == key or key.mayday == :roll_call))
        or (old @duties)[other_key].answers.has(other)
    }
  }

  if not @crew.has(unit) { fail Refusal.not_assigned }
  asked = @duties.get(key) else fail Refusal.no_such_step
  if not asked.is_open_roll_call(now) { fail Refusal.not_due }
  for other, edit duty in @duties {
    if other == key or (key.mayday == :roll_call and duty.is_open_roll_call(now)) {
      duty.set_answer(unit, has_answered, now)
    }
  }

  prove every other, was in old @duties {
    @duties.get(other) is some(duty)
      and if other == key or (key.mayday == :roll_call and was.is_open_roll_call(now)) {
        duty.is_answered(was, unit, has_answered, now)
      } else {
        identical(duty, was)
      }
  }
}

pub fn Incident.amend(edit self, name: Str, channel: Str) {
  claim @is_amended(old self, name, channel)

  @name = name
  @channel = channel
}

pub fn Incident.assign(edit self, unit: Str) {
  claim @is_assigned(old self, unit)

  // A unit that arrives, or comes back, owes an answer to any roll call that's open.
  claim (old @crew).has(unit) or (every _, duty in @duties { not duty.answers.has(unit) })

  @crew.add(unit)
}

pub fn Incident.release(edit self, unit: Str) {
  claim fails == (old self).in_trouble().has(unit)
  claim if fails { identical(self, old self) } else { @is_released(old self, unit) }

  if @in_trouble().has(unit) { fail Refusal.in_trouble }
  for _, edit duty in @duties { duty.answers.swap_remove(unit) }
  @crew.retain(other => other != unit)
}
