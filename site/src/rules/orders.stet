// When each order is allowed and what it does, and the harms that none of them may do.
part of desk

pub spec fn Desk.allows(self, order: Order, clocks: Clocks) -> Bool {
  match order {
    :start(_, _) | :clear_practice => true
    :complete(id) =>
      @incidents.get(id.incident) is some(it) and it.can_complete(id.step, time_at(it.mode, clocks))
    :call_now(id) => @incidents.get(id.incident) is some(it) and it.duties.has(id.step)
    :answer(id, unit, _) => @incidents.get(id.incident) is some(it)
      and it.can_answer(id.step, unit, time_at(it.mode, clocks))
    :assign(number, _) | :release(number, _) => @incidents.has(number)
    :amend(number, _, _) | :upgrade(number, _) => @incidents.has(number)
    :join(kept, other) => kept != other
      and @incidents.get(kept) is some(one)
      and @incidents.get(other) is some(two)
      and one.mode == two.mode
    :end(number) =>
      @incidents.get(number) is some(it) and not it.awaits_answers(time_at(it.mode, clocks))
  }
}

// Whether this desk is what the order makes of `before`.
pub spec fn Desk.follows(self, before: Desk, order: Order, clocks: Clocks) -> Bool {
  @next_number == before.next_number + (if order is :start(_, _) { 1 } else { 0 })
    and (every number: Int {
      match (before.incidents.get(number), @incidents.get(number)) {
        (none, none) => not (order is :start(_, _) and number == before.next_number)
        (none, some(new)) => number == before.next_number
          and order is :start(report, procedure)
          and new.is_started(report, procedure, time_at(report.mode, clocks))
        (some(was), none) => closes(order, number, was)
        (some(was), some(it)) => not closes(order, number, was)
          and if changes(order, number) {
            is_changed(it, was, order, before, time_at(was.mode, clocks))
          } else {
            identical(it, was)
          }
      }
    })
}

spec fn closes(order: Order, number: Int, incident: Incident) -> Bool {
  match order {
    :end(closed) | :join(_, closed) => closed == number
    :clear_practice => incident.mode == :practice
    else => false
  }
}

spec fn changes(order: Order, number: Int) -> Bool {
  match order {
    :complete(id) | :call_now(id) | :answer(id, _, _) => id.incident == number
    :assign(changed, _) | :release(changed, _) | :amend(changed, _, _) => changed == number
    :upgrade(changed, _) | :join(changed, _) => changed == number
    :start(_, _) | :end(_) | :clear_practice => false
  }
}

spec fn is_changed(it: Incident, was: Incident, order: Order, before: Desk, now: Int) -> Bool {
  match order {
    :complete(id) => it.is_completed(was, id.step, now)
    :call_now(id) => it.is_called(was, id.step, now)
    :answer(id, unit, has_answered) => it.is_answered(was, id.step, unit, has_answered, now)
    :assign(_, unit) => it.is_assigned(was, unit)
    :release(_, unit) => it.is_released(was, unit)
    :amend(_, name, channel) => it.is_amended(was, name, channel)
    :upgrade(_, procedure) => it.is_upgraded(was, procedure, now)
    :join(_, other) => before.incidents.get(other) is some(absorbed)
      and it.is_joined(was, absorbed, channel_change(other, absorbed, was.channel), now)
    :start(_, _) | :end(_) | :clear_practice => false
  }
}

// A roll call that a unit hasn't answered goes on waiting for it, here or at the incident that this
// one is joined to, until it's heard or released.
pub spec fn Desk.forgets_no_unit(self, before: Desk, order: Order, clocks: Clocks) -> Bool {
  every number, was in before.incidents {
    now = time_at(was.mode, clocks)
    every key, _ in was.duties {
      every unit in was.crew {
        if waits_for(was, key, unit, now) and not clears(order, was) {
          order == :answer(PromptId { incident: number, step: key }, unit, true)
            or order == :release(number, unit)
            or before.joins_in_answer(order, number, key, unit)
            or (@incidents.get(heir(order, number)) is some(it) and waits_for(it, key, unit, now))
        }
      }
    }
  }
}

// A call that's owed is still owed, and no later, until it's made or its incident is ended.
pub spec fn Desk.drops_no_call(self, before: Desk, order: Order) -> Bool {
  every number, was in before.incidents {
    every key, duty in was.duties {
      if duty.due is some(due) and not clears(order, was) {
        order == :complete(PromptId { incident: number, step: key })
          or order == :end(number)
          or (@incidents.get(heir(order, number)) is some(it)
            and it.mode == was.mode
            and it.duties.get(key) is some(kept)
            and kept.due is some(kept_due)
            and kept_due <= due)
      }
    }
  }
}

spec fn waits_for(incident: Incident, key: StepKey, unit: Str, now: Int) -> Bool {
  incident.can_answer(key, unit, now) and not incident.duties[key].answers.has(unit)
}

// Whether the order joins this incident with one at which the unit has answered the same roll call.
spec fn Desk.joins_in_answer(self, order: Order, number: Int, key: StepKey, unit: Str) -> Bool {
  order is :join(kept, other)
    and (number == kept or number == other)
    and @incidents.get(if number == kept { other } else { kept }) is some(partner)
    and partner.duties.get(key) is some(duty)
    and duty.answers.has(unit)
}

spec fn clears(order: Order, incident: Incident) -> Bool {
  order is :clear_practice and incident.mode == :practice
}

// The number that an incident goes on under.
spec fn heir(order: Order, number: Int) -> Int {
  if order is :join(kept, other) and other == number { kept } else { number }
}
