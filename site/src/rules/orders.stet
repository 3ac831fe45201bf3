// When each order is allowed, and what it does.
part of desk

pub spec fn Desk.allows(self, order: Order, clocks: Clocks) -> Bool {
  match order {
    :start(_, _) | :clear_practice => true
    :complete(id) => @incidents.get(id.incident) is some(it)
      and it.can_complete(id.step, time_at(it.mode, clocks))
      and not @withholds(id)
    :no_answer(id) => @incidents.get(id.incident) is some(it)
      and it.can_try_later(id.step, time_at(it.mode, clocks))
      and not @withholds(id)
    :call_now(id) => @incidents.get(id.incident) is some(it) and it.duties.has(id.step)
    :answer(id, unit, _) => @incidents.get(id.incident) is some(it)
      and it.can_answer(id.step, unit, time_at(it.mode, clocks))
    :assign(number, _) => @incidents.has(number)
    :release(number, unit) => @incidents.get(number) is some(it) and not it.in_trouble().has(unit)
    :amend(number, _, _) | :upgrade(number, _) => @incidents.has(number)
    :join(kept, other) => kept != other
      and @incidents.get(kept) is some(one)
      and @incidents.get(other) is some(two)
      and one.mode == two.mode
      and two.mayday is none
    :declare_mayday(number, unit) => @incidents.get(number) is some(it) and it.can_declare(unit)
    :clear_mayday(number) => @incidents.get(number) is some(it) and it.can_clear()
    :end(number) => @incidents.get(number) is some(it)
      and it.mayday is none
      and not it.awaits_answers(time_at(it.mode, clocks))
  }
}

// Whether this desk is what the order makes of `before`.
pub spec fn Desk.follows(self, before: Desk, order: Order, clocks: Clocks) -> Bool {
  @next_number == before.next_number + (if order is :start(_, _) { 1 } else { 0 })
    and (every number: Int {
      match (before.incidents.get(number), @incidents.get(number)) {
        (none, none) => not (order is :start(_, _) and number == before.next_number)
        (none, some(new)) => number == before.next_number
          and order is :start(report, procedure)
          and new.is_started(report, procedure, time_at(report.mode, clocks))
        (some(was), none) => closes(order, number, was)
        (some(was), some(it)) => not closes(order, number, was)
          and if changes(order, number) {
            is_changed(it, was, order, before, time_at(was.mode, clocks))
          } else {
            identical(it, was)
          }
      }
    })
}

spec fn closes(order: Order, number: Int, incident: Incident) -> Bool {
  match order {
    :end(closed) | :join(_, closed) => closed == number
    :clear_practice => incident.mode == :practice
    else => false
  }
}

spec fn changes(order: Order, number: Int) -> Bool {
  match order {
    :complete(id) | :no_answer(id) | :call_now(id) | :answer(id, _, _) => id.incident == number
    :assign(changed, _) | :release(changed, _) | :amend(changed, _, _) => changed == number
    :upgrade(changed, _) | :join(changed, _) => changed == number
    :declare_mayday(changed, _) | :clear_mayday(changed) => changed == number
    :start(_, _) | :end(_) | :clear_practice => false
  }
}

spec fn is_changed(it: Incident, was: Incident, order: Order, before: Desk, now: Int) -> Bool {
  match order {
    :complete(id) => it.is_completed(was, id.step, now)
    :no_answer(id) => it.is_put_off(was, id.step, now)
    :call_now(id) => it.is_called(was, id.step, now)
    :answer(id, unit, has_answered) => it.is_answered(was, id.step, unit, has_answered, now)
    :assign(_, unit) => it.is_assigned(was, unit)
    :release(_, unit) => it.is_released(was, unit)
    :amend(_, name, channel) => it.is_amended(was, name, channel)
    :upgrade(_, procedure) => it.is_upgraded(was, procedure, now)
    :join(_, other) => before.incidents.get(other) is some(absorbed)
      and it.is_joined(was, absorbed, move_crew.step_for(other, absorbed, was.channel), now)
    :declare_mayday(_, unit) => it.is_declared(was, unit, now)
    :clear_mayday(_) => it.is_cleared(was)
    :start(_, _) | :end(_) | :clear_practice => false
  }
}
