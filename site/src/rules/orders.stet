// When each order is allowed and what it does, and the harms that none of them may do.
part of desk

pub spec fn Desk.allows(self, order: Order, clocks: Clocks) -> Bool {
  match order {
    :start(_, _) | :clear_practice => true
    :complete(id) => @incidents.get(id.incident) is some(it)
      and it.can_complete(id.step, time_at(it.mode, clocks))
      and not @withholds(id)
    :no_answer(id) => @incidents.get(id.incident) is some(it)
      and it.can_try_later(id.step, time_at(it.mode, clocks))
      and not @withholds(id)
    :call_now(id) => @incidents.get(id.incident) is some(it) and it.duties.has(id.step)
    :answer(id, unit, _) => @incidents.get(id.incident) is some(it)
      and it.can_answer(id.step, unit, time_at(it.mode, clocks))
    :assign(number, _) => @incidents.has(number)
    :release(number, unit) => @incidents.get(number) is some(it) and not it.in_trouble().has(unit)
    :amend(number, _, _) | :upgrade(number, _) => @incidents.has(number)
    :join(kept, other) => kept != other
      and @incidents.get(kept) is some(one)
      and @incidents.get(other) is some(two)
      and one.mode == two.mode
      and two.mayday is none
    :declare_mayday(number, unit) => @incidents.get(number) is some(it) and it.can_declare(unit)
    :clear_mayday(number) => @incidents.get(number) is some(it) and it.can_clear()
    :end(number) => @incidents.get(number) is some(it)
      and it.mayday is none
      and not it.awaits_answers(time_at(it.mode, clocks))
  }
}

// Whether this desk is what the order makes of `before`.
pub spec fn Desk.follows(self, before: Desk, order: Order, clocks: Clocks) -> Bool {
  @next_number == before.next_number + (if order is :start(_, _) { 1 } else { 0 })
    and (every number: Int {
      match (before.incidents.get(number), @incidents.get(number)) {
        (none, none) => not (order is :start(_, _) and number == before.next_number)
        (none, some(new)) => number == before.next_number
          and order is :start(report, procedure)
          and new.is_started(report, procedure, time_at(report.mode, clocks))
        (some(was), none) => closes(order, number, was)
        (some(was), some(it)) => not closes(order, number, was)
          and if changes(order, number) {
            is_changed(it, was, order, before, time_at(was.mode, clocks))
          } else {
            identical(it, was)
          }
      }
    })
}

spec fn closes(order: Order, number: Int, incident: Incident) -> Bool {
  match order {
    :end(closed) | :join(_, closed) => closed == number
    :clear_practice => incident.mode == :practice
    else => false
  }
}

spec fn changes(order: Order, number: Int) -> Bool {
  match order {
    :complete(id) | :no_answer(id) | :call_now(id) | :answer(id, _, _) => id.incident == number
    :assign(changed, _) | :release(changed, _) | :amend(changed, _, _) => changed == number
    :upgrade(changed, _) | :join(changed, _) => changed == number
    :declare_mayday(changed, _) | :clear_mayday(changed) => changed == number
    :start(_, _) | :end(_) | :clear_practice => false
  }
}

spec fn is_changed(it: Incident, was: Incident, order: Order, before: Desk, now: Int) -> Bool {
  match order {
    :complete(id) => it.is_completed(was, id.step, now)
    :no_answer(id) => it.is_put_off(was, id.step, now)
    :call_now(id) => it.is_called(was, id.step, now)
    :answer(id, unit, has_answered) => it.is_answered(was, id.step, unit, has_answered, now)
    :assign(_, unit) => it.is_assigned(was, unit)
    :release(_, unit) => it.is_released(was, unit)
    :amend(_, name, channel) => it.is_amended(was, name, channel)
    :upgrade(_, procedure) => it.is_upgraded(was, procedure, now)
    :join(_, other) => before.incidents.get(other) is some(absorbed)
      and it.is_joined(was, absorbed, move_crew.step_for(other, absorbed, was.channel), now)
    :declare_mayday(_, unit) => it.is_declared(was, unit, now)
    :clear_mayday(_) => it.is_cleared(was)
    :start(_, _) | :end(_) | :clear_practice => false
  }
}

// A roll call that a unit hasn't answered goes on waiting for it, here or at the incident that this
// one is joined to, until it's heard or released. The first line is what `carry_out` claims.
pub proof fn no_order_forgets_a_unit(
  before: Desk,
  order: Order,
  clocks: Clocks,
  after: Desk,
  id: PromptId,
  unit: Text,
) {
  require before.allows(order, clocks) and after.follows(before, order, clocks)
  require before.waits_for(id.incident, id.step, unit, clocks)
  claim after.waits_for(heir(order, id.incident), id.step, unit, clocks)
    or is_heard(order, id, unit)
    or order == :release(id.incident, unit)
    or before.clears(order, id.incident)

  spec it = before.incidents[id.incident]
  prove it.duties.has(id.step) and id.step.kind == :roll_call
  prove if order == :clear_mayday(id.incident) { id.step.mayday is none }
  prove if order is :no_answer(_) { after.waits_for(id.incident, id.step, unit, clocks) }
  prove it.misses(unit, time_at(it.mode, clocks))
  prove if order is :join(_, _) {
    after.waits_for(heir(order, id.incident), id.step, unit, clocks)
  }

  if order is :call_now(called) and called.incident == id.incident {
    // Without this, finding the incident takes a long search.
    prove not closes(order, id.incident, it) and after.incidents.has(id.incident)
    proof calling_keeps_answers(
      after.incidents[id.incident],
      it,
      called.step,
      time_at(it.mode, clocks),
      id.step,
    )
  }
}

// Whether the order ticks the unit on this roll call, or on its incident's Mayday roll call.
spec fn is_heard(order: Order, id: PromptId, unit: Text) -> Bool {
  order is :answer(ticked, who, true)
    and who == unit
    and (ticked == id or (ticked.incident == id.incident and ticked.step.mayday == :roll_call))
}

// What a unit told one report may have been before it went missing at the other. So each answer
// that a join leaves was given to one report, while no roll call of the other was waiting for that
// unit.
pub proof fn no_join_vouches_for_a_missing_unit(
  before: Desk,
  kept: Int,
  other: Int,
  clocks: Clocks,
  after: Desk,
  key: StepKey,
  unit: Text,
  heard: Int,
) {
  spec order = Order.join(kept, other)

  require before.allows(order, clocks) and after.follows(before, order, clocks)
  require after.answer_time(kept, key, unit) == heard

  claim (before.answer_time(kept, key, unit) == heard and not before.misses(other, unit, clocks))
    or (before.answer_time(other, key, unit) == heard and not before.misses(kept, unit, clocks))
}

spec fn Desk.answer_time(self, number: Int, key: StepKey, unit: Str) -> Int? {
  (try (try @incidents.get(number)).duties.get(key)).answers.get(unit)
}

spec fn Desk.misses(self, number: Int, unit: Str, clocks: Clocks) -> Bool {
  any key: StepKey { @waits_for(number, key, unit, clocks) }
}

// A call that's owed is still owed, and no later, until it's made or its incident is ended. A
// mayday's own calls also go when it's cleared. Only No answer puts one off, and by at most 3
// minutes from the press.
pub proof fn no_order_drops_a_call(
  before: Desk,
  order: Order,
  clocks: Clocks,
  after: Desk,
  id: PromptId,
  time: Int,
) {
  require before.allows(order, clocks) and after.follows(before, order, clocks)
  require before.owes_by(id.incident, id.step, time)
  claim after.owes_by(heir(order, id.incident), id.step, time)
    or order == :complete(id)
    or (order == :no_answer(id)
      and after.owes_by(
        id.incident,
        id.step,
        time_at(before.incidents[id.incident].mode, clocks) + 180,
      ))
    or drops_with_mayday(order, id)
    or order == :end(id.incident)
    or before.clears(order, id.incident)
}

// After No answer the call is still owed, within 3 minutes and by each later mark if it repeats.
pub proof fn no_answer_never_finishes_a_call(
  before: Desk,
  id: PromptId,
  clocks: Clocks,
  after: Desk,
) {
  require before.allows(:no_answer(id), clocks) and after.follows(before, :no_answer(id), clocks)

  spec it = before.incidents[id.incident]
  spec now = time_at(it.mode, clocks)
  spec timing = it.duties[id.step].step.timing
  claim after.owes_by(id.incident, id.step, now + 180)
  claim every mark: Int {
    if timing.repeat is not none and mark > now and is_mark(timing, mark - it.start) {
      after.owes_by(id.incident, id.step, mark)
    }
  }
}

// Nothing that a crew's safety rests on can be put off, including any Move crew call that a join
// adds.
pub proof fn no_answer_never_puts_off_safety(
  desk: Desk,
  id: PromptId,
  clocks: Clocks,
  number: Int,
  absorbed: Incident,
  channel: Text,
) {
  require desk.allows(:no_answer(id), clocks)
  claim not is_safety(desk.incidents[id.incident].duties[id.step].step)
  claim id.step.mayday is none
  claim if move_crew.step_for(number, absorbed, channel) is some(move) { id.step != move.key() }
}

// A unit in trouble is never told to change channel, whichever incident its mayday is at.
pub proof fn move_crew_spares_units_in_trouble(desk: Desk, clocks: Clocks) {
  claim every call in desk.prompts(clocks) {
    every _, it in desk.incidents {
      if call.to_move is some(named) and it.mode == call.mode and it.mayday is some(mayday) {
        every unit in mayday.units { not named.has(unit) }
      }
    }
  }
}

// A roll call or a safety check keeps its own time, or gets a sooner one, through Call now, joins
// and early calls. Only a call that begins at or after that time uses it up.
pub proof fn no_early_call_cancels_a_check(
  before: Desk,
  order: Order,
  clocks: Clocks,
  after: Desk,
  id: PromptId,
  time: Int,
) {
  require before.allows(order, clocks) and after.follows(before, order, clocks)
  require before.checks_by(id.incident, id.step, time)
  require order != :complete(id) or before.is_early(id, clocks)
  claim after.checks_by(heir(order, id.incident), id.step, time)
    or drops_with_mayday(order, id)
    or order == :end(id.incident)
    or before.clears(order, id.incident)
  claim if order == :complete(id) { after.owes_by(id.incident, id.step, time) }
}

// A mayday goes on, with its clock and its units, until it's cleared with its roll call closed.
pub proof fn only_clearing_ends_a_mayday(
  before: Desk,
  order: Order,
  clocks: Clocks,
  after: Desk,
  number: Int,
) {
  require before.allows(order, clocks) and after.follows(before, order, clocks)
  claim if before.incidents.get(number)?.mayday is some(was) {
    after.goes_on_with(number, was)
      or (order == :clear_mayday(number)
        and before.mayday_roll(number) is some(roll)
        and roll.due is none)
      or before.clears(order, number)
  }
}

// Each declaration leaves the Mayday roll call open, with no answers. It then gains one only by a
// tick of its own, and closes only on an answer from every unit, including those in trouble.
pub proof fn mayday_roll_closes_on_fresh_answers(
  before: Desk,
  order: Order,
  clocks: Clocks,
  after: Desk,
  number: Int,
) {
  require before.allows(order, clocks) and after.follows(before, order, clocks)

  spec id = PromptId { incident: number, step: MaydayCall.roll_call.key() }
  claim if after.mayday_roll(number) is some(roll) {
    if order is :declare_mayday(declared, _) and declared == number {
      roll.due is not none and roll.answers.is_empty()
    } else {
      before.mayday_roll(number) is some(was)
        and (every unit, _ in roll.answers {
          was.answers.has(unit) or order == :answer(id, unit, true)
        })
        and (if roll.due is none and was.due is not none {
          order == :complete(id)
            and (every unit in before.incidents[number].crew { was.answers.has(unit) })
            and (every unit in before.incidents[number].in_trouble() { was.answers.has(unit) })
        })
    }
  }

  was = before.incidents.get(number) else return
  it = after.incidents.get(number) else return
  prove every key, _ in was.duties {
    if key.mayday == :roll_call { key == id.step }
  }

  prove was.duties.has(id.step) == (was.mayday is not none)
  prove it.duties.has(id.step) == (it.mayday is not none)
  prove if order is :join(_, other) { not before.incidents[other].duties.has(id.step) }
  prove if was.duties.get(id.step) is some(roll) { roll.step.kind == :roll_call }
  one = was.duties.get(id.step) else return
  two = it.duties.get(id.step) else return
  prove if order is :complete(_) { two.answers.is_empty() or two.answers == one.answers }
  prove if order is :call_now(_) { two.answers == one.answers }
  prove if order is :assign(_, _) | :amend(_, _, _) { two.answers == one.answers }
  prove if two.answers == one.answers {
    every unit, _ in two.answers { one.answers.has(unit) }
  }
}

proof fn calling_keeps_answers(
  it: Incident,
  was: Incident,
  called: StepKey,
  now: Int,
  key: StepKey,
) {
  require it.is_called(was, called, now)
  claim every unit: Text {
    it.waits_for(key, unit, now) or not was.waits_for(key, unit, now)
  }
}

spec fn Desk.goes_on_with(self, number: Int, was: Mayday) -> Bool {
  @incidents.get(number)?.mayday is some(kept)
    and kept.declared == was.declared
    and (every unit in was.units { kept.units.has(unit) })
}

spec fn Desk.mayday_roll(self, number: Int) -> Duty? {
  (try @incidents.get(number)).duties.get(MaydayCall.roll_call.key())
}

spec fn drops_with_mayday(order: Order, id: PromptId) -> Bool {
  order == :clear_mayday(id.incident) and id.step.mayday is not none
}

spec fn Desk.checks_by(self, number: Int, key: StepKey, time: Int) -> Bool {
  @incidents.get(number) is some(it)
    and it.duties.get(key) is some(duty)
    and is_safety(duty.step)
    and duty.own_due() is some(own)
    and own <= time
}

spec fn Desk.is_early(self, id: PromptId, clocks: Clocks) -> Bool {
  @incidents.get(id.incident) is some(it)
    and it.duties.get(id.step) is some(duty)
    and duty.own_due() is some(own)
    and duty.began_before(own, time_at(it.mode, clocks))
}

spec fn Desk.waits_for(self, number: Int, key: StepKey, unit: Str, clocks: Clocks) -> Bool {
  @incidents.get(number) is some(it) and it.waits_for(key, unit, time_at(it.mode, clocks))
}

spec fn Desk.owes_by(self, number: Int, key: StepKey, time: Int) -> Bool {
  @incidents.get(number) is some(it)
    and it.duties.get(key) is some(duty)
    and duty.due is some(due)
    and due <= time
}

spec fn Desk.clears(self, order: Order, number: Int) -> Bool {
  order is :clear_practice and @incidents.get(number)?.mode == :practice
}

// The number that an incident goes on under.
spec fn heir(order: Order, number: Int) -> Int {
  if order is :join(kept, other) and other == number { kept } else { number }
}
