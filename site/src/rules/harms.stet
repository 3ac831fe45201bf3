// The harms that no order may do: to a roll call, then to a call that's owed, then during a mayday.
// Their terms are defined in terms.stet, and those that holding could do are in holding.stet.
part of desk

// A roll call that a unit hasn't answered goes on waiting for it, here or at the incident that this
// one is joined to, until it's heard or released. The first line is what `carry_out` claims.
pub proof fn no_order_forgets_a_unit(
  before: Desk,
  order: Order,
  clocks: Clocks,
  after: Desk,
  id: PromptId,
  unit: Text,
) {
  require before.allows(order, clocks) and after.follows(before, order, clocks)
  require before.waits_for(id.incident, id.step, unit, clocks)
  claim after.waits_for(heir(order, id.incident), id.step, unit, clocks)
    or is_heard(order, id, unit)
    or order == :release(id.incident, unit)
    or before.clears(order, id.incident)

  spec it = before.incidents[id.incident]
  prove it.duties.has(id.step) and id.step.kind == :roll_call
  prove if order == :clear_mayday(id.incident) { id.step.mayday is none }
  prove if order is :no_answer(_) { after.waits_for(id.incident, id.step, unit, clocks) }
  prove it.misses(unit, time_at(it.mode, clocks))
  prove if order is :join(_, _) {
    after.waits_for(heir(order, id.incident), id.step, unit, clocks)
  }

  if order is :call_now(called) and called.incident == id.incident {
    // Without this, finding the incident takes a long search.
    prove not closes(order, id.incident, it) and after.incidents.has(id.incident)
    proof calling_keeps_answers(
      after.incidents[id.incident],
      it,
      called.step,
      time_at(it.mode, clocks),
      id.step,
    )
  }
}

proof fn calling_keeps_answers(
  it: Incident,
  was: Incident,
  called: StepKey,
  now: Int,
  key: StepKey,
) {
  require it.is_called(was, called, now)
  claim every unit: Text {
    it.waits_for(key, unit, now) or not was.waits_for(key, unit, now)
  }
}

// What a unit told one report may have been before it went missing at the other. So each answer
// that a join leaves was given to one report, while no roll call of the other was waiting for that
// unit.
pub proof fn no_join_vouches_for_a_missing_unit(
  before: Desk,
  kept: Int,
  other: Int,
  clocks: Clocks,
  after: Desk,
  key: StepKey,
  unit: Text,
  heard: Int,
) {
  spec order = Order.join(kept, other)

  require before.allows(order, clocks) and after.follows(before, order, clocks)
  require after.answer_time(kept, key, unit) == heard

  claim (before.answer_time(kept, key, unit) == heard and not before.misses(other, unit, clocks))
    or (before.answer_time(other, key, unit) == heard and not before.misses(kept, unit, clocks))
}

// A call that's owed is still owed, and no later, until it's made or its incident is ended. A
// mayday's own calls also go when it's cleared. Only No answer puts one off, and by at most 3
// minutes from the press.
pub proof fn no_order_drops_a_call(
  before: Desk,
  order: Order,
  clocks: Clocks,
  after: Desk,
  id: PromptId,
  time: Int,
) {
  require before.allows(order, clocks) and after.follows(before, order, clocks)
  require before.owes_by(id.incident, id.step, time)
  claim after.owes_by(heir(order, id.incident), id.step, time)
    or order == :complete(id)
    or (order == :no_answer(id)
      and after.owes_by(
        id.incident,
        id.step,
        time_at(before.incidents[id.incident].mode, clocks) + 180,
      ))
    or drops_with_mayday(order, id)
    or order == :end(id.incident)
    or before.clears(order, id.incident)
}

// A roll call or a safety check keeps its own time, or gets a sooner one, through Call now, joins
// and early calls. Only a call that begins at or after that time uses it up.
pub proof fn no_early_call_cancels_a_check(
  before: Desk,
  order: Order,
  clocks: Clocks,
  after: Desk,
  id: PromptId,
  time: Int,
) {
  require before.allows(order, clocks) and after.follows(before, order, clocks)
  require before.checks_by(id.incident, id.step, time)
  require order != :complete(id) or before.is_early(id, clocks)
  claim after.checks_by(heir(order, id.incident), id.step, time)
    or drops_with_mayday(order, id)
    or order == :end(id.incident)
    or before.clears(order, id.incident)
  claim if order == :complete(id) { after.owes_by(id.incident, id.step, time) }
}

// After No answer the call is still owed, within 3 minutes and by each later mark if it repeats.
pub proof fn no_answer_never_finishes_a_call(
  before: Desk,
  id: PromptId,
  clocks: Clocks,
  after: Desk,
) {
  require before.allows(:no_answer(id), clocks) and after.follows(before, :no_answer(id), clocks)

  spec it = before.incidents[id.incident]
  spec now = time_at(it.mode, clocks)
  spec timing = it.duties[id.step].step.timing
  claim after.owes_by(id.incident, id.step, now + 180)
  claim every mark: Int {
    if timing.repeat is not none and mark > now and is_mark(timing, mark - it.start) {
      after.owes_by(id.incident, id.step, mark)
    }
  }
}

// Nothing that a crew's safety rests on can be put off, including any Move crew call that a join
// adds.
pub proof fn no_answer_never_puts_off_safety(
  desk: Desk,
  id: PromptId,
  clocks: Clocks,
  number: Int,
  absorbed: Incident,
  channel: Text,
) {
  require desk.allows(:no_answer(id), clocks)
  claim not is_safety(desk.incidents[id.incident].duties[id.step].step)
  claim id.step.mayday is none
  claim if move_crew.step_for(number, absorbed, channel) is some(move) { id.step != move.key() }
}

// A mayday goes on, with its clock and its units, until it's cleared with its roll call closed.
pub proof fn only_clearing_ends_a_mayday(
  before: Desk,
  order: Order,
  clocks: Clocks,
  after: Desk,
  number: Int,
) {
  require before.allows(order, clocks) and after.follows(before, order, clocks)
  claim if before.incidents.get(number)?.mayday is some(was) {
    after.goes_on_with(number, was)
      or (order == :clear_mayday(number)
        and before.mayday_roll(number) is some(roll)
        and roll.due is none)
      or before.clears(order, number)
  }
}

// Each declaration leaves the Mayday roll call open, with no answers. It then gains one only by a
// tick of its own, and closes only on an answer from every unit, including those in trouble.
pub proof fn mayday_roll_closes_on_fresh_answers(
  before: Desk,
  order: Order,
  clocks: Clocks,
  after: Desk,
  number: Int,
) {
  require before.allows(order, clocks) and after.follows(before, order, clocks)

  spec id = PromptId { incident: number, step: MaydayCall.roll_call.key() }
  claim if after.mayday_roll(number) is some(roll) {
    if order is :declare_mayday(declared, _) and declared == number {
      roll.due is not none and roll.answers.is_empty()
    } else {
      before.mayday_roll(number) is some(was)
        and (every unit, _ in roll.answers {
          was.answers.has(unit) or order == :answer(id, unit, true)
        })
        and (if roll.due is none and was.due is not none {
          order == :complete(id)
            and (every unit in before.incidents[number].crew { was.answers.has(unit) })
            and (every unit in before.incidents[number].in_trouble() { was.answers.has(unit) })
        })
    }
  }

  was = before.incidents.get(number) else return
  it = after.incidents.get(number) else return
  prove every key, _ in was.duties {
    if key.mayday == :roll_call { key == id.step }
  }

  prove was.duties.has(id.step) == (was.mayday is not none)
  prove it.duties.has(id.step) == (it.mayday is not none)
  prove if order is :join(_, other) { not before.incidents[other].duties.has(id.step) }
  prove if was.duties.get(id.step) is some(roll) { roll.step.kind == :roll_call }
  one = was.duties.get(id.step) else return
  two = it.duties.get(id.step) else return
  prove if order is :complete(_) { two.answers.is_empty() or two.answers == one.answers }
  prove if order is :call_now(_) { two.answers == one.answers }
  prove if order is :assign(_, _) | :amend(_, _, _) { two.answers == one.answers }
  prove if two.answers == one.answers {
    every unit, _ in two.answers { one.answers.has(unit) }
  }
}

// A unit in trouble is never told to change channel, whichever incident its mayday is at.
pub proof fn move_crew_spares_units_in_trouble(desk: Desk, clocks: Clocks) {
  claim every call in desk.prompts(clocks) {
    every _, it in desk.incidents {
      if call.to_move is some(named) and it.mode == call.mode and it.mayday is some(mayday) {
        every unit in mayday.units { not named.has(unit) }
      }
    }
  }
}
