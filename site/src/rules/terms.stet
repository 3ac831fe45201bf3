// The terms in which harms.stet and restoring.stet speak of a desk: of its incidents, then their
// roll calls, the calls that they're owed, and their maydays.
part of desk

// The number that an incident goes on under.
spec fn heir(order: Order, number: Int) -> Int {
  if order is :join(kept, other) and other == number { kept } else { number }
}

// Whether the order takes this incident away with the rest of practice.
spec fn Desk.clears(self, order: Order, number: Int) -> Bool {
  order is :clear_practice and @incidents.get(number)?.mode == :practice
}

// Whether this roll call is open, and has yet to hear from the unit.
spec fn Desk.waits_for(self, number: Int, key: StepKey, unit: Str, clocks: Clocks) -> Bool {
  @incidents.get(number) is some(it) and it.waits_for(key, unit, time_at(it.mode, clocks))
}

// The same, of any of the incident's roll calls.
spec fn Desk.misses(self, number: Int, unit: Str, clocks: Clocks) -> Bool {
  any key: StepKey { @waits_for(number, key, unit, clocks) }
}

spec fn Desk.answer_time(self, number: Int, key: StepKey, unit: Str) -> Int? {
  (try (try @incidents.get(number)).duties.get(key)).answers.get(unit)
}

spec fn Desk.has_heard(self, number: Int, key: StepKey, unit: Str) -> Bool {
  @incidents.get(number) is some(it) and it.duties.get(key) is some(duty) and duty.answers.has(unit)
}

// Whether the order ticks the unit on this roll call, or on its incident's Mayday roll call.
spec fn is_heard(order: Order, id: PromptId, unit: Text) -> Bool {
  order is :answer(ticked, who, true)
    and who == unit
    and (ticked == id or (ticked.incident == id.incident and ticked.step.mayday == :roll_call))
}

spec fn Desk.owes_by(self, number: Int, key: StepKey, time: Int) -> Bool {
  @incidents.get(number) is some(it)
    and it.duties.get(key) is some(duty)
    and duty.due is some(due)
    and due <= time
}

// Whether it's a roll call or a safety check whose own time, Call now aside, is no later than this.
spec fn Desk.checks_by(self, number: Int, key: StepKey, time: Int) -> Bool {
  @incidents.get(number) is some(it)
    and it.duties.get(key) is some(duty)
    and is_safety(duty.step)
    and duty.own_due() is some(own)
    and own <= time
}

spec fn Desk.is_early(self, id: PromptId, clocks: Clocks) -> Bool {
  @incidents.get(id.incident) is some(it)
    and it.duties.get(id.step) is some(duty)
    and duty.own_due() is some(own)
    and duty.began_before(own, time_at(it.mode, clocks))
}

// Whether the incident still has this mayday, with its clock and all of its units.
spec fn Desk.goes_on_with(self, number: Int, was: Mayday) -> Bool {
  @incidents.get(number)?.mayday is some(kept)
    and kept.declared == was.declared
    and (every unit in was.units { kept.units.has(unit) })
}

spec fn Desk.mayday_roll(self, number: Int) -> Duty? {
  (try @incidents.get(number)).duties.get(MaydayCall.roll_call.key())
}

spec fn drops_with_mayday(order: Order, id: PromptId) -> Bool {
  order == :clear_mayday(id.incident) and id.step.mayday is not none
}
