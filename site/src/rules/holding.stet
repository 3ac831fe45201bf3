// A mayday holds the routine traffic on its channel. Nothing is saved for that, so no deadline
// moves.
part of desk

fn Desk.holds(self) -> List<Hold> {
  claim every hold: Hold { result.has(hold) == @has_mayday_on(hold.mode, hold.line) }

  @incidents.filter_map((_, incident) => {
    _ = try incident.mayday
    Hold { mode: incident.mode, line: :radio(incident.channel) }
  })
}

fn Desk.is_holding(self, id: PromptId) -> Bool {
  claim result == @withholds(id)

  incident = @incidents.get(id.incident) else return false
  duty = incident.duties.get(id.step) else return false
  is_held(duty.step, incident, @holds())
}

spec fn Desk.withholds(self, id: PromptId) -> Bool {
  @incidents.get(id.incident) is some(it)
    and it.duties.get(id.step) is some(duty)
    and duty.step.kind is :notice | :utility | :courtesy
    and @has_mayday_on(it.mode, line_for(duty.step, it))
}

spec fn Desk.has_mayday_on(self, mode: Mode, line: Line) -> Bool {
  any _, it in @incidents {
    it.mayday is not none and it.mode == mode and line == :radio(it.channel)
  }
}

// Nothing routine is read over a rescue.
pub proof fn a_mayday_keeps_its_channel_clear(desk: Desk, clocks: Clocks) {
  claim every call in queue.calls_of(queue.actions(desk.prompts(clocks))) {
    is_safety(call.step) or not desk.has_mayday_on(call.mode, call.line)
  }
}

// A call that's due is in the queue or under Held, and what a rescue needs is never held.
pub proof fn holding_loses_no_call(desk: Desk, clocks: Clocks) {
  spec prompts = desk.prompts(clocks)
  claim every call in prompts {
    if call.wait <= 0 {
      queue.calls_of(queue.actions(prompts)).has(call) != queue.held(prompts).has(call)
    }
  }

  claim every call in queue.held(prompts) {
    not is_safety(call.step) and call.id.step.mayday is none and call.line != :phone
  }

  prove every call in prompts { call.id.step.mayday is none or is_safety(call.step) }
}
