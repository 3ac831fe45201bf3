// The desk holds every open incident, and an Order is anything that the dispatcher does to them.
import json { Json }
import ./clock { Clocks, time_at }
import ./incident { Incident, Mode, Refusal, Report, keeps_deadlines }
import ./duty { Duty }
import ./mayday { Mayday, MaydayCall }
import ./move_crew
import ./procedure { Procedure, Step, StepKey, is_mark, is_safety }
import ./prompt { Hold, Line, Prompt, PromptId, is_held, line_for, prompts_for }
import ./queue

part harms
part holding
part orders
part restoring
part terms

pub type Order =
  | start(report: Report, procedure: Procedure)
  | complete(id: PromptId)
  | no_answer(id: PromptId)
  | call_now(id: PromptId)
  | answer(id: PromptId, unit: Text, has_answered: Bool)
  | assign(number: Int, unit: Text)
  | release(number: Int, unit: Text)
  | amend(number: Int, name: Text, channel: Text)
  | upgrade(number: Int, procedure: Procedure)
  | join(kept: Int, other: Int)
  | declare_mayday(number: Int, unit: Text?)
  | clear_mayday(number: Int)
  | end(number: Int)
  | clear_practice

pub type Desk { pub readonly incidents: Map<Int, Incident>, pub readonly next_number: Int }
  // A new incident never takes the place of one that's open.
  claim every number, _ in @incidents { number < @next_number }

pub Desk is Json

pub fn Desk.new() -> Desk { Desk { incidents: Map(), next_number: 1 } }

// The open incidents' numbers, with the live ones first.
pub fn Desk.numbers(self) -> List<Int> {
  claim is_permutation(result, @incidents.keys())

  @incidents.keys().sorted_by(number => (Int(@incidents[number].mode), number))
}

// The incidents that this one could be joined to.
pub fn Desk.partners(self, number: Int) -> List<Int> {
  own = @incidents.get(number) else return []
  @numbers().filter(other => other != number and @incidents[other].mode == own.mode)
}

pub fn Desk.prompts(self, clocks: Clocks) -> List<Prompt> {
  // Every deadline at every incident is prompted, by the right clock.
  claim every number, incident in @incidents {
    every key, duty in incident.duties {
      if duty.due is some(due) {
        any prompt in result {
          prompt.is_for(number, key, duty.step, due - time_at(incident.mode, clocks))
        }
      }
    }
  }

  // None is made up, and none is there twice.
  claim every prompt in result {
    @incidents.get(prompt.id.incident) is some(incident)
      and prompt.shows(incident, time_at(incident.mode, clocks))
  }

  claim result.all_distinct(prompt => prompt.id)

  // A call is marked as held just if a mayday is holding it.
  claim every call in result { call.is_held == @withholds(call.id) }

  // A Move crew call names just those of its crew who are now assigned, and aren't in trouble.
  claim every call in result {
    every unit: Text {
      call.moves(unit)
        == (call.is_for_crew(unit, @incidents[call.id.incident])
          and not move_crew.is_in_trouble(unit, @incidents, call.mode))
    }
  }

  holds = @holds()
  var prompts = List<Prompt>()
  for number, incident in @incidents {
    invariant every call in prompts { not _rest.has(call.id.incident) }

    in_trouble = move_crew.units_in_trouble(@incidents, incident.mode)
    prompts.append(prompts_for(number, incident, clocks.now(incident.mode), holds, in_trouble))
  }

  prompts
}

pub fn Desk.carry_out(edit self, order: Order, clocks: Clocks) {
  claim succeeds == (old self).allows(order, clocks)
  claim if fails { identical(self, old self) } else { @follows(old self, order, clocks) }

  match order {
    :start(report, procedure) => {
      @incidents[@next_number] = Incident(report, procedure, clocks.now(report.mode))
      @next_number += 1
    }
    :complete(id) => {
      if @is_holding(id) { fail Refusal.held }
      @change(id.incident, clocks, (it, now) => it.complete(id.step, now))
    }
    :no_answer(id) => {
      if @is_holding(id) { fail Refusal.held }
      @change(id.incident, clocks, (it, now) => it.try_later(id.step, now))
    }
    :call_now(id) => @change(id.incident, clocks, (it, now) => it.call_now(id.step, now))
    :answer(id, unit, has_answered) => {
      @change(id.incident, clocks, (it, now) => it.set_answer(id.step, unit, has_answered, now))
    }
    :assign(number, unit) => @change(number, clocks, (it, _) => it.assign(unit))
    :release(number, unit) => @change(number, clocks, (it, _) => it.release(unit))
    :amend(number, name, channel) => @change(number, clocks, (it, _) => it.amend(name, channel))
    :upgrade(number, procedure) => @change(number, clocks, (it, now) => it.upgrade(procedure, now))
    :join(kept, other) => @join(kept, other, clocks)
    :declare_mayday(number, unit) => {
      @change(number, clocks, (it, now) => it.declare_mayday(unit, now))
    }
    :clear_mayday(number) => @change(number, clocks, (it, _) => it.clear_mayday())
    :end(number) => @end(number, clocks)
    :clear_practice => @clear_practice()
  }
}

// Makes a change to one incident, at the time that's on its own clock.
fn Desk.change(edit self, number: Int, clocks: Clocks, make: fn(edit Incident, Int) fails Refusal) {
  edit incident = @incidents.get(number) else fail Refusal.no_such_incident
  now = clocks.now(incident.mode)
  make(edit incident, now)
}

fn Desk.join(edit self, kept: Int, other: Int, clocks: Clocks) {
  claim succeeds == (old self).allows(:join(kept, other), clocks)
  claim if fails {
    identical(self, old self)
  } else {
    @follows(old self, :join(kept, other), clocks)
  }

  claim if succeeds {
    not @incidents.has(other)
      and @incidents.get(kept) is some(joined)
      and joined.start == min((old @incidents)[kept].start, (old @incidents)[other].start)
      and joined.crew.has_all((old @incidents)[kept].crew)
      and joined.crew.has_all((old @incidents)[other].crew)
      and keeps_deadlines(joined, (old @incidents)[kept])
      and keeps_deadlines(joined, (old @incidents)[other])
  }

  claim every number, incident in old @incidents {
    number == kept or number == other or identical(@incidents.get(number), some(incident))
  }

  if kept == other { fail Refusal.same_incident }
  var joined = copy (@incidents.get(kept) else fail Refusal.no_such_incident)
  absorbed = @incidents.get(other) else fail Refusal.no_such_incident
  now = clocks.now(joined.mode)
  joined.absorb(absorbed, now)
  if move_crew.step_for(other, absorbed, joined.channel) is some(step) {
    joined.add_if_lacking(step, now, :join(absorbed.crew.keys()))
  }

  @incidents[kept] = joined
  @incidents.retain((number, _) => number != other)
}

// Ending an incident is no way round a roll call or a mayday.
fn Desk.end(edit self, number: Int, clocks: Clocks) {
  claim succeeds
    == ((old @incidents).get(number) is some(ended)
      and ended.mayday is none
      and not ended.awaits_answers(clocks.now(ended.mode)))
  claim if fails { identical(self, old self) } else { not @incidents.has(number) }
  claim every other, incident in old @incidents {
    other == number or identical(@incidents.get(other), some(incident))
  }

  incident = @incidents.get(number) else fail Refusal.no_such_incident
  if incident.mayday is not none { fail Refusal.mayday_ended }
  missing = incident.missing_from_any_open_roll(clocks.now(incident.mode))
  if not missing.is_empty() { fail Refusal.unanswered }
  @incidents.retain((other, _) => other != number)
}

fn Desk.clear_practice(edit self) {
  claim every _, incident in @incidents { incident.mode == :live }
  claim every number, incident in old @incidents {
    incident.mode == :practice or identical(@incidents.get(number), some(incident))
  }

  @incidents.retain((_, incident) => incident.mode == :live)
}
