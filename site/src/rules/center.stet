// All that a dispatch center saves, as one value.
import json { Json }
import ./clock { Clocks }
import ./desk { Desk, Order }
import ./journal { Entry }
import ./names
import ./procedure { Procedure }
import ./samples

pub data Center { procedures: List<Procedure>, desk: Desk, log: List<Entry> = [] }
pub Center is Json

pub fn Center.for_first_visit() -> Center {
  var desk = Desk()
  samples.add_practice_shift(edit desk, Clocks { wall: 0, practice: 0 }) catch _ {
    panic("the practice shift breaks a rule")
  }

  Center { procedures: samples.procedures(), desk }
}

// Carries out an order, logs it, and returns what it did in a few words.
pub fn Center.carry_out(edit self, order: Order, clocks: Clocks) -> Text {
  claim succeeds == (old @desk).allows(order, clocks)
  claim if fails { identical(self, old self) } else { @desk.follows(old @desk, order, clocks) }
  claim @procedures == old @procedures
  claim if order is :clear_practice { @log == (old @log).filter(entry => entry.mode == :live) }

  before = copy @desk
  @desk.carry_out(order, clocks)
  if order is :clear_practice { @log.retain(entry => entry.mode == :live) }
  entry = journal.entry_for(order, before, @desk, clocks) else return "Cleared practice"
  summary = "{entry.text} ({entry.incident})"
  journal.append(edit @log, entry)
  summary
}

const usual_channels: List<Text> = ["TAC 1", "TAC 2", "TAC 3", "TAC 4"]

// Every channel that an open incident, one of its steps or a procedure names, and a few usual ones.
pub fn Center.channels(self) -> List<Text> {
  var found = @desk.incidents.map((_, incident) => incident.channel)
  open_steps = @desk.incidents.values().flat_map(it => it.duties.map((_, duty) => duty.step))
  for step in open_steps + @procedures.flat_map(procedure => procedure.steps) {
    if step.route is :other_channel(channel) { found.push(channel) }
  }

  names.call_signs(found + usual_channels, []).sorted()
}

// Every unit that's assigned, and then those that a Move crew call would name if they came back.
pub fn Center.units(self) -> List<Text> {
  var found = @desk.incidents.values().flat_map(incident => incident.crew.keys())
  for _, incident in @desk.incidents {
    for _, duty in incident.duties {
      if duty.crew_to_move() is some(crew) { found.append(crew) }
    }
  }

  found
}
