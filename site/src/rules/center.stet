// All that a dispatch center saves, as one value.
import json { Json }
import ./clock { Clocks }
import ./desk { Desk, Order }
import ./incident { Report }
import ./journal { Entry }
import ./library { Revision }
import ./move_crew
import ./names
import ./procedure { Procedure, Step }
import ./samples
import ./spellings { Spellings, is_respelled }

pub data Center { procedures: List<Procedure>, desk: Desk, log: List<Entry> = [] }
pub Center is Json

pub fn Center.for_first_visit() -> Center {
  var desk = Desk()
  samples.add_practice_shift(edit desk, Clocks { wall: 0, practice: 0 }, Spellings {}) catch _ {
    panic("the practice shift breaks a rule")
  }

  Center { procedures: samples.procedures(), desk }
}

// Carries out an order, logs it, and returns what it did in a few words.
pub fn Center.carry_out(edit self, typed: Order, clocks: Clocks) -> Text {
  claim succeeds == (old @desk).allows(typed, clocks)
  claim if fails {
    identical(self, old self)
  } else {
    @desk.follows(old @desk, (old self).with_known_names(typed), clocks)
  }

  claim @procedures == old @procedures
  claim if typed is :clear_practice { @log == (old @log).filter(entry => entry.mode == :live) }

  order = @with_known_names(typed)
  before = copy @desk
  @desk.carry_out(order, clocks)
  if order is :clear_practice { @log.retain(entry => entry.mode == :live) }
  entry = journal.entry_for(order, before, @desk, clocks) else return "Cleared practice"
  summary = "{entry.text} ({entry.incident})"
  journal.append(edit @log, entry)
  summary
}

// Changes the procedures, and returns what it did in a few words.
pub fn Center.revise(edit self, typed: Revision) -> Text {
  revision = @spellings().revision(typed)
  library.revise(edit @procedures, revision)
}

// Only four orders carry names that were typed. The others pick theirs from those that the incident
// has, so they don't wait for the spellings to be gathered.
fn Center.with_known_names(self, order: Order) -> Order {
  // Only the names of units, channels and steps change.
  claim match order {
    :start(typed, planned) => result is :start(report, procedure)
      and report == Report { ..typed, channel: report.channel, crew: report.crew }
      and is_respelled(procedure, planned)
    :assign(number, _) => result is :assign(same, _) and same == number
    :amend(number, name, _) => result is :amend(same, kept, _) and same == number and kept == name
    :upgrade(number, planned) =>
      result is :upgrade(same, procedure) and same == number and is_respelled(procedure, planned)
    else => result == order
  }

  match order {
    :start(report, procedure) => {
      known = @spellings()
      :start(known.report(report), known.procedure(procedure))
    }
    :assign(number, unit) => :assign(number, @spellings().unit(unit))
    :amend(number, name, channel) => :amend(number, name, @spellings().channel(channel))
    :upgrade(number, procedure) => :upgrade(number, @spellings().procedure(procedure))
    else => order
  }
}

// Its channels are those that an open incident, one of its steps or a procedure names, and a few
// usual ones.
pub fn Center.spellings(self) -> Spellings {
  steps = @desk.incidents.values().flat_map(it => it.duties.map((_, duty) => duty.step))
  open = @desk.incidents.map((_, incident) => incident.channel) + channels_of(steps)
  planned = channels_of(@procedures.flat_map(procedure => procedure.steps))
  Spellings {
    units: @units(),
    channels: names.call_signs(distinct(open + planned + usual_channels), distinct(open)).sorted(),
    steps,
  }
}

const usual_channels: List<Text> = ["TAC 1", "TAC 2", "TAC 3", "TAC 4"]

fn channels_of(steps: [Step]) -> List<Text> {
  steps.filter_map(step => if step.route is :other_channel(name) { some(name) } else { none })
}

fn distinct(texts: [Text]) -> List<Text> { Set.of(texts).keys() }

// Every unit that's assigned, and then those that a Move crew call would name if they came back.
fn Center.units(self) -> List<Text> {
  var found = @desk.incidents.values().flat_map(incident => incident.crew.keys())
  for _, incident in @desk.incidents {
    for _, duty in incident.duties {
      if move_crew.crew_of(duty) is some(crew) { found.append(crew) }
    }
  }

  found
}
