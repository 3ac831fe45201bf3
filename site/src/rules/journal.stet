// The log of what the dispatcher did, and how promptly.
import ./clock { Clocks, time_at }
import ./desk { Desk, Order }
import ./incident { Incident, Mode }
import ./procedure { minute }
import ./wording

// The browser's storage is small, so only this many entries are kept.
pub const capacity = 1000

pub data Entry {
  at: Moment,
  incident: Text,
  mode: Mode,
  elapsed: Int,
  text: Text,
  // For a call, the seconds from its deadline until it was finished.
  delay: Int? = none,
}

// Describes an order that took the desk from `before` to `after`. Clearing practice has no entry.
pub fn entry_for(order: Order, before: Desk, after: Desk, clocks: Clocks) -> Entry? {
  claim (result is none) == (order is :clear_practice)

  // A call is logged under its incident's mode, and is late by that incident's clock.
  claim if order is :complete(id) and before.incidents.get(id.incident) is some(it) {
    result is some(entry)
      and entry.mode == it.mode
      and entry.elapsed == time_at(it.mode, clocks) - it.start
      and (if it.duties[id.step].due is some(due) { entry.delay == time_at(it.mode, clocks) - due })
  }

  number = try subject(order, before)
  incident = before.incidents.get(number) else after.incidents[number]
  now = clocks.now(incident.mode)
  Entry {
    at: Moment.from_seconds(clocks.wall),
    incident: "#{number} {incident.name}",
    mode: incident.mode,
    elapsed: now - incident.start,
    text: describe(order, incident, before, after, now),
    delay: if order is :complete(id) {
      incident.duties[id.step].due.map(due => now - due)
    } else {
      none
    },
  }
}

fn subject(order: Order, before: Desk) -> Int? {
  match order {
    :start(_, _) => before.next_number
    :complete(id) | :no_answer(id) | :call_now(id) | :answer(id, _, _) => id.incident
    :assign(number, _) | :release(number, _) | :amend(number, _, _) => number
    :upgrade(number, _) | :join(_, number) | :end(number) => number
    :declare_mayday(number, _) | :clear_mayday(number) => number
    :clear_practice => none
  }
}

fn describe(order: Order, incident: Incident, before: Desk, after: Desk, now: Int) -> Text {
  match order {
    :start(report, procedure) =>
      "Started {procedure.name} on {report.channel}, with {crew_of(incident)}"
    :complete(id) => {
      duty = incident.duties[id.step]
      if duty.is_roll_call() {
        "{duty.step.title} closed, with {crew_of(incident)}"
      } else {
        "{duty.step.title} done"
      }
    }
    :no_answer(id) => "{incident.duties[id.step].step.title}: no answer"
    :call_now(id) => "{incident.duties[id.step].step.title} asked for"
    :answer(_, unit, true) => "{unit} answered"
    :answer(_, unit, false) => "Took back the answer of {unit}"
    :assign(_, unit) => "Assigned {unit}"
    :release(_, unit) => "Released {unit}"
    :amend(_, name, channel) => "Changed to {name}, on {channel}"
    :upgrade(number, procedure) => {
      added = after.incidents[number].duties.size - incident.duties.size
      "Upgraded to {procedure.name}, adding {added.with_noun("step", "steps")}"
    }
    :join(kept, _) => "Joined into #{kept} {before.incidents[kept].name}"
    :declare_mayday(_, unit) => "Mayday declared for {unit else "an unknown unit"}"
    :clear_mayday(_) => {
      mayday = incident.mayday else panic("only a mayday that's under way is cleared")
      "Mayday cleared, after it lasted {wording.stopwatch(now - mayday.declared)}"
    }
    :end(_) => "Ended"
    :clear_practice => panic("clearing practice has no entry to describe")
  }
}

fn crew_of(incident: Incident) -> Text {
  if incident.crew.is_empty() { "no units" } else { incident.crew.keys().join(", ") }
}

// When the log is full, practice makes way before any record of a real incident does.
pub fn append(edit log: List<Entry>, take entry: Entry) {
  spec all = (old log) + [old entry]
  claim log.size == if all.size > 1000 { all.size - 1 } else { all.size }

  // No live entry is lost, unless the log is full of them. Then it's the oldest.
  claim if all.size > 1000 and all.all(it => it.mode == :live) {
    log == all[1..]
  } else {
    log.filter(it => it.mode == :live) == all.filter(it => it.mode == :live)
  }

  log.push(entry)
  if log.size > capacity {
    _ = log.remove(log.find_where(it => it.mode == :practice) else 0)
  }
}

pub data Promptness { calls: Int, within_a_minute: Int, longest_delay: Int? }

pub fn promptness(entries: [Entry]) -> Promptness {
  delays = entries.filter_map(entry => entry.delay)
  Promptness {
    calls: delays.size,
    within_a_minute: delays.count(delay => delay <= minute),
    longest_delay: delays.max(),
  }
}
