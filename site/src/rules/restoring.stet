// Undo and Redo put another desk in this one's place, without an order. This says whom that loses.
part of desk

// The units that a live roll call is waiting for here, and would no longer be waiting for at
// `next`.
pub fn Desk.forgotten_by(self, next: Desk, clocks: Clocks) -> Set<Text> {
  claim every unit: Text {
    result.has(unit) == (any number, was in @incidents { next.forgets(number, was, unit, clocks) })
  }

  var units = Set<Text>()
  for number, incident in @incidents {
    invariant every unit: Text {
      units.has(unit) == (any done, was in @incidents {
        not _rest.has(done) and next.forgets(done, was, unit, clocks)
      })
    }

    units.add_all(next.forgotten_from(number, incident, clocks))
  }

  units
}

spec fn Desk.forgets(self, number: Int, was: Incident, unit: Str, clocks: Clocks) -> Bool {
  was.mode == :live
    and (any key, _ in was.duties {
      was.waits_for(key, unit, clocks.wall)
        and not @waits_for(number, key, unit, clocks)
        and not @has_heard(number, key, unit)
    })
}

fn Desk.forgotten_from(self, number: Int, was: Incident, clocks: Clocks) -> Set<Text> {
  claim every unit: Text { result.has(unit) == @forgets(number, was, unit, clocks) }

  if was.mode != :live { return Set() }
  Set.of(was.crew.keys().filter(unit => was.duties.any((key, _) => {
    was.missing_from_open_roll(key, clocks.wall).has(unit)
      and not @accounts_for(number, key, unit, clocks)
  })))
}

fn Desk.accounts_for(self, number: Int, key: StepKey, unit: Str, clocks: Clocks) -> Bool {
  claim result == (@waits_for(number, key, unit, clocks) or @has_heard(number, key, unit))

  incident = @incidents.get(number) else return false
  duty = incident.duties.get(key) else return false
  duty.answers.has(unit)
    or incident.missing_from_open_roll(key, clocks.now(incident.mode)).has(unit)
}

// The live incidents whose mayday, or one of its units in trouble, isn't there at `next`.
pub fn Desk.maydays_lost_by(self, next: Desk) -> List<Int> {
  claim every number: Int {
    result.has(number)
      == (@incidents.get(number) is some(it)
        and it.mode == :live
        and it.mayday is some(was)
        and not next.goes_on_with(number, was))
  }

  @incidents.keys().filter(number => {
    incident = @incidents[number]
    was = incident.mayday else return false
    kept = next.incidents.get(number)?.mayday else return incident.mode == :live
    incident.mode == :live
      and (kept.declared != was.declared or was.units.any(unit => not kept.units.has(unit)))
  })
}
