// Joining two reports of the same fire.
part of incident

// Takes over the other report's crew, clock and duties, and keeps this one's name, channel and
// mayday.
pub fn Incident.absorb(edit self, other: Incident, now: Int) {
  claim fails == (old @mode != other.mode or other.mayday is not none)
  claim if fails { identical(self, old self) }
  claim @mode == old @mode and @name == old @name and @channel == old @channel

  // It has the earlier start, and both crews.
  claim if succeeds { @start == min(old @start, other.start) }
  claim if succeeds {
    every unit: Text {
      @crew.has(unit) == ((old @crew).has(unit) or other.crew.has(unit))
    }
  }

  // A mayday's calls are just as they were, apart from their answers.
  claim every key, was in old @duties {
    if key.mayday is not none {
      @duties.get(key) is some(duty) and identical(duty, Duty { ..was, answers: duty.answers })
    }
  }

  // Nothing that either was waiting for is dropped or put off.
  claim if succeeds {
    keeps_deadlines(self, old self) and keeps_deadlines(self, other)
  }

  // No deadline is made up. Each is a report's own, or a safety step's first time at this fire.
  claim every key, duty in @duties {
    ((old @duties).get(key) is some(own) and duty.due == own.due)
      or (other.duties.get(key) is some(theirs) and duty.due == theirs.due)
      or (is_safety(duty.step) and duty.due == max(@start + duty.step.timing.first * 60, now))
  }

  claim if succeeds {
    checks_first_crew(self, old self, other, now) and checks_first_crew(self, other, old self, now)
  }

  // Nobody is counted as having answered who hadn't.
  claim every key, duty in @duties {
    every unit, _ in duty.answers {
      ((old @duties).get(key) is some(own) and own.answers.has(unit))
        or (other.duties.get(key) is some(theirs) and theirs.answers.has(unit))
    }
  }

  // Nobody who had answered is asked again, or counted as heard any later than they were, unless
  // the other report is waiting for them.
  claim if succeeds {
    keeps_answers(self, old self, other, now) and keeps_answers(self, other, old self, now)
  }

  // A step that both have is combined, and one that only one has is carried over.
  claim if succeeds {
    every key: StepKey { is_combined(@duties.get(key), key, old self, other, now) }
  }

  if @mode != other.mode { fail Refusal.mixed_modes }
  if other.mayday is not none { fail Refusal.mayday_joined }
  prove every key, duty in @duties {
    every unit: Text {
      if duty.answers.has(unit) { key.kind == :roll_call and @crew.has(unit) }
    }
  }

  prove every key, duty in other.duties {
    every unit: Text {
      if duty.answers.has(unit) { key.kind == :roll_call and other.crew.has(unit) }
    }
  }

  @duties = combined_duties(self, other, now)
  prove every key, duty in @duties {
    every unit, _ in duty.answers {
      key.kind == :roll_call and (@crew.has(unit) or other.crew.has(unit))
    }
  }

  @start = min(@start, other.start)
  @crew.add_all(other.crew)
  for name in other.procedures {
    if not @procedures.has(name) { @procedures.push(name) }
  }
}

// The crew that has been there longer doesn't wait past its time for a check that's new to it.
spec fn checks_first_crew(after: Incident, first: Incident, second: Incident, now: Int) -> Bool {
  first.start >= second.start
    or (every key, duty in second.duties {
      if key.mayday is none
          and is_safety(duty.step)
          and duty.due is not none
          and not first.duties.has(key) {
        after.duties.get(key) is some(kept)
          and kept.due is some(due)
          and (due <= now or due - first.start <= duty.step.timing.first * 60)
      }
    })
}

spec fn keeps_answers(after: Incident, before: Incident, partner: Incident, now: Int) -> Bool {
  every key, duty in before.duties {
    every unit, heard in duty.answers {
      partner.misses(unit, now)
        or (after.duties.get(key) is some(kept)
          and kept.answers.get(unit) is some(at)
          and at <= heard)
    }
  }
}

fn combined_duties(own: Incident, theirs: Incident, now: Int) -> Map<StepKey, Duty> {
  claim every key: StepKey { is_combined(result.get(key), key, own, theirs, now) }
  claim every key, duty in result {
    every unit, _ in duty.answers {
      (own.duties.get(key) is some(one) and one.answers.has(unit))
        or (theirs.duties.get(key) is some(other) and other.answers.has(unit))
    }
  }

  missing_here = own.missing_from_any_open_roll(now)
  missing_there = theirs.missing_from_any_open_roll(now)
  var duties = copy own.duties
  for key, edit duty in duties {
    duty = duty.without_answers_of(missing_there)
    if key.mayday is none { duty = duty.carried(own.start, theirs.start, now) }
  }

  prove every key, _ in own.duties {
    theirs.duties.has(key) or is_combined(duties.get(key), key, own, theirs, now)
  }

  spec carried = duties
  for key, duty in theirs.duties {
    invariant every done: StepKey {
      if theirs.duties.has(done) and not _rest.has(done) {
        is_combined(duties.get(done), done, own, theirs, now)
      } else {
        identical(duties.get(done), carried.get(done))
      }
    }

    added = duty.without_answers_of(missing_here)
    duties[key] = if own.duties.get(key) is some(kept) {
      kept.without_answers_of(missing_there).combined(added)
    } else {
      added.carried(theirs.start, own.start, now)
    }
  }

  duties
}
