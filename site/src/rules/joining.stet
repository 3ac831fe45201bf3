// Joining two reports of the same fire.
part of incident

// Takes over the other report's crew, clock and duties, and keeps this one's name and channel.
pub fn Incident.absorb(edit self, other: Incident) {
  claim fails == (old @mode != other.mode)
  claim if fails { identical(self, old self) }
  claim @mode == old @mode and @name == old @name and @channel == old @channel

  // It has the earlier start, and both crews.
  claim if succeeds { @start == min(old @start, other.start) }
  claim if succeeds {
    every unit: Text {
      @crew.has(unit) == ((old @crew).has(unit) or other.crew.has(unit))
    }
  }

  // Nothing that either was waiting for is dropped or put off, and no deadline is made up.
  claim if succeeds {
    keeps_deadlines(self, old self) and keeps_deadlines(self, other)
  }

  claim every key, duty in @duties {
    ((old @duties).get(key) is some(own) and duty.due == own.due)
      or (other.duties.get(key) is some(theirs) and duty.due == theirs.due)
  }

  // Nobody is counted as having answered who hadn't.
  claim every key, duty in @duties {
    every unit, _ in duty.answers {
      ((old @duties).get(key) is some(own) and own.answers.has(unit))
        or (other.duties.get(key) is some(theirs) and theirs.answers.has(unit))
    }
  }

  // Nobody who had answered is asked again, or counted as heard any later than they were.
  claim if succeeds { keeps_answers(self, old self) and keeps_answers(self, other) }

  // A step that both have is combined, and one that only one has is just as it was.
  claim if succeeds {
    every key: StepKey {
      is_combined(@duties.get(key), (old @duties).get(key), other.duties.get(key))
    }
  }

  if @mode != other.mode { fail Refusal.mixed_modes }
  @start = min(@start, other.start)
  @crew.add_all(other.crew)
  @duties = combined_duties(@duties, other.duties)
  for name in other.procedures {
    if not @procedures.has(name) { @procedures.push(name) }
  }
}

// Whether this is the two reports joined, with `extra` as a new step if neither of them has it.
pub spec fn Incident.is_joined(
  self,
  kept: Incident,
  other: Incident,
  extra: Step?,
  now: Int,
) -> Bool {
  @name == kept.name
    and @channel == kept.channel
    and @mode == kept.mode
    and @start == min(kept.start, other.start)
    and (every unit: Text {
      @crew.has(unit) == (kept.crew.has(unit) or other.crew.has(unit))
    })
    and (every key: StepKey {
      if extra is some(step)
          and key == step.key()
          and not kept.duties.has(key)
          and not other.duties.has(key) {
        @duties.get(key) is some(duty) and duty.step == step and duty.is_new(@start, now)
      } else {
        is_combined(@duties.get(key), kept.duties.get(key), other.duties.get(key))
      }
    })
}

spec fn keeps_answers(after: Incident, before: Incident) -> Bool {
  every key, duty in before.duties {
    every unit, heard in duty.answers {
      after.duties.get(key) is some(kept) and kept.answers.get(unit) is some(at) and at <= heard
    }
  }
}

fn combined_duties(own: Map<StepKey, Duty>, theirs: Map<StepKey, Duty>) -> Map<StepKey, Duty> {
  claim every key: StepKey { is_combined(result.get(key), own.get(key), theirs.get(key)) }

  var duties = copy own
  for key, duty in theirs {
    duties[key] = if own.get(key) is some(kept) { kept.combined(duty) } else { duty }
  }

  duties
}

spec fn is_combined(joined: Duty?, own: Duty?, theirs: Duty?) -> Bool {
  match (own, theirs) {
    (some(one), some(other)) => joined is some(duty) and duty.combines(one, other)
    (some(only), none) | (none, some(only)) => identical(joined, some(only))
    (none, none) => joined is none
  }
}
