// A duty is one step of a procedure, as it stands at one incident.
import ./procedure { Procedure, Step, is_mark, is_safety, least, minute }

const retry_wait = 3 * minute

// A join adds a Move crew call, for the other report's crew as it was then. Earlier versions of the
// page saved no origin.
pub type Origin = procedure | join(crew: List<Text>) | mayday | unrecorded

// The deadline that Call now took the place of, which is none if the step was done. It's kept since
// after a join it can't be worked out from the step's timing.
pub data Asked { own_due: Int? }

pub data Duty {
  step: Step,
  // This is none once a step that doesn't repeat has been done.
  due: Int?,
  // When each unit answered the roll call that's open.
  answers: Map<Text, Int> = Map(),
  origin: Origin = :unrecorded,
  // This is set from Call now until that call is made.
  asked: Asked? = none,
  // How often nobody has answered, since the call was last made.
  tries: Int = 0,
}

// A step is timed from the start of its incident. If its first mark has passed, it's due at once.
pub fn Duty.new(step: Step, start: Int, now: Int, origin: Origin) -> Duty {
  claim result.step == step and result.is_new(start, now) and result.origin == origin

  Duty { step, due: max(start + step.timing.first * minute, now), origin }
}

pub spec fn Duty.is_new(self, start: Int, now: Int) -> Bool {
  @due == max(start + @step.timing.first * 60, now)
    and @answers.is_empty()
    and @asked is none
    and @tries == 0
}

// Whatever its title, a procedure's step is never a Move crew call.
pub spec fn Duty.is_from(self, procedure: Procedure) -> Bool {
  procedure.steps.has(@step) and @origin == :procedure
}

pub fn Duty.is_due(self, now: Int) -> Bool { @due is some(due) and due <= now }

pub fn Duty.is_roll_call(self) -> Bool { @step.kind == :roll_call }

pub fn Duty.is_open_roll_call(self, now: Int) -> Bool { @is_roll_call() and @is_due(now) }

// Whether it's an open roll call that has no answer from the unit.
pub fn Duty.is_open_for(self, unit: Str, now: Int) -> Bool {
  @is_open_roll_call(now) and not @answers.has(unit)
}

// When it would be due if Call now hadn't been used.
pub fn Duty.own_due(self) -> Int? {
  claim if @asked is none { result == @due }

  if @asked is some(asked) { asked.own_due } else { @due }
}

// Makes it due at once, if it isn't already, and remembers its own time.
pub fn Duty.call_now(edit self, now: Int) {
  if @is_due(now) { return }
  @asked = Asked { own_due: @own_due() }
  @due = now
}

// Puts off a call that nobody answered. One that repeats is back by its next mark, since a late
// call never pushes back the later ones.
pub fn Duty.try_later(edit self, start: Int, now: Int) {
  claim @is_retry_of(old self, start, now)

  next_mark = @step.timing.repeat_after(now - start).map(elapsed => start + elapsed)
  @due = least(next_mark, now + retry_wait)
  @asked = none
  @tries += 1
}

// It's due in 3 minutes, or at the first mark before then if it repeats.
pub spec fn Duty.is_retry_of(self, was: Duty, start: Int, now: Int) -> Bool {
  repeats = was.step.timing.repeat is not none
  identical(self, Duty { ..was, due: @due, asked: none, tries: @tries })
    and @tries == was.tries + 1
    and @due is some(due)
    and now < due <= now + 180
    and (due == now + 180 or (repeats and is_mark(was.step.timing, due - start)))
    and (every mark: Int {
      if repeats and mark > now and is_mark(was.step.timing, mark - start) { due <= mark }
    })
}

// A unit that answers twice counts from its first answer.
pub fn Duty.set_answer(edit self, unit: Str, has_answered: Bool, now: Int) {
  claim @is_answered(old self, unit, has_answered, now)

  if has_answered { _ = @answers.get_or_insert(unit, now) } else { @answers.swap_remove(unit) }
}

pub spec fn Duty.is_answered(self, was: Duty, unit: Str, has_answered: Bool, now: Int) -> Bool {
  identical(self, Duty { ..was, answers: @answers })
    and @answers.get(unit)
      == (if has_answered { some(was.answers.get(unit) else now) } else { none })
    and (every other: Text {
      other == unit or @answers.get(other) == was.answers.get(other)
    })
}

pub fn Duty.without_answers_of(take self, units: [Text]) -> Duty {
  claim identical(result, Duty { ..old self, answers: result.answers })
  claim every unit: Text {
    result.answers.get(unit) == (if units.has(unit) { none } else { (old @answers).get(unit) })
  }

  @answers.retain((unit, _) => not units.has(unit))
  self
}

// The duty as it stands once its call is finished.
pub fn Duty.made(self, start: Int, now: Int) -> Duty {
  Duty { ..copy self, due: @deadline_after(start, now), answers: Map(), asked: none, tries: 0 }
}

// Returns the deadline that follows a call which is finished at `now`. That's the next of the
// step's own marks, however late the call was, and so one call stands for any marks that it missed.
// A roll call only stands for those before its first answer, since that unit hasn't been heard
// since. An early roll call or safety check doesn't stand for the one at its own time.
fn Duty.deadline_after(self, start: Int, now: Int) -> Int? {
  claim @is_followed_by(result, start, now)
  claim (result is none) == (@step.timing.repeat is none and not @is_early_check(start, now))
  claim if result is some(next) {
    is_mark(@step.timing, next - start) or (is_safety(@step) and next == @own_due())
  }

  // No mark that's still to come is skipped, and nor is one that came after a unit had answered.
  claim if result is some(next) and @step.timing.repeat is not none {
    every mark: Int {
      if mark > now and is_mark(@step.timing, mark - start) { next <= mark }
    }
  }

  claim if result is some(next) and @step.timing.repeat is not none {
    every _, heard in @answers {
      every mark: Int {
        if mark > heard and is_mark(@step.timing, mark - start) { next <= mark }
      }
    }
  }

  // A call isn't asked for again as soon as it has been made.
  claim if result is some(next) and @answers.is_empty() { next > now }

  began = min(now, @answers.values().min() else now)
  next_mark = @step.timing.repeat_after(began - start).map(elapsed => start + elapsed)
  own_time = @asked?.own_due else (start + @step.timing.first * minute)
  if @step.kind.rank == :safety and began < own_time {
    least(next_mark, own_time)
  } else {
    next_mark
  }
}

// Whether `deadline` is the first time that the step is owed after the call began, which was at its
// first answer if it had any. Only a step that doesn't repeat has none, and never an early check.
pub spec fn Duty.is_followed_by(self, deadline: Int?, start: Int, now: Int) -> Bool {
  match deadline {
    none => @step.timing.repeat is none and not @is_early_check(start, now)
    some(next) => @is_owed_at(next, start)
      and @began_before(next, now)
      and (every time: Int {
        if @began_before(time, now) and @is_owed_at(time, start) { next <= time }
      })
  }
}

// Whether the step is owed at this time, whatever calls were made before it.
spec fn Duty.is_owed_at(self, time: Int, start: Int) -> Bool {
  (@step.timing.repeat is not none and is_mark(@step.timing, time - start))
    or (is_safety(@step) and time == @own_time(start))
}

spec fn Duty.is_early_check(self, start: Int, now: Int) -> Bool {
  is_safety(@step) and @began_before(@own_time(start), now)
}

// A call is early if it's before the deadline that Call now replaced, or else the step's first
// time.
spec fn Duty.own_time(self, start: Int) -> Int {
  if @asked is some(asked) and asked.own_due is some(time) { return time }
  start + @step.timing.first * 60
}

pub spec fn Duty.began_before(self, time: Int, now: Int) -> Bool {
  now < time or (any _, heard in @answers { heard < time })
}

// Combines what two reports of one fire owe for the same step. A call that's done at one and
// waiting at the other is still waiting, since it may have been about the other address.
pub fn Duty.combined(self, other: Duty) -> Duty {
  claim result.combines(self, other)
  claim every unit: Text {
    is_sooner(result.answers.get(unit), @answers.get(unit), other.answers.get(unit))
  }

  var answers = @answers
  for unit, heard in other.answers {
    invariant every name: Text {
      is_sooner(
        answers.get(name),
        @answers.get(name),
        if _rest.has(name) { none } else { other.answers.get(name) },
      )
    }

    answers[unit] = min(heard, answers.get(unit) else heard)
  }

  Duty {
    step: Step { ..@step, timing: @step.timing.stricter(other.step.timing) },
    due: least(@due, other.due),
    answers,
    origin: @origin,
    asked: if @asked is none and other.asked is none {
      none
    } else {
      Asked { own_due: least(@own_due(), other.own_due()) }
    },
    tries: max(@tries, other.tries),
  }
}

// `one` is the duty of the report that's kept.
pub spec fn Duty.combines(self, one: Duty, other: Duty) -> Bool {
  @step.kind == one.step.kind
    and @step.title == one.step.title
    and @step.route == one.step.route
    and @step.script == one.step.script
    and @origin == one.origin
    and @step.timing.first == min(one.step.timing.first, other.step.timing.first)
    and is_sooner(@step.timing.repeat, one.step.timing.repeat, other.step.timing.repeat)
    and is_sooner(@due, one.due, other.due)
    and is_sooner(@own_due(), one.own_due(), other.own_due())
    and @tries == max(one.tries, other.tries)
}

// Takes a duty that only the report which began at `start` has into a join. If the other began
// sooner, its crew has never had this check, so that's owed by its first time on their clock.
pub fn Duty.carried(self, start: Int, other_start: Int, now: Int) -> Duty {
  claim result.carries(self, start, other_start, now)

  if start <= other_start or @step.kind.rank != :safety { return self }
  deadline = @due else return self
  first_time = other_start + @step.timing.first * minute
  Duty {
    ..copy self,
    due: min(deadline, max(first_time, now)),
    asked: @asked.map(asked => Asked { own_due: asked.own_due.map(due => min(due, first_time)) }),
  }
}

// Whether this is what a join makes of a duty that only the report which began at `start` has.
pub spec fn Duty.carries(self, only: Duty, start: Int, other_start: Int, now: Int) -> Bool {
  if start <= other_start or not is_safety(only.step) { return identical(self, only) }
  due = only.due else return identical(self, only)
  first_time = other_start + only.step.timing.first * 60
  @due == min(due, max(first_time, now))
    and identical(self, Duty { ..only, due: @due, asked: @asked })
    and if only.asked?.own_due is some(own) {
      @asked?.own_due == min(own, first_time)
    } else {
      @asked == only.asked
    }
}

// Whether `time` is the sooner of the other two, where none means never.
pub spec fn is_sooner(time: Int?, one: Int?, other: Int?) -> Bool {
  match (one, other) {
    (some(first), some(second)) => time == some(min(first, second))
    (some(only), none) | (none, some(only)) => time == some(only)
    (none, none) => time is none
  }
}
