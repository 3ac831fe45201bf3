// A center's procedures: what is owed at an incident, to whom, and when.
import unicode
import ./mayday { MaydayCall }
import ./names

// Every clock here counts whole seconds.
pub const minute = 60

const minutes_a_day = 1440

pub type Minutes = Int where 0 <= it <= minutes_a_day, "Enter from 0 to 1440 minutes."
pub type Interval = Int where 1 <= it <= minutes_a_day, "Enter from 1 to 1440 minutes."

// These are in order of urgency.
pub type Rank = safety | routine | courtesy

pub table Kind | label: Str      | rank: Rank {
  roll_call    | "Roll call"     | :safety
  safety_check | "Safety check"  | :safety
  notice       | "Time notice"   | :routine
  utility      | "Utility call"  | :routine
  courtesy     | "Courtesy call" | :courtesy
}

// How a step's call goes out.
pub type Route = incident_channel | other_channel(Text) | phone

pub data Timing { first: Minutes, repeat: Interval? = none }

pub data Step { title: Text, kind: Kind, route: Route, timing: Timing, script: Text = "" }

// What an incident files a step under: its kind and, case aside, its exact title. Steps with two
// keys can still be one step, which `likeness` finds and `Spellings.procedure` gives one title.
// The kind counts so that a courtesy call can never stand in for a roll call of the same name.
// Nor can any step stand in for one of a mayday's calls, which its key names.
pub data StepKey { kind: Kind, title: Text, mayday: MaydayCall? = none }

pub fn Step.key(self) -> StepKey { StepKey { kind: @kind, title: unicode.name_key(@title) } }

// Steps are alike if their keys differ only in the kind of space or dash, or in what doesn't show.
// A key can't overlook those itself, since saved incidents are checked against their keys.
pub fn Step.likeness(self) -> StepKey {
  StepKey { kind: @kind, title: unicode.name_key(names.plain(@key().title)) }
}

// Whether No answer can put it off. Move crew and a mayday's calls are safety steps, which can't
// wait.
pub fn Step.can_wait(self) -> Bool {
  claim result == (@kind is :notice | :utility | :courtesy)

  @kind.rank != :safety
}

// Claims say this and don't read the ranks, so that a slip in that table isn't in them too.
pub spec fn is_safety(step: Step) -> Bool { step.kind is :roll_call | :safety_check }

pub data Procedure { name: Text, steps: List<Step> }

// A step's marks are the times at which it falls due, in seconds since its incident began. This is
// the plain definition, which the code below is held to.
pub spec fn is_mark(timing: Timing, elapsed: Int) -> Bool {
  since_first = elapsed - timing.first * 60
  match timing.repeat {
    some(interval) => since_first >= 0 and since_first % (interval * 60) == 0
    none => since_first == 0
  }
}

// Returns the first mark after `elapsed`, or none if the step doesn't repeat.
pub fn Timing.repeat_after(self, elapsed: Int) -> Int? {
  claim (result is none) == (@repeat is none)
  claim if result is some(next) { next > elapsed and is_mark(self, next) }
  claim if result is some(next) {
    every mark: Int {
      if mark > elapsed and is_mark(self, mark) { next <= mark }
    }
  }

  period = (try @repeat) * minute
  first = @first * minute
  if elapsed < first { return first }
  first + ((elapsed - first) / period + 1) * period
}

// Returns a timing that starts as soon as either does, and repeats as often as either does.
pub fn Timing.stricter(self, other: Timing) -> Timing {
  claim result.first == min(@first, other.first)
  claim if @repeat is some(own) { result.repeat is some(kept) and kept <= own }
  claim if other.repeat is some(theirs) { result.repeat is some(kept) and kept <= theirs }
  claim result.repeat == @repeat or result.repeat == other.repeat

  Timing { first: min(@first, other.first), repeat: least(@repeat, other.repeat) }
}

// Returns the smaller of two times, where none means never.
pub fn least<T: Ordered + Copy>(one: T?, other: T?) -> T? {
  first = one else return other
  second = other else return one
  if second < first { second } else { first }
}
