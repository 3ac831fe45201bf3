// The desk compares names exactly, so each unit, channel and step takes the spelling that's in use.
// That's decided as a change is saved, by `Center.carry_out` or `Center.revise`, since another tab
// may have given the name a spelling after it was typed. What a form shows is only a preview.
import ./incident { Report }
import ./library { Revision }
import ./names
import ./procedure { Procedure, Step }

// `steps` are those of the open incidents.
pub data Spellings { units: List<Text> = [], channels: List<Text> = [], steps: List<Step> = [] }

pub fn Spellings.unit(self, typed: Str) -> Text { names.call_sign(typed, @units) }

pub fn Spellings.channel(self, typed: Str) -> Text { names.call_sign(typed, @channels) }

// The chips to show for a new incident's units. Those that are `shown` already keep their spelling.
pub fn Spellings.chips(self, typed: [Text], shown: [Text]) -> List<Text> {
  names.call_signs(typed, shown + @units)
}

// The units that an open incident's crew lacks, so that typing one that it has is no change.
pub fn Spellings.arrivals(self, typed: [Text], crew: [Text]) -> List<Text> {
  names.call_signs(typed, @units).filter(unit => not names.is_among(unit, crew))
}

pub fn Spellings.report(self, typed: Report) -> Report {
  Report { ..typed, channel: @channel(typed.channel), crew: names.call_signs(typed.crew, @units) }
}

// The procedure as an incident is to follow it. Its steps take the titles of the open incidents'
// steps that are alike, so that an upgrade or a join sees them as the same.
pub fn Spellings.procedure(self, typed: Procedure) -> Procedure {
  claim is_respelled(result, typed)

  open_keys = Set.of(@steps.map(step => step.key()))
  open_by_likeness = Map.of(@steps, step => (step.likeness(), copy step))
  var own_keys = Set.of(typed.steps.map(step => step.key()))
  var steps = copy typed.steps
  for edit step in steps {
    if step.route is :other_channel(channel) { step.route = :other_channel(@channel(channel)) }

    // Its title stays if an open incident spells it so, or if none has that step.
    if open_keys.has(step.key()) { continue }
    open = open_by_likeness.get(step.likeness()) else continue

    // An earlier version may have saved one step in two spellings. Both are owed, so they mustn't
    // end up with one key.
    if own_keys.has(open.key()) { continue }
    own_keys.add(open.key())
    step.title = open.title
  }

  Procedure { name: typed.name, steps }
}

// Nothing differs but its steps' titles, and the names of their channels.
pub spec fn is_respelled(procedure: Procedure, typed: Procedure) -> Bool {
  procedure.name == typed.name
    and procedure.steps.size == typed.steps.size
    and (every i, step in procedure.steps {
      was = typed.steps[i]
      step == Step { ..was, title: step.title, route: step.route }
        and (step.route == was.route
          or (step.route is :other_channel(_) and was.route is :other_channel(_)))
    })
}

// A change to the procedures, with the channels that its steps are to be saved with. Their titles
// stay as they were entered.
pub fn Spellings.revision(self, typed: Revision) -> Revision {
  match typed {
    :save_step(name, replaces, step) => :save_step(name, replaces, on_channel(step, @channels))
    :take_in(incoming) => :take_in(@imported(incoming))
    // A copy keeps the spellings of its original.
    :add(procedure) =>
      :add(Procedure { ..procedure, steps: procedure.steps.map(step => on_channel(step, [])) })
    :rename(_, _) | :delete(_) | :remove_step(_, _) => typed
  }
}

// A channel that's new to this console takes its first spelling in the file.
fn Spellings.imported(self, take incoming: List<Procedure>) -> List<Procedure> {
  var known = copy @channels
  for edit procedure in incoming {
    for edit step in procedure.steps {
      step = on_channel(step, known)
      if step.route is :other_channel(channel) and not known.has(channel) { known.push(channel) }
    }
  }

  incoming
}

// A procedure's channels are always plain, even if an earlier version saved the known one as it was
// pasted.
fn on_channel(step: Step, known: [Text]) -> Step {
  :other_channel(typed) = step.route else return step
  Step { ..step, route: :other_channel(names.capitals(names.call_sign(typed, known))) }
}
