// The desk compares names exactly, so each one that reaches it takes the spelling that's in use.
import ./incident { Report }
import ./names
import ./procedure { Procedure, Step }

// `steps` are those of the open incidents.
pub data Spellings { units: List<Text> = [], channels: List<Text> = [], steps: List<Step> = [] }

pub fn Spellings.unit(self, typed: Str) -> Text { names.call_sign(typed, @units) }

pub fn Spellings.channel(self, typed: Str) -> Text { names.call_sign(typed, @channels) }

pub fn Spellings.report(self, typed: Report) -> Report {
  Report { ..typed, channel: @channel(typed.channel), crew: names.call_signs(typed.crew, @units) }
}

pub fn Spellings.procedure(self, typed: Procedure) -> Procedure {
  claim is_respelled(result, typed)

  in_use = Set.of(@steps.map(step => step.key()))
  alike = Map.of(@steps, step => (step.likeness(), copy step))

  // An earlier version may have saved two steps that are alike in one procedure. Both are owed.
  var taken = Set.of(typed.steps.map(step => step.key()))
  var steps = copy typed.steps
  for edit step in steps {
    if step.route is :other_channel(channel) { step.route = :other_channel(@channel(channel)) }
    known = alike.get(step.likeness()) else continue
    if not in_use.has(step.key()) and taken.add(known.key()) { step.title = known.title }
  }

  Procedure { name: typed.name, steps }
}

// Nothing differs but its steps' titles, and the names of their channels.
pub spec fn is_respelled(procedure: Procedure, typed: Procedure) -> Bool {
  procedure.name == typed.name
    and procedure.steps.size == typed.steps.size
    and (every i, step in procedure.steps {
      was = typed.steps[i]
      step == Step { ..was, title: step.title, route: step.route }
        and (step.route == was.route
          or (step.route is :other_channel(_) and was.route is :other_channel(_)))
    })
}
