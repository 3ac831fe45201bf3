// Changes to a center's list of procedures. An open incident has its own copy of each step, so
// nothing here can move a deadline.
import json { Json }
import unicode
import ./names
import ./procedure { Procedure, Step, StepKey }

pub type Revision =
  | add(procedure: Procedure)
  | take_in(incoming: List<Procedure>)
  | rename(name: Text, new_name: Text)
  | delete(name: Text)
  | save_step(name: Text, replaces: StepKey?, step: Step)
  | remove_step(name: Text, step: Step)

pub table Objection | message: Str {
  no_name           | "Give the procedure a name."
  name_taken        | "There's already a procedure with that name."
  no_such_procedure | "That procedure has been renamed or deleted."
  no_title          | "Give the step a title."
  no_channel        | "Say which radio channel it's on."
  step_taken        | "A procedure can't have the same step twice. To repeat one, give it an interval."
}

// Makes the change and says what it did, or objects and leaves the list as it was.
pub fn revise(edit procedures: List<Procedure>, revision: Revision) -> Text {
  claim if fails { identical(procedures, old procedures) }
  claim if repeats_no_step(old procedures) { repeats_no_step(procedures) }

  match revision {
    :add(procedure) => {
      procedures.push(checked(procedures, procedure))
      "Added {procedure.name}"
    }
    :take_in(incoming) => {
      procedures = taken_in(procedures, incoming)
      "Imported procedures"
    }
    :rename(name, new_name) => {
      at = position_of(procedures, name)
      procedures[at].name = free_name(procedures, new_name, at)
      "Renamed {name}"
    }
    :delete(name) => "Deleted {procedures.remove(position_of(procedures, name)).name}"
    :save_step(name, replaces, step) => {
      at = position_of(procedures, name)
      procedures[at].steps = with_step(procedures[at].steps, replaces, step)
      "Saved {step.title} in {name}"
    }
    :remove_step(name, step) => {
      at = position_of(procedures, name)
      procedures[at].steps.retain(other => other.key() != step.key())
      "Removed {step.title} from {name}"
    }
  }
}

// An incident has each step once, so the second of two would never be prompted.
spec fn repeats_no_step(procedures: [Procedure]) -> Bool {
  every procedure in procedures { are_distinct(procedure.steps) }
}

spec fn are_distinct(steps: [Step]) -> Bool { steps.all_distinct(step => step.key()) }

// Returns the procedure tidied, so long as it could be added to these.
fn checked(procedures: [Procedure], procedure: Procedure) -> Procedure {
  claim if succeeds { are_distinct(result.steps) }

  var steps = List<Step>()
  for step in procedure.steps { steps = with_step(steps, none, step) }
  Procedure { name: free_name(procedures, procedure.name, none), steps }
}

// An incoming procedure replaces one of the same name.
fn taken_in(procedures: [Procedure], incoming: [Procedure]) -> List<Procedure> {
  claim if succeeds and repeats_no_step(procedures) { repeats_no_step(result) }

  var merged = procedures.filter(own => not incoming.any(it => is_same_name(it.name, own.name)))
  for procedure in incoming { merged.push(checked(merged, procedure)) }
  merged
}

fn is_same_name(one: Str, other: Str) -> Bool {
  unicode.name_key(names.tidy(one)) == unicode.name_key(names.tidy(other))
}

fn position_of(procedures: [Procedure], name: Str) -> Size {
  procedures.find_where(it => it.name == name) else fail Objection.no_such_procedure
}

// Returns the name tidied, so long as no procedure but the one at `own` has it.
fn free_name(procedures: [Procedure], typed: Str, own: Int?) -> Text {
  name = names.tidy(typed)
  if name.is_empty() { fail Objection.no_name }
  for at, other in procedures {
    if at != own and is_same_name(other.name, name) { fail Objection.name_taken }
  }

  name
}

// Steps are kept in the order that they first fall due.
fn with_step(steps: [Step], replaces: StepKey?, typed: Step) -> List<Step> {
  claim if succeeds and are_distinct(steps) { are_distinct(result) }

  step = Step { ..typed, title: names.tidy(typed.title), script: names.tidy(typed.script) }
  if names.plain(step.title).is_empty() { fail Objection.no_title }
  if step.route is :other_channel(channel) and names.plain(channel).is_empty() {
    fail Objection.no_channel
  }

  var kept = steps.filter(other => other.key() != replaces)
  likeness = step.likeness()
  if kept.any(other => other.likeness() == likeness) { fail Objection.step_taken }
  kept.push(step)
  kept.sorted_by(it => it.timing.first)
}

// One example of each step that other procedures have and this one doesn't.
pub fn steps_lacking(procedures: [Procedure], own: Procedure) -> List<Step> {
  var seen = Set.of(own.steps.map(step => step.likeness()))
  var found = List<Step>()
  for step in procedures.flat_map(it => it.steps) {
    if seen.add(step.likeness()) { found.push(step) }
  }

  found
}

data ProcedureFile { procedures: List<Procedure> }
ProcedureFile is Json { is_saved = true }

pub fn to_file(procedures: [Procedure]) -> Text { json.encode(ProcedureFile { procedures }) }

pub data UnknownKey { name: Text }

// Returns none if it isn't a file of procedures. It fails at a key that would otherwise be skipped,
// since that may be a slip for one that matters.
pub fn from_file(text: Str) -> List<Procedure>? {
  file = json.parse_with(text, json.Options { allow_duplicates: true }) catch _ { return none }
  check_keys(file.root(), "")
  (try json.try_decode<ProcedureFile>(text)).procedures
}

// json.decode_strict won't do here, since it doesn't name a stray key that follows a route's own.
fn check_keys(node: json.Node, parent: Str) fails UnknownKey {
  match node.value() {
    :list(items) => for item in items { check_keys(item, parent) }
    :object(members) => for member in members {
      if not is_known(parent, member.name) { fail UnknownKey { name: member.name } }
      check_keys(member.value, member.name)
    }
    else => {}
  }
}

table is_known(parent: Str, name: Str) -> Bool {
  ""           | "procedures"        => true
  "procedures" | "name" or "steps"   => true
  "steps"      | "title" or "kind" or "route" or "timing" or "script" => true
  "route"      | "other_channel"     => true
  "timing"     | "first" or "repeat" => true
  _            | _                   => false
}
