// The center's saved state, what follows from it, and the only ways to change it.
import storage
import extra/undo
import widgets/dialog
import widgets/toasts
import ./clocks
import ./rules/center { Center }
import ./rules/desk { Desk, Order }
import ./rules/incident { Refusal }
import ./rules/library { Objection, Revision }
import ./rules/queue
import ./rules/samples

const undo_depth = 50

// A press that comes this soon after the queue has moved was meant for what was there before.
pub const settling_time = 500ms

// A state that Undo can go back to, and the name of the change that led to it.
data Version { center: Center, change: Text }

table Direction | verb: Str | outcome: Str {
  back          | "Undo"    | "Undone"
  forward       | "Redo"    | "Redone"
}

var history = undo.History<Version>.new(max_steps: undo_depth)
var last_change = ""

// The area :unsent outlasts a browser's crash. Undo puts back a whole state, so it has to be
// forgotten when another tab makes a change.
live store = storage.slot(
  "center",
  Center.for_first_visit(),
  area: :unsent,
  on.outside_change: @history.clear(),
)

pub live is_unreadable = @store.is_unreadable
pub live can_undo = @history.can_undo()
pub live can_redo = @history.can_redo()

pub live procedures = @store.value.procedures
pub live spellings = @store.value.spellings()
pub live log = @store.value.log
pub live desk = @store.value.desk
pub live has_live = @desk.incidents.any((_, incident) => incident.mode == :live)
pub live has_practice = @desk.incidents.any((_, incident) => incident.mode == :practice)

pub live prompts = @desk.prompts(clocks.now)
pub live due_count = @prompts.count(it => it.is_ready())
pub live actions = queue.actions(@prompts)
pub live held = queue.held(@prompts)
pub live upcoming = queue.upcoming(@prompts)

live shown = @actions.flat_map(action => action.calls.map(call => copy call.id))

// The queue as she has had time to see it. She expects it to move when she makes a change herself.
var seen = @shown

task settle {
  restart on @shown

  await sleep(settling_time)
  @seen = @shown
}

// If the order is refused, the dispatcher is told why.
pub fn send(order: Order) {
  if order is :complete(id) | :no_answer(id) | :answer(id, _, _)
      and queue.has_displaced(id, @shown, @seen) {
    toasts.show("The calls had just moved, so that press wasn't counted.", kind: :warning)
    return
  }

  now = clocks.read_now()
  (before, change) = @store.change(
    center => (copy center, center.carry_out(order, now))
  ) catch refusal {
    refuse(refusal)
    return
  }

  remember(before, change)
}

pub fn refuse(refusal: Refusal) { toasts.show(refusal.message, kind: :warning) }

// Returns the objection, if there is one, for the form to show.
pub fn revise(revision: Revision) -> Objection? {
  (before, change) = @store.change(
    center => (copy center, center.revise(revision))
  ) catch objection {
    return objection
  }

  remember(before, change)
  none
}

pub fn add_practice_shift() {
  clocks.set_practice_speed(:paused)
  now = clocks.read_now()
  before = @store.change(center => {
    was = copy center
    samples.add_practice_shift(edit center.desk, now, was.spellings())
    was
  })

  remember(before, "Began the practice shift")
}

fn remember(take before: Center, change: Str) {
  @history.record(Version { center: before, change: @last_change })
  @last_change = change
  @seen = @shown
}

pub fn undo_change() { travel(:back) }
pub fn redo_change() { travel(:forward) }

action travel(direction: Direction) {
  skip if running

  // The history moves only once its version has been put back.
  current = Version { center: @store.value, change: @last_change }
  var moved = copy @history, version = copy current
  (has_moved, change) = match direction {
    :back => (moved.undo(edit version), copy current.change)
    :forward => (moved.redo(edit version), copy version.change)
  }

  if not has_moved { return }
  forgotten = current.center.desk.forgotten_by(version.center.desk, clocks.read_now())
  maydays = current.center.desk.maydays_lost_by(version.center.desk)
  if not forgotten.is_empty() or not maydays.is_empty() {
    (at_stake, loss) = warning(forgotten.keys(), maydays.first(), version.center.desk)
    is_sure = await dialog.confirm(
      at_stake,
      detail: "{loss} if this is {direction.outcome.lower_ascii()}: {change}.",
      accept: "{direction.verb} anyway",
      is_destructive: true,
    )
    if not is_sure { return }
  }

  if restore(version, current.center) {
    @history = moved
    @seen = @shown
    toasts.show("{direction.outcome}: {change}")
  } else {
    @history.clear()
    toasts.show("Another tab has made a change since, so nothing was put back.", kind: :warning)
  }
}

// She's asked only once, so a mayday is named in place of any roll call.
fn warning(forgotten: [Text], mayday_at: Int?, next: Desk) -> (Text, Text) {
  number = mayday_at
    else return ("A roll call is waiting for {forgotten.join(", ")}", "It will stop waiting")

  goes_on = next.incidents.get(number)?.mayday is not none
  (
    "A mayday is under way at #{number}",
    if goes_on { "It will lose a unit in trouble" } else { "It will be removed" },
  )
}

// A tab that was frozen isn't told what another saved, so this checks that `known` is the latest.
fn restore(version: Version, known: Center) -> Bool {
  is_restored = @store.change(center => {
    is_latest = center == known
    if is_latest { center = version.center }
    is_latest
  })

  if is_restored { @last_change = version.change }
  is_restored
}
