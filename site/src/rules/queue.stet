// Merges everything that's due, at every incident, into one list of actions.
import ./incident { Mode }
import ./prompt { Prompt, PromptId }

// What the dispatcher does in one go: a phone call, or the calls that share a radio channel.
pub type Action { pub readonly calls: List<Prompt> } where calls.size >= 1
  claim every i in 1..@calls.size { shares_channel(@calls[0], @calls[i]) }
  claim is_in_order(@calls) and is_by_pressure(@calls)

pub fn Action.lead(self) -> read Prompt { @calls[0] }

// Practice is never grouped with live traffic, so that it can't be read out as if it were real.
fn shares_channel(one: Prompt, other: Prompt) -> Bool {
  claim result
    == (one.mode == other.mode and one.line is :radio(channel) and other.line == :radio(channel))

  one.line != :phone and one.line == other.line and one.mode == other.mode
}

// Real incidents come before practice. Among either, Emergency traffic is first. Moving a crew is
// next, since until then it can't hear the rest. Then it's the mayday's other calls, then safety,
// then routine, then courtesy.
spec fn outranks(one: Prompt, other: Prompt) -> Bool {
  if one.mode != other.mode { return one.mode == :live }
  if other.id.step.mayday == :emergency_traffic { return false }
  if one.id.step.mayday == :emergency_traffic { return true }
  if other.to_move is not none { return false }
  if one.to_move is not none { return true }
  if other.id.step.mayday is not none { return false }
  if one.id.step.mayday is not none { return true }
  match one.step.kind {
    :roll_call | :safety_check => other.step.kind is :notice | :utility | :courtesy
    :notice | :utility => other.step.kind is :courtesy
    :courtesy => false
  }
}

spec fn is_in_order(calls: [Prompt]) -> Bool {
  every later in 0..calls.size {
    every earlier in 0..later { tier(calls[earlier]) <= tier(calls[later]) }
  }
}

// These are in order, with the most urgent first.
type Urgency = emergency_traffic | move_crew | mayday | safety | routine | courtesy

const tiers_per_mode = Urgency.all.size

// The lower its tier, the more urgent a call is. Every live tier is below every practice one.
fn tier(call: Prompt) -> Int { tiers_per_mode * Int(call.mode) + Int(urgency(call)) }

fn urgency(call: Prompt) -> Urgency {
  if call.id.step.mayday == :emergency_traffic { return :emergency_traffic }
  if call.to_move is not none { return :move_crew }
  if call.id.step.mayday is not none { return :mayday }
  match call.step.kind.rank {
    :safety => :safety
    :routine => :routine
    :courtesy => :courtesy
  }
}

pub proof fn tiers_follow_rank(one: Prompt, other: Prompt) {
  claim (tier(one) < tier(other)) == outranks(one, other)
}

// Among calls of one rank, the one that's most overdue is the most pressing.
spec fn presses(one: Prompt, other: Prompt) -> Bool {
  tier(one) < tier(other) or (tier(one) == tier(other) and one.wait <= other.wait)
}

spec fn is_by_pressure(calls: [Prompt]) -> Bool {
  every later in 0..calls.size {
    every earlier in 0..later { presses(calls[earlier], calls[later]) }
  }
}

spec fn leads(lead: Prompt, calls: [Prompt]) -> Bool {
  every call in calls { presses(lead, call) }
}

spec fn splits_fairly(lead: Prompt, next: Prompt, left: [Prompt]) -> Bool {
  every call in left {
    if shares_channel(lead, call) { not shares_channel(lead, next) and tier(next) < tier(call) }
  }
}

spec fn is_queued(call: Prompt) -> Bool { call.wait <= 0 and not call.is_held }

pub spec fn calls_of(queue: [Action]) -> [Prompt] { queue.flat_map(action => action.calls) }

spec fn is_emergency(call: Prompt) -> Bool { call.id.step.mayday == :emergency_traffic }

spec fn is_urgent(call: Prompt) -> Bool { is_emergency(call) or call.to_move is not none }

// Whether the first action of the call's mode begins with Emergency traffic, or else with Move crew
// if that's all that the call is.
spec fn begins_as_urgently(queue: [Action], call: Prompt) -> Bool {
  first = queue.find_where(action => action.calls[0].mode == call.mode) else return false
  lead = queue[first].calls[0]
  if is_emergency(call) { is_emergency(lead) } else { is_urgent(lead) }
}

// The first action of its mode is no later than its own, so that one's lead is at least as
// pressing.
proof fn urgent_comes_first(queue: [Action], call: Prompt) {
  require calls_of(queue).has(call) and is_urgent(call)
  require every later in 0..queue.size {
    every earlier in 0..=later { leads(queue[earlier].calls[0], queue[later].calls) }
  }

  claim begins_as_urgently(queue, call)

  own = queue.find_where(action => action.calls.has(call)) else return
  first = queue.find_where(action => action.calls[0].mode == call.mode) else return
  prove first <= own and presses(queue[first].calls[0], call)
}

pub fn actions(prompts: [Prompt]) -> List<Action> {
  // Every call that's due and isn't held is there once, and nothing else is.
  claim is_permutation(calls_of(result), prompts.filter(it => is_queued(it)))

  // Grouping never puts a call ahead of one that outranks it.
  claim is_in_order(calls_of(result))

  // Each action is led by the most pressing of all the calls that are left.
  claim every later in 0..result.size {
    every earlier in 0..=later { leads(result[earlier].calls[0], result[later].calls) }
  }

  // A mode's first action begins with Emergency traffic if that's due, or else Move crew if that
  // is.
  claim every prompt in prompts {
    if is_queued(prompt) and is_urgent(prompt) { begins_as_urgently(result, prompt) }
  }

  // A channel's calls are split only if the action that comes next is more urgent, on another line.
  claim every later in 0..result.size {
    every earlier in 0..later {
      splits_fairly(result[earlier].calls[0], result[earlier + 1].calls[0], result[later].calls)
    }
  }

  var waiting = prompts.filter(it => it.is_ready())
  waiting.sort_by(call => (tier(call), call.wait))
  var queue = List<Action>()
  while not waiting.is_empty() {
    invariant is_permutation(calls_of(queue) + waiting, prompts.filter(it => is_queued(it)))

    // Both lists are in order, and nothing that's queued is less urgent than what's still waiting.
    invariant is_in_order(calls_of(queue)) and is_in_order(waiting)
    invariant every call in calls_of(queue) {
      every left in waiting { tier(call) <= tier(left) }
    }

    invariant is_by_pressure(waiting)
    invariant every action in queue { leads(action.calls[0], waiting) }
    invariant every later in 0..queue.size {
      every earlier in 0..=later { leads(queue[earlier].calls[0], queue[later].calls) }
    }

    invariant every later in 0..queue.size {
      every earlier in 0..later {
        splits_fairly(queue[earlier].calls[0], queue[earlier + 1].calls[0], queue[later].calls)
      }
    }

    invariant every i in 1..queue.size {
      splits_fairly(queue[i - 1].calls[0], queue[i].calls[0], waiting)
    }

    invariant queue.is_empty()
      or waiting.is_empty()
      or splits_fairly(queue[queue.size - 1].calls[0], waiting[0], waiting)

    (action, rest) = split_first_action(waiting)
    queue.push(action)
    waiting = rest
  }

  prove every prompt in prompts {
    if is_queued(prompt) and is_urgent(prompt) { begins_as_urgently(queue, prompt) }
  } by {
    if is_queued(prompt) and is_urgent(prompt) { urgent_comes_first(queue, prompt) }
  }

  queue
}

// The first call leads, and takes with it the others on its channel. One stays behind only if it
// would get ahead of a more urgent call on another line.
fn split_first_action(waiting: [Prompt]) -> (Action, List<Prompt>) {
  proved require waiting.size >= 1 and is_by_pressure(waiting)
  claim result.0.calls[0] == waiting[0]
  claim is_permutation(result.0.calls + result.1, waiting) and is_in_order(result.1)
  claim every call in result.0.calls {
    every left in result.1 { tier(call) <= tier(left) }
  }

  claim is_by_pressure(result.0.calls) and is_by_pressure(result.1)
  claim result.1.is_empty() or splits_fairly(waiting[0], result.1[0], result.1)
  claim every left in result.1 {
    if shares_channel(waiting[0], left) {
      any other in waiting {
        not shares_channel(waiting[0], other) and tier(other) < tier(left)
      }
    }
  }

  (lead, others) = (waiting[0], waiting[1..])
  rival: read Prompt? = others.first_where(call => not shares_channel(lead, call))
  riders = others.filter(call => rides_with(lead, call, rival))
  (Action { calls: [lead] + riders }, others.filter(call => not rides_with(lead, call, rival)))
}

fn rides_with(lead: Prompt, call: Prompt, rival: read Prompt?) -> Bool {
  shares_channel(lead, call)
    and (if rival is some(other) { tier(call) <= tier(other) } else { true })
}

// Whether a call that's `shown` may stand where she had `seen` another. Both go from the top down.
pub fn has_displaced(id: PromptId, shown: [PromptId], seen: [PromptId]) -> Bool {
  position = shown.find(id) else return false
  depth = min(position + 1, seen.size)
  shown[..depth] != seen[..depth]
}

// The calls that are due but held, with the live ones first and then the most overdue.
pub fn held(prompts: [Prompt]) -> List<Prompt> {
  claim is_permutation(result, prompts.filter(it => it.wait <= 0 and it.is_held))

  prompts.filter(it => it.is_due() and it.is_held).sorted_by(it => (Int(it.mode), it.wait))
}

// The calls that aren't due yet, soonest first. The practice clock may be paused, so its calls go
// after the live ones, where they can't hide a real countdown.
pub fn upcoming(prompts: [Prompt]) -> List<Prompt> {
  claim is_permutation(result, prompts.filter(it => it.wait > 0))
  claim every later in 0..result.size {
    every earlier in 0..later {
      (one, other) = (result[earlier], result[later])
      if one.mode == other.mode { one.wait <= other.wait } else { one.mode == :live }
    }
  }

  prompts.filter(it => not it.is_due()).sorted_by(it => (Int(it.mode), it.wait, tier(it)))
}
