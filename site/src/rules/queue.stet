// Merges everything that's due, at every incident, into one list of actions.
import ./prompt { Prompt }

// What the dispatcher does in one go: a phone call, or the calls that share a radio channel.
pub type Action { pub readonly calls: List<Prompt> } where calls.size >= 1
  claim every i in 1..@calls.size { shares_channel(@calls[0], @calls[i]) }
  claim is_in_order(@calls)

pub fn Action.lead(self) -> read Prompt { @calls[0] }

// Practice is never grouped with live traffic, so that it can't be read out as if it were real.
fn shares_channel(one: Prompt, other: Prompt) -> Bool {
  claim result
    == (one.mode == other.mode and one.line is :radio(channel) and other.line == :radio(channel))

  one.line != :phone and one.line == other.line and one.mode == other.mode
}

// Real incidents come before practice. Among either, it's safety, then routine, then courtesy.
spec fn outranks(one: Prompt, other: Prompt) -> Bool {
  if one.mode != other.mode { return one.mode == :live }
  match one.step.kind {
    :roll_call | :safety_check => other.step.kind is :notice | :utility | :courtesy
    :notice | :utility => other.step.kind is :courtesy
    :courtesy => false
  }
}

spec fn is_in_order(calls: [Prompt]) -> Bool {
  every later in 0..calls.size {
    every earlier in 0..later { tier(calls[earlier]) <= tier(calls[later]) }
  }
}

// The lower its tier, the more urgent a call is.
fn tier(call: Prompt) -> Int { 3 * Int(call.mode) + Int(call.step.kind.rank) }

pub proof fn tiers_follow_rank(one: Prompt, other: Prompt) {
  claim (tier(one) < tier(other)) == outranks(one, other)
}

spec fn calls_of(queue: [Action]) -> [Prompt] { queue.flat_map(action => action.calls) }

pub fn actions(prompts: [Prompt]) -> List<Action> {
  // Every call that's due is there once, and nothing else is.
  claim is_permutation(calls_of(result), prompts.filter(it => it.wait <= 0))

  // Grouping never puts a call ahead of one that outranks it.
  claim is_in_order(calls_of(result))

  var waiting = prompts.filter(it => it.is_due())
  waiting.sort_by(call => (tier(call), call.wait))
  var queue = List<Action>()
  while not waiting.is_empty() {
    invariant is_permutation(calls_of(queue) + waiting, prompts.filter(it => it.wait <= 0))

    // Both lists are in order, and nothing that's queued is less urgent than what's still waiting.
    invariant is_in_order(calls_of(queue)) and is_in_order(waiting)
    invariant every call in calls_of(queue) {
      every left in waiting { tier(call) <= tier(left) }
    }

    (action, rest) = split_first_action(waiting)
    queue.push(action)
    waiting = rest
  }

  queue
}

// The first call leads, and takes with it the others on its channel. One stays behind only if it
// would get ahead of a more urgent call on another line.
fn split_first_action(waiting: [Prompt]) -> (Action, List<Prompt>) {
  proved require waiting.size >= 1 and is_in_order(waiting)
  claim result.0.calls[0] == waiting[0]
  claim is_permutation(result.0.calls + result.1, waiting) and is_in_order(result.1)
  claim every call in result.0.calls {
    every left in result.1 { tier(call) <= tier(left) }
  }

  claim every left in result.1 {
    if shares_channel(waiting[0], left) {
      any other in waiting {
        not shares_channel(waiting[0], other) and tier(other) < tier(left)
      }
    }
  }

  (lead, others) = (waiting[0], waiting[1..])
  rival: read Prompt? = others.first_where(call => not shares_channel(lead, call))
  riders = others.filter(call => rides_with(lead, call, rival))
  (Action { calls: [lead] + riders }, others.filter(call => not rides_with(lead, call, rival)))
}

fn rides_with(lead: Prompt, call: Prompt, rival: read Prompt?) -> Bool {
  shares_channel(lead, call)
    and (if rival is some(other) { tier(call) <= tier(other) } else { true })
}

// The calls that aren't due yet, soonest first. The practice clock may be paused, so its calls go
// after the live ones, where they can't hide a real countdown.
pub fn upcoming(prompts: [Prompt]) -> List<Prompt> {
  claim is_permutation(result, prompts.filter(it => it.wait > 0))

  prompts.filter(it => not it.is_due()).sorted_by(it => (Int(it.mode), it.wait, tier(it)))
}
