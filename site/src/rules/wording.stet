// How times, lines and timings are put into words.
import ./duty { Duty }
import ./procedure { Route, Timing, minute }
import ./prompt { Line, Prompt }

const hour = 60 * minute

pub fn stopwatch(seconds: Int) -> Text {
  total = max(0, seconds)
  (hours, minutes, rest) = (total / hour, total % hour / minute, (total % minute).zero_pad(2))
  if hours == 0 { "{minutes}:{rest}" } else { "{hours}:{minutes.zero_pad(2)}:{rest}" }
}

pub fn countdown(wait: Int) -> Text {
  if wait > 0 { return "in {stopwatch(wait)}" }
  if wait == 0 { "due now" } else { "{stopwatch(-wait)} late" }
}

pub fn standing(duty: Duty, now: Int) -> Text {
  if duty.due is some(due) { countdown(due - now) } else { "done" }
}

pub fn tries(count: Int) -> Text {
  if count == 1 { "Tried once" } else { "Tried {count} times" }
}

// What ending an incident would leave undone, given its prompts.
pub fn ending(calls: [Prompt]) -> Text {
  due = calls.count(call => call.is_due())
  tried = calls.count(call => call.tries > 0 and not call.is_due())
  var warning = ""
  if due > 0 {
    warning.add("It still has {due.with_noun("call", "calls")} due. ")
  }

  if tried > 0 {
    warning.add("{tried.with_noun("call is", "calls are")} waiting after No answer. ")
  }

  "{warning}Its prompts will stop."
}

pub fn timing(of_step: Timing) -> Text {
  first = if of_step.first == 0 { "at once" } else { "at {of_step.first} min" }
  repeat = of_step.repeat else return first
  if repeat == of_step.first { "every {repeat} min" } else { "{first}, then every {repeat} min" }
}

pub fn route(of_step: Route) -> Text {
  match of_step {
    :incident_channel => "on the incident's channel"
    :other_channel(channel) => "on {channel}"
    :phone => "by phone"
  }
}

pub fn headline(call: Prompt) -> Text {
  practice = if call.mode == :practice { " (practice)" } else { "" }
  "{call.step.title}, {call.place}, {line_name(call.line)}{practice}"
}

pub fn line_name(line: Line) -> Text {
  match line {
    :radio(channel) => channel
    :phone => "Phone"
  }
}

expect [-5, 0, 65, 3599, 3600, 36_062].map(stopwatch)
  == ["0:00", "0:00", "1:05", "59:59", "1:00:00", "10:01:02"]

expect [61, 0, -1].map(countdown) == ["in 1:01", "due now", "0:01 late"]

expect [Timing { first: 0 }, Timing { first: 9, repeat: 9 }, Timing { first: 5, repeat: 9 }].map(
  timing
) == ["at once", "every 9 min", "at 5 min, then every 9 min"]
