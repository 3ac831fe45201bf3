// A chime for each call that comes due, and a reminder while a live one is kept waiting. A held
// call gets neither until it returns.
import browser
import ./dispatch
import ./rules/procedure { Rank }
import ./rules/prompt { PromptId }

const reminder_interval = 1m
const note_seconds = 0.16

// A browser allows sound only after a click, so a saved "on" could be a silent lie after a reload.
pub var is_on = false
pub var times_rung = 0

var audio: AudioContext? = none
var announced: List<PromptId> = []

live due = dispatch.prompts.filter(call => call.is_ready())
live due_ids = @due.map(call => copy call.id)

pub fn toggle() {
  @is_on = not @is_on
  ring(:routine)
}

task announce {
  restart on @due_ids

  fresh = @due.filter(call => not @announced.has(call.id))
  @announced = @due_ids
  if fresh.min_by(call => Int(call.step.kind.rank)) is some(call) { ring(call.step.kind.rank) }
}

task remind {
  run while @due.any(call => call.mode == :live)

  loop {
    await sleep(reminder_interval)
    if dispatch.actions.first() is some(next) { ring(next.lead().step.kind.rank) }
  }
}

// The more urgent the call, the more notes it gets. These are in hertz.
fn notes(rank: Rank) -> List<F64> {
  match rank {
    :safety => [988.0, 740.0, 988.0, 740.0]
    :routine => [659.0, 880.0]
    :courtesy => [587.0]
  }
}

fn ring(rank: Rank) {
  if not @is_on { return }
  @times_rung += 1
  if @audio is none and window.supports("AudioContext") { @audio = AudioContext() }
  context = @audio else return
  for position, frequency in notes(rank) {
    play(context, frequency, context.current_time + F64(position) * note_seconds)
  }
}

fn play(context: AudioContext, frequency: F64, from: F64) {
  until = from + 3.0 * note_seconds
  tone = OscillatorNode(context, frequency: frequency, type: :triangle)
  volume = GainNode(context)
  volume.gain.set_value_at_time(0.25, from)
  volume.gain.exponential_ramp_to_value_at_time(0.001, until)
  tone.connect(volume)
  volume.connect(context.destination)
  tone.start(from)
  tone.stop(until)
}
