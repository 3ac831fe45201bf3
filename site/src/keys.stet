// The keyboard, for a dispatcher who has one hand on the radio.
import widgets/shortcuts { Command }
import ./dispatch
import ./screens { Screen }
import ./views/help
import ./views/start_dialog

pub type Intent = finish | answer(position: Int) | start | show(Screen) | undo | redo | help

// The units of a roll call have the keys 1 to 9.
pub const numbered_units = 9

var listener = shortcuts.Listener()
var is_settled = true

live first_call = dispatch.actions.first().map(action => copy action.lead())
live first_id = @first_call.map(call => copy call.id)

pub live commands: List<Command<Intent>> = [
  Command { id: :finish, label: "Finish the first call", keys: "d" },
  Command { id: :start, label: "Start an incident", keys: "n" },
  Command { id: :show(:board), label: "Show the board", keys: "b" },
  Command { id: :show(:procedures), label: "Show the procedures", keys: "p" },
  Command { id: :show(:log), label: "Show the log", keys: "l" },
  Command { id: :undo, label: "Undo", keys: "mod+z" },
  Command { id: :redo, label: "Redo", keys: "mod+shift+z" },
  Command { id: :help, label: "Show this help", keys: "?" },
]

live unit_commands = List.filled_by(numbered_units, position => {
  Command {
    id: Intent.answer(position),
    label: "Unit {position + 1} answered",
    keys: "{position + 1}",
  }
})

task settle {
  restart on @first_id

  @is_settled = false
  await sleep(dispatch.settling_time)
  @is_settled = true
}

pub fn press(event: KeyEvent) {
  if event.repeat { return }
  match @listener.press(event, @commands + @unit_commands) else return {
    :finish => finish()
    :answer(position) => toggle_answer(position)
    :start => start_dialog.open()
    :show(screen) => screens.show(screen)
    :undo => dispatch.undo_change()
    :redo => dispatch.redo_change()
    :help => help.open()
  }
}

// The keys act only on a call that she can see, and has had time to read.
live target = if screens.current == :board and @is_settled { @first_call } else { none }

fn finish() {
  if @target is some(call) { dispatch.send(:complete(call.id)) }
}

fn toggle_answer(position: Int) {
  call = copy (@target else return)
  answer = call.roll.get(position) else return
  dispatch.send(:answer(call.id, answer.unit, not answer.has_answered))
}
