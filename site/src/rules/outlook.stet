// An incident's next half hour, laid out as pins along a line.
import ./duty { Duty }
import ./incident { Incident }
import ./procedure { Step, StepKey, Timing, minute }

pub const span = 30 * minute

// Pins that are closer than this would overlap on a phone, so they go in different rows.
const pin_width = 2 * minute

pub data Pin { key id: (StepKey, Int), step: Step, wait: Int, row: Int = 0 }

// Whatever is already due stands at the start of the line.
pub fn Pin.position(self) -> Int { max(0, @wait) }

pub fn pins(incident: Incident, now: Int) -> List<Pin> {
  var found = List<Pin>()
  for key, duty in incident.duties {
    for due in deadlines(duty, incident.start_of(key), now) {
      found.push(Pin { id: (key, due), step: duty.step, wait: due - now })
    }
  }

  found.sort_by(pin => (pin.position(), Int(pin.step.kind.rank)))
  assign_rows(edit found)
  found
}

// The duty's deadlines up to the end of the line, if each call is made as soon as it can be.
fn deadlines(duty: Duty, start: Int, now: Int) -> List<Int> {
  var found = List<Int>()
  var coming = Duty { ..duty, answers: Map() }
  while coming.due is some(due) and due <= now + span {
    found.push(due)
    coming = coming.made(start, max(due, now))
  }

  found
}

fn assign_rows(edit sorted: List<Pin>) {
  var free_from = List<Int>()
  for edit pin in sorted {
    row = free_from.find_where(from => from <= pin.position()) else free_from.size
    if row == free_from.size { free_from.push(0) }
    free_from[row] = pin.position() + pin_width
    pin.row = row
  }
}

// The minutes of an incident's first hour at which a step falls due.
pub fn first_hour(timing: Timing) -> List<Int> {
  var found = List<Int>()
  var mark = timing.first * minute
  while mark <= 60 * minute {
    found.push(mark / minute)
    mark = timing.repeat_after(mark) else break
  }

  found
}
