// An open incident's crew, where units are assigned and released.
import widgets/dialog
import ../clocks
import ../dispatch
import ../rules/incident { Incident }
import ./form_parts { UnitsField }

pub view Crew(number: Int, incident: Incident) {
  fn change_to(crew: [Text]) {
    before = incident.crew.keys()
    for unit in crew.filter(it => not before.has(it)) { dispatch.send(:assign(number, unit)) }
    for unit in before.filter(it => not crew.has(it)) { release(number, unit) }
  }

  <UnitsField
    id="crew-{number}"
    label="Units of #{number}"
    units={incident.crew.keys()}
    on.change={change_to(value)}
  />
}

// Releasing a unit that hasn't answered lets a roll call close without it, so that's asked twice.
action release(number: Int, unit: Text) {
  queue if running

  if dispatch.desk.incidents.get(number) is some(it) and it.in_trouble().has(unit) {
    dispatch.refuse(:in_trouble)
    return
  }

  if is_missing(number, unit) {
    is_sure = await dialog.confirm(
      "{unit} hasn't answered the roll call",
      detail: "Release it only if you know that it has left the incident.",
      accept: "Release {unit}",
      is_destructive: true,
    )
    if not is_sure { return }
  }

  dispatch.send(:release(number, unit))
}

fn is_missing(number: Int, unit: Str) -> Bool {
  dispatch.desk.prompts(clocks.read_now()).any(call => {
    call.id.incident == number and call.is_due() and call.unanswered().has(unit)
  })
}
