// An open incident's crew, where units are assigned and released.
import widgets/dialog
import ../clocks
import ../dispatch
import ../rules/incident { Incident }
import ./form_parts { UnitsField }

// The field is never given the crew, since its keys would edit and remove them.
pub view Crew(number: Int, incident: Incident) {
  var pressed: Text? = none

  fn assign(typed: [Text]) {
    for unit in dispatch.spellings.arrivals(typed, incident.crew.keys()) {
      dispatch.send(:assign(number, unit))
    }
  }

  <div class="multi-select">
    for unit in incident.crew.keys() {
      <Chip number={number} unit={unit} on.press={@pressed = unit}/>
    }
    <UnitsField id="crew-{number}" label="Units of #{number}" units={[]} on.change={assign(value)}/>
    <span class="sr-only" aria-live="polite">
      if @pressed is some(unit) and not incident.crew.has(unit) { "Removed: {unit}" }
    </span>
  </div>
}

view Chip(number: Int, unit: Str, on.press) {
  <span class="chip">
    <span>{unit}</span>
    <button
      class="chip-remove"
      aria-label="Remove: {unit}"
      on.click={
        on.press()
        Window.focus("crew-{number}")
        release(number, unit)
      }
    >
      "×"
    </button>
  </span>
}

// Releasing a unit that hasn't answered lets a roll call close without it, so that's asked twice.
action release(number: Int, unit: Text) {
  queue if running

  if dispatch.desk.incidents.get(number) is some(it) and it.in_trouble().has(unit) {
    dispatch.refuse(:in_trouble)
    return
  }

  if is_missing(number, unit) {
    is_sure = await dialog.confirm(
      "{unit} hasn't answered the roll call",
      detail: "Release it only if you know that it has left the incident.",
      accept: "Release {unit}",
      is_destructive: true,
    )
    if not is_sure { return }
  }

  dispatch.send(:release(number, unit))
}

fn is_missing(number: Int, unit: Str) -> Bool {
  now = clocks.read_now()
  incident = dispatch.desk.incidents.get(number) else return false
  incident.missing_from_any_open_roll(now.now(incident.mode)).has(unit)
}
