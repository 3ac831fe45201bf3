// Each mayday that's under way, kept in sight on every screen.
import icons { Icon }
import widgets/dialog
import ../clocks
import ../dispatch
import ../rules/incident { Incident }
import ../rules/mayday { Mayday, unit_names }
import ../rules/wording
import ./marks { ModeBadge }

pub view MaydayBanners() {
  <div class="maydays">
    for number in dispatch.desk.numbers() {
      fire = dispatch.desk.incidents.get(number) else continue
      if fire.mayday is some(under_way) {
        <Banner number={number} incident={fire} mayday={under_way}/>
      }
    }
  </div>
}

view Banner(number: Int, incident: Incident, mayday: Mayday) {
  <section class="mayday" class.drill={incident.mode == :practice} aria-label="Mayday at #{number}">
    // The clock is outside the alert, or a screen reader would say it all again each second.
    <p class="who" role="alert">
      <strong><Icon name={icons.siren}/>"Mayday"</strong>
      <b class="units digits">{unit_names(mayday.units)}</b>
      <span>"#{number} {incident.name}"</span>
      <ModeBadge mode={incident.mode}/>
    </p>
    <p class="age digits" role="timer" aria-label="Time since the mayday was declared">
      {wording.stopwatch(clocks.now.now(incident.mode) - mayday.declared)}
    </p>
    <button class="small" aria-label="Clear mayday #{number}" on.click={clear(number)}>
      "Clear mayday"
    </button>
  </section>
}

action clear(number: Int) {
  skip if running

  fire = copy (dispatch.desk.incidents.get(number) else return)
  if fire.has_open_mayday_roll() {
    dispatch.refuse(:mayday_roll_open)
    return
  }

  is_sure = await dialog.confirm(
    "Clear the mayday at #{number} {fire.name}?",
    detail: "It was declared for {unit_names(fire.in_trouble())}. Its remaining calls will go.",
    accept: "Clear the mayday",
    is_destructive: true,
  )
  if is_sure { dispatch.send(:clear_mayday(number)) }
}
