// What can be done to an incident as a whole.
import icons { Icon }
import widgets/dialog
import widgets/menus
import widgets/toasts
import ../clocks
import ../dispatch
import ../rules/incident { Incident }
import ../rules/wording
import ./amend_dialog { AmendDialog }
import ./join_dialog { JoinDialog }
import ./upgrade_dialog { UpgradeDialog }

type Task = upgrade | join | amend

pub view IncidentButtons(number: Int, incident: Incident) {
  var open: Task? = none

  <div class="buttons">
    <menus.Menu class="small danger" aria-label="Mayday #{number}" popup_label="Unit in trouble">
      view label() { <Icon name={icons.siren}/>"Mayday" }
      for unit in incident.crew.keys() {
        <menus.MenuItem on.click={dispatch.send(:declare_mayday(number, unit))}>
          {unit}
        </menus.MenuItem>
      }
      <menus.MenuItem on.click={dispatch.send(:declare_mayday(number, none))}>
        "Unknown"
      </menus.MenuItem>
    </menus.Menu>
    <button class="small" aria-label="Upgrade #{number}" on.click={@open = :upgrade}>
      <Icon name={icons.chevrons_up}/>"Upgrade"
    </button>
    <button
      class="small"
      aria-label="Join #{number}"
      disabled={dispatch.desk.partners(number).is_empty()}
      on.click={@open = :join}
    >
      <Icon name={icons.merge}/>"Join"
    </button>
    <button class="small ghost" aria-label="Edit #{number}" on.click={@open = :amend}>
      <Icon name={icons.pencil}/>"Edit"
    </button>
    <button class="small ghost" aria-label="End #{number}" on.click={end(number)}>
      <Icon name={icons.flag}/>"End"
    </button>
  </div>
  if @open is some(chosen) {
    match chosen {
      :upgrade => <UpgradeDialog number={number} incident={incident} on.close={@open = none}/>
      :join => <JoinDialog number={number} incident={incident} on.close={@open = none}/>
      :amend => <AmendDialog number={number} incident={incident} on.close={@open = none}/>
    }
  }
}

action end(number: Int) {
  skip if running

  now = clocks.read_now()
  incident = copy (dispatch.desk.incidents.get(number) else return)
  if incident.mayday is not none {
    dispatch.refuse(:mayday_ended)
    return
  }

  if not incident.missing_from_any_open_roll(now.now(incident.mode)).is_empty() {
    toasts.show("#{number} can't end until every unit has answered its roll call.", kind: :warning)
    return
  }

  is_sure = await dialog.confirm(
    "End #{number} {incident.name}?",
    detail: wording.ending(dispatch.prompts.filter(call => call.id.incident == number)),
    accept: "End incident",
    is_destructive: true,
  )
  if is_sure { dispatch.send(:end(number)) }
}
