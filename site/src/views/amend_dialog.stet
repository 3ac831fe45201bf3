// Correcting an incident's name or channel. No crew is told to move.
import widgets/dialog
import ../dispatch
import ../rules/incident { Incident }
import ../rules/names
import ./form_parts { ChannelField, Problem, naming_problem }

pub view AmendDialog(number: Int, incident: Incident, on.close) {
  var name = incident.name
  var channel = incident.channel
  var has_tried = false
  live problem = naming_problem(@name, @channel)

  fn save() {
    @has_tried = true
    if @problem is not none { return }
    dispatch.send(:amend(number, names.tidy(@name), @channel))
    on.close()
  }

  <dialog.AlertDialog aria-label="Edit incident" on.close={on.close()}>
    <h2>"Edit #{number}"</h2>
    <form on.submit={save()}>
      <label>"Name" <input autofocus maxlength="60" value={edit @name}/></label>
      <ChannelField channel={edit @channel}/>
      if @has_tried { <Problem text={@problem}/> }
      <footer>
        <button type="button" on.click={on.close()}>"Cancel"</button>
        <button class="primary">"Save"</button>
      </footer>
    </form>
  </dialog.AlertDialog>
}
