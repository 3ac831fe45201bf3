// Upgrading an incident, with a preview of what the procedure would add.
import widgets/dialog
import ../clocks
import ../dispatch
import ../rules/duty { Duty }
import ../rules/incident { Incident }
import ../rules/procedure { Procedure, StepKey }
import ../rules/wording
import ./marks { KindMark }

pub view UpgradeDialog(number: Int, incident: Incident, on.close) {
  var name = first_choice(incident)
  live chosen = dispatch.procedures.first_where(it => it.name == @name)

  fn upgrade() {
    dispatch.send(:upgrade(number, @chosen else return))
    on.close()
  }

  <dialog.Dialog aria-label="Upgrade" on.close={on.close()}>
    <h2>"Upgrade #{number} {incident.name}"</h2>
    <form on.submit={upgrade()}>
      <label>
        "New procedure"
        <select value={edit @name}>
          for procedure in dispatch.procedures key procedure.name {
            <option value={procedure.name}>{procedure.name}</option>
          }
        </select>
      </label>
      if @chosen is some(procedure) {
        <Preview incident={incident} procedure={dispatch.spellings.procedure(procedure)}/>
      }
      <footer>
        <button type="button" on.click={on.close()}>"Cancel"</button>
        <button class="primary" disabled={@chosen is none}>"Upgrade incident"</button>
      </footer>
    </form>
  </dialog.Dialog>
}

fn first_choice(incident: Incident) -> Text {
  fresh =
    dispatch.procedures.filter(it => not incident.procedures.has(it.name)) + dispatch.procedures
  fresh.first()?.name else ""
}

// The preview runs the real rule on a copy, so it can't disagree with what happens.
view Preview(incident: Incident, procedure: Procedure) {
  live now = clocks.now.now(incident.mode)
  live after = upgraded(incident, procedure, @now)
  live added = @after.duties.filter((key, _) => not incident.duties.has(key))

  for step in incident.stricter_steps(procedure) key step.key() {
    <p class="alert warning">
      "{procedure.name} has {step.title} {wording.timing(step.timing)}, but this incident keeps its own timing."
    </p>
  }
  <section class="added">
    <h3 class="eyebrow">"Adds {@added.size.with_noun("step", "steps")}"</h3>
    if @added.is_empty() {
      <p class="muted">"It already has every step of this procedure."</p>
    }
    <Duties duties={@added} now={@now}/>
  </section>
  <section class="kept">
    <h3 class="eyebrow">"Leaves {incident.duties.size.with_noun("step", "steps")} untouched"</h3>
    <Duties duties={incident.duties} now={@now}/>
  </section>
}

fn upgraded(take incident: Incident, procedure: Procedure, now: Int) -> Incident {
  incident.upgrade(procedure, now)
  incident
}

view Duties(duties: Map<StepKey, Duty>, now: Int) {
  <ul>
    for _, duty in duties {
      <li>
        <KindMark kind={duty.step.kind}/>
        <span class="title">
          {duty.step.title}" "<small class="muted">{wording.timing(duty.step.timing)}</small>
        </span>
        <span class="digits">{wording.standing(duty, now)}</span>
      </li>
    }
  </ul>
}
