// An open incident: its clock, its next half hour, its crew and its steps.
import icons { Icon }
import ../clocks
import ../dispatch
import ../rules/incident { Incident }
import ../rules/prompt { PromptId }
import ../rules/wording
import ./crew { Crew }
import ./incident_buttons { IncidentButtons }
import ./marks { KindMark, LineName, ModeBadge }
import ./timeline { Timeline }

pub view IncidentCard(number: Int, incident: Incident) {
  var shows_steps = false
  live now = clocks.now.now(incident.mode)
  live finished = incident.duties.count((_, duty) => duty.due is none)

  <article id="incident-{number}" class="incident" aria-label="#{number} {incident.name}">
    <header>
      <div>
        <h3><span class="muted">"#{number} "</span>{incident.name}</h3>
        <p class="facts">
          <ModeBadge mode={incident.mode}/>
          <LineName line={:radio(incident.channel)}/>
          <span class="muted">{incident.procedures.join(" + ")}</span>
        </p>
      </div>
      <p class="elapsed digits" data-tip="Time since the incident began">
        {wording.stopwatch(@now - incident.start)}
      </p>
    </header>
    <Timeline incident={incident} now={@now}/>
    <Crew number={number} incident={incident}/>
    <footer>
      <button
        class="small ghost steps-toggle"
        aria-expanded={@shows_steps}
        on.click={@shows_steps = not @shows_steps}
      >
        <Icon name={icons.chevron_right}/>
        "{incident.duties.size.with_noun("step", "steps")}, {@finished} finished"
      </button>
      <IncidentButtons number={number} incident={incident}/>
    </footer>
    if @shows_steps {
      <Steps number={number} incident={incident} now={@now}/>
    }
  </article>
}

view Steps(number: Int, incident: Incident, now: Int) {
  live duties = incident.duties.entry_list().sorted_by(it => it.value.due else Int.max_value())

  <ul class="steps">
    for entry in @duties key entry.key {
      duty = entry.value
      <li class.finished={duty.due is none}>
        <KindMark kind={duty.step.kind}/>
        <span class="title">
          {duty.step.title}
          <small class="muted">{wording.timing(duty.step.timing)}</small>
        </span>
        <span class="digits">{wording.standing(duty, now)}</span>
        <button
          class="small ghost"
          aria-label="Call now: {duty.step.title}, #{number}"
          disabled={duty.is_due(now)}
          on.click={dispatch.send(:call_now(PromptId { incident: number, step: entry.key }))}
        >
          "Call now"
        </button>
      </li>
    }
  </ul>
}
