// The working screen: what to do on the left, and how each incident stands on the right.
import ../dispatch
import ./help { Welcome }
import ./incident_card { IncidentCard }
import ./practice_bar { PracticeBar }
import ./queue_column { QueueColumn }
import ./start_dialog

pub view Board() {
  <Welcome/>
  if dispatch.has_practice { <PracticeBar/> }
  <div class="board">
    <QueueColumn/>
    <section class="incidents" aria-label="Incidents" tabindex="-1">
      <h2 class="eyebrow">"Incidents"</h2>
      if dispatch.desk.incidents.is_empty() { <NoIncidents/> }
      for number in dispatch.desk.numbers() {
        incident = dispatch.desk.incidents.get(number) else continue
        <IncidentCard number={number} incident={incident}/>
      }
    </section>
  </div>
}

view NoIncidents() {
  <div class="blank-slate">
    <h3>"No open incidents"</h3>
    <p class="muted">"Start one from a procedure, and each of its calls will come up on time."</p>
    <div class="row">
      <button class="primary" on.click={start_dialog.open()}>"Start an incident"</button>
      <button on.click={dispatch.add_practice_shift()}>"Run the practice shift"</button>
    </div>
  </div>
}
