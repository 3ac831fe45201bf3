// The working screen: what to do on the left, and how each incident stands on the right.
import ../dispatch
import ./incident_card { IncidentCard }
import ./queue_column { QueueColumn }

pub view Board() {
  <div class="board">
    <QueueColumn/>
    <section class="incidents" aria-label="Incidents" tabindex="-1">
      <h2 class="eyebrow">"Incidents"</h2>
      for number in dispatch.desk.numbers() {
        incident = dispatch.desk.incidents.get(number) else continue
        <IncidentCard number={number} incident={incident}/>
      }
    </section>
  </div>
}
