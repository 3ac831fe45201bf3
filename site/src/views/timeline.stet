// Draws an incident's next half hour. Its pins drift left, and are due when they reach the line.
import ../rules/incident { Incident }
import ../rules/outlook { Pin }
import ../rules/procedure { minute }
import ../rules/wording
import ./marks { KindMark }

const tick_minutes = 5

pub view Timeline(incident: Incident, now: Int) {
  live pins = outlook.pins(incident, now)
  live rows = max(2, (@pins.map(pin => pin.row).max() else 0) + 1)

  <div class="timeline" role="group" aria-label="The next 30 minutes" style.--rows={@rows}>
    for count in 0..=outlook.span / minute by tick_minutes {
      <span class="tick digits" aria-hidden="true" style.left="{percent(count * minute)}%">
        if count == 0 { "now" } else { "+{count}" }
      </span>
    }
    for pin in @pins {
      <span
        class="pin"
        class.due={pin.wait <= 0}
        role="img"
        aria-label={caption(pin)}
        data-tip={caption(pin)}
        style.left="{percent(pin.position())}%"
        style.--row={pin.row}
      >
        <KindMark kind={pin.step.kind}/>
      </span>
    }
  </div>
}

fn percent(seconds: Int) -> F64 { F64(seconds) * 100.0 / F64(outlook.span) }

fn caption(pin: Pin) -> Text { "{pin.step.title}, {wording.countdown(pin.wait)}" }
