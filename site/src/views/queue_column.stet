// The next action, what waits behind it, what's held, and what's still to come.
import icons { Icon }
import ../dispatch
import ../rules/prompt { Prompt }
import ../rules/wording
import ./action_card { ActionCard }
import ./marks { KindMark, LineName, ModeBadge }

const upcoming_shown = 6

pub view QueueColumn() {
  <div class="queue stack">
    <section id="next" aria-label="Next action" tabindex="-1">
      <h2 class="eyebrow">"Next action"</h2>
      if dispatch.actions.first() is some(next) {
        <ActionCard action={next} is_next={true}/>
      } else {
        <AllClear/>
      }
    </section>
    if dispatch.actions.size > 1 {
      <section id="then" aria-label="Also due">
        <h2 class="eyebrow">"Also due"</h2>
        for waiting in dispatch.actions[1..] key waiting.lead().id {
          <ActionCard action={waiting} is_next={false}/>
        }
      </section>
    }
    if not dispatch.held.is_empty() { <Held/> }
    if not dispatch.upcoming.is_empty() { <Upcoming/> }
  </div>
}

view AllClear() {
  <div class="all-clear dark">
    <p class="verdict"><Icon name={icons.circle_check}/>"Nothing is due"</p>
    if dispatch.upcoming.first() is some(soonest) {
      <p class="until digits">{wording.stopwatch(soonest.wait)}</p>
      <p class="muted">"until {soonest.step.title} for {soonest.place}"</p>
    } else {
      <p class="muted">"No calls are owed."</p>
    }
  </div>
}

view Held() {
  <section id="held" aria-label="Held">
    <h2 class="eyebrow">"Held"</h2>
    <ol>
      for call in dispatch.held {
        <Listed call={call} place="#{call.id.incident} {call.place}"/>
      }
    </ol>
    <p class="more muted">"Each returns as soon as no mayday holds its channel."</p>
  </section>
}

view Upcoming() {
  live shown = dispatch.upcoming[..min(upcoming_shown, dispatch.upcoming.size)]

  <section id="upcoming" aria-label="Coming up">
    <h2 class="eyebrow">"Coming up"</h2>
    <ol>
      for call in @shown { <Listed call={call} place={call.place}/> }
    </ol>
    if dispatch.upcoming.size > @shown.size {
      <p class="more muted">"and {dispatch.upcoming.size - @shown.size} more after these"</p>
    }
  </section>
}

view Listed(call: Prompt, place: Str) {
  <li>
    <KindMark kind={call.step.kind}/>
    <span class="what"><b>{call.step.title}</b>" "<span class="muted">{place}</span></span>
    if dispatch.has_live and call.mode == :practice { <ModeBadge mode={:practice}/> }
    <LineName line={call.line}/>
    <span class="when digits">{wording.countdown(call.wait)}</span>
  </li>
}
