// One action of the queue: its line, and each call to make on it.
import icons { Icon }
import ../dispatch
import ../keys
import ../rules/prompt { Prompt }
import ../rules/queue { Action }
import ../rules/wording
import ./marks { KindMark, LineName, ModeBadge }

pub view ActionCard(action: Action, is_next: Bool) {
  lead = action.lead()

  <article class="action rank-{lead.step.kind.rank.name}" class.next={is_next} class.dark={is_next}>
    <header>
      <h3><LineName line={lead.line}/></h3>
      if action.calls.size > 1 {
        <span class="muted">"{action.calls.size} calls on this channel"</span>
      }
      <ModeBadge mode={lead.mode}/>
    </header>
    <ol>
      for position, call in action.calls key call.id {
        <Call call={call} is_first={is_next and position == 0}/>
      }
    </ol>
  </article>
}

view Call(call: Prompt, is_first: Bool) {
  live is_roll_call = call.step.kind == :roll_call
  live verb = if @is_roll_call { "Close" } else { "Done" }

  <li class="call" class.first={is_first}>
    <KindMark kind={call.step.kind}/>
    <p class="what">
      <b>{call.step.title}</b>
      <span class="place muted">"#{call.id.incident} {call.place}"</span>
      <span class="lateness digits" class.late={call.wait < 0}>{wording.countdown(call.wait)}</span>
      if call.tries > 0 { <span class="badge">{wording.tries(call.tries)}</span> }
    </p>
    <div class="outcomes">
      if call.step.can_wait() {
        <button
          aria-label="No answer: {call.step.title}, #{call.id.incident}"
          on.click={dispatch.send(:no_answer(call.id))}
        >
          "No answer"
        </button>
      }
      <button
        class="finish"
        class.primary={is_first}
        aria-label="{@verb}: {call.step.title}, #{call.id.incident}"
        disabled={not call.unticked().is_empty()}
        on.click={dispatch.send(:complete(call.id))}
      >
        <Icon name={icons.check}/>
        {@verb}
        if is_first { <kbd aria-hidden="true">"D"</kbd> }
      </button>
    </div>
    if not call.step.script.is_empty() { <p class="script">{call.words()}</p> }
    if @is_roll_call { <Roll call={call} has_keys={is_first}/> }
  </li>
}

view Roll(call: Prompt, has_keys: Bool) {
  live missing = call.unticked()
  live answered = if call.id.step.mayday is none { "answered" } else { "answered the mayday" }

  <div class="roll">
    for position, answer in call.roll {
      <button
        class="unit"
        aria-label="{answer.unit} {@answered}, #{call.id.incident}"
        aria-pressed={answer.has_answered}
        on.click={
          // A double click would take the answer straight back.
          if event.click_count <= 1 {
            dispatch.send(:answer(call.id, answer.unit, not answer.has_answered))
          }
        }
      >
        if answer.has_answered {
          <Icon name={icons.check}/>
        } else {
          <Icon name={icons.circle_dashed}/>
        }
        {answer.unit}
        if has_keys and position < keys.numbered_units {
          <kbd aria-hidden="true">{position + 1}</kbd>
        }
      </button>
    }
    <p class="tally" role="status">
      if call.roll.is_empty() {
        "No units are assigned."
      } else if @missing.is_empty() {
        "Every unit has answered."
      } else {
        "Waiting for {@missing.join(", ")}"
      }
    </p>
  </div>
}
