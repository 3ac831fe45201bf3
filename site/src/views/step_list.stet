// A procedure's steps, each beside a ruler that shows when it falls due in the first hour.
import icons { Icon }
import ../dispatch
import ../rules/outlook
import ../rules/procedure { Procedure, Step, Timing }
import ../rules/wording
import ./marks { KindMark }
import ./step_dialog { StepDialog }

type Editing = nothing | new_step | step(Step)

pub view StepList(procedure: Procedure) {
  var editing = Editing.nothing

  if procedure.steps.is_empty() {
    <p class="muted">"It has no steps yet. Add each call that you owe, and say when it's due."</p>
  } else {
    <div class="scale digits muted" aria-hidden="true">
      for count in 0..=60 by 10 { <span>{count}</span> }
    </div>
    <ul>
      for step in procedure.steps key step.key() {
        <StepRow
          step={step}
          on.edit={@editing = :step(step)}
          on.remove={_ = dispatch.revise(:remove_step(procedure.name, step))}
        />
      }
    </ul>
  }
  <div>
    <button class="primary" on.click={@editing = :new_step}>
      <Icon name={icons.plus}/>"Add a step"
    </button>
  </div>
  match @editing {
    :nothing => {}
    :new_step => <StepDialog procedure={procedure} original={none} on.close={@editing = :nothing}/>
    :step(step) => <StepDialog
      procedure={procedure}
      original={step}
      on.close={@editing = :nothing}
    />
  }
}

view StepRow(step: Step, on.edit, on.remove) {
  <li class="rank-{step.kind.rank.name}">
    <KindMark kind={step.kind}/>
    <div>
      <b>{step.title}</b>
      <p class="about">
        "{step.kind.label} {wording.route(step.route)}, {wording.timing(step.timing)}"
      </p>
      if not step.script.is_empty() { <p class="muted">"“{step.script}”"</p> }
    </div>
    <Ruler timing={step.timing}/>
    <div class="row-buttons">
      <button class="ghost icon" aria-label="Edit {step.title}" on.click={on.edit()}>
        <Icon name={icons.pencil}/>
      </button>
      <button class="ghost icon" aria-label="Remove {step.title}" on.click={on.remove()}>
        <Icon name={icons.trash_2}/>
      </button>
    </div>
  </li>
}

view Ruler(timing: Timing) {
  <div class="ruler" aria-hidden="true">
    for count in outlook.first_hour(timing) {
      <span class="dot" data-tip="{count} min" style.left="{F64(count) * 100.0 / 60.0}%"></span>
    }
  </div>
}
