// Writing or changing one step of a procedure.
import text_search
import widgets/combobox
import widgets/dialog
import ../dispatch
import ../rules/library { Objection }
import ../rules/names
import ../rules/procedure { Interval, Kind, Minutes, Procedure, Route, Step, Timing }
import ../rules/wording
import ./form_parts { ChannelField, Problem }

table Via          | label: Str {
  incident_channel | "The incident's channel"
  other_channel    | "Another channel"
  phone            | "Phone"
}

// A step as the form holds it while it's half written.
data Form {
  title: Text = "",
  kind: Kind = :notice,
  via: Via = :incident_channel,
  channel: Text = "",
  first: Minutes? = 10,
  repeat: Interval? = none,
  script: Text = "",
}

fn form_for(step: Step) -> Form {
  (via, channel) = match step.route {
    :incident_channel => (Via.incident_channel, "")
    :other_channel(name) => (Via.other_channel, name)
    :phone => (Via.phone, "")
  }

  (first, repeat) = (step.timing.first, step.timing.repeat)
  Form { title: step.title, kind: step.kind, via, channel, first, repeat, script: step.script }
}

fn Form.step(self) -> Step? {
  route: Route = match @via {
    :incident_channel => :incident_channel
    :other_channel => :other_channel(@channel)
    :phone => :phone
  }

  timing = Timing { first: try @first, repeat: @repeat }
  Step { title: @title, kind: @kind, route, timing, script: @script }
}

pub view StepDialog(procedure: Procedure, original: Step?, on.close) {
  var form = original.map(form_for) else Form {}
  var objection: Objection? = none
  live heading = if original is none { "New step" } else { "Edit step" }

  fn save() {
    step = @form.step() else return
    @objection = dispatch.revise(:save_step(procedure.name, original.map(it => it.key()), step))
    if @objection is none { on.close() }
  }

  <dialog.AlertDialog aria-label={@heading} on.close={on.close()}>
    <h2>{@heading}</h2>
    <form on.submit={save()} on.input={@objection = none}>
      <TitleField procedure={procedure} title={edit @form.title} on.pick={@form = form_for(value)}/>
      <Details form={edit @form}/>
      <Problem text={@objection?.message}/>
      <footer>
        <button type="button" on.click={on.close()}>"Cancel"</button>
        <button class="primary">"Save step"</button>
      </footer>
    </form>
  </dialog.AlertDialog>
}

// Offering the other procedures' steps keeps their titles alike, which upgrades and joins go by.
view TitleField(procedure: Procedure, edit title: Text, on.pick: Step) {
  live borrowable = library.steps_lacking(dispatch.procedures, procedure)
  live typed = names.plain(@title)
  live offered = @borrowable.filter(step => text_search.contains(names.plain(step.title), @typed))

  <div class="field">
    <label for="step-title">"Title"</label>
    <combobox.Combobox
      id="step-title"
      autofocus
      maxlength="60"
      text={@title}
      options={@offered}
      no_options=""
      on.input={@title = value}
      on.pick={on.pick(value)}
    >
      view row(step) {
        {step.title} <small class="muted">" {wording.timing(step.timing)}"</small>
      }
    </combobox.Combobox>
    <small class="muted">"Upgrades and joins treat steps of one title and kind as the same."</small>
  </div>
}

view Details(edit form: Form) {
  <div class="pair">
    <label>
      "Kind"
      <select value={edit @form.kind}>
        for kind in Kind.all { <option value={kind.name}>{kind.label}</option> }
      </select>
    </label>
    <label>
      "Goes out on"
      <select value={edit @form.via}>
        for via in Via.all { <option value={via.name}>{via.label}</option> }
      </select>
    </label>
  </div>
  if @form.via == :other_channel { <ChannelField channel={edit @form.channel}/> }
  <div class="pair">
    <label>
      "First due at minute" <input required inputmode="numeric" value={edit @form.first}/>
    </label>
    <label>
      "Minutes between repeats"
      <input inputmode="numeric" placeholder="Only once" value={edit @form.repeat}/>
    </label>
  </div>
  <div class="field">
    <label>"What to say" <textarea maxlength="300" value={edit @form.script}></textarea></label>
    <small class="muted">
      "[incident] becomes its name, [channel] its channel, and [elapsed] the minutes so far."
    </small>
  </div>
}
