// The center's procedures: a list of them, and the one that's open.
import icons { Icon }
import widgets/dialog
import ../dispatch
import ../rules/library { Objection }
import ../rules/names
import ../rules/procedure { Procedure, Step }
import ./form_parts { Problem }
import ./sharing { Sharing }
import ./step_list { StepList }

// What the dialog that asks for a name will do with it.
type Naming = add(steps: List<Step>) | rename(name: Text)

var open_name = ""

pub view ProceduresScreen() {
  var naming: Naming? = none
  live open =
    dispatch.procedures.get(dispatch.procedures.find_where(it => it.name == @open_name) else 0)

  <div class="library">
    <nav class="panel" aria-label="Procedures">
      for procedure in dispatch.procedures key procedure.name {
        <button
          class="plain choice"
          aria-label={procedure.name}
          aria-current={procedure.name == @open?.name}
          on.click={@open_name = procedure.name}
        >
          <b>{procedure.name}</b>
          <small class="muted">{procedure.steps.size.with_noun("step", "steps")}</small>
        </button>
      }
      <button on.click={@naming = :add([])}><Icon name={icons.plus}/>"New procedure"</button>
      <Sharing/>
    </nav>
    if @open is some(procedure) {
      <section class="panel stack" key={procedure.name}>
        <Heading procedure={procedure} on.name={@naming = value}/>
        <StepList procedure={procedure}/>
      </section>
    } else {
      <div class="blank-slate">
        <h3>"No procedures yet"</h3>
        <p class="muted">"A procedure lists the calls that you owe at one kind of incident."</p>
      </div>
    }
  </div>
  if @naming is some(purpose) {
    <NameDialog purpose={purpose} on.close={@naming = none}/>
  }
}

view Heading(procedure: Procedure, on.name: Naming) {
  <header class="row">
    <hgroup>
      <h2>{procedure.name}</h2>
      <p class="muted">"Changes here don't alter the steps of an open incident."</p>
    </hgroup>
    <div class="row end">
      <button class="small ghost" on.click={on.name(:rename(procedure.name))}>"Rename"</button>
      <button class="small ghost" on.click={on.name(:add(procedure.steps))}>"Duplicate"</button>
      <button class="small ghost" on.click={delete(procedure.name)}>"Delete"</button>
    </div>
  </header>
}

action delete(name: Text) {
  skip if running

  is_sure = await dialog.confirm(
    "Delete {name}?",
    detail: "Open incidents keep its steps.",
    accept: "Delete procedure",
    is_destructive: true,
  )
  if is_sure { _ = dispatch.revise(:delete(name)) }
}

view NameDialog(purpose: Naming, on.close) {
  var name = if purpose is :rename(current) { copy current } else { "" }
  var objection: Objection? = none

  fn save() {
    @objection = dispatch.revise(match purpose {
      :add(steps) => :add(Procedure { name: @name, steps })
      :rename(current) => :rename(current, @name)
    })

    if @objection is not none { return }
    @open_name = names.tidy(@name)
    on.close()
  }

  <dialog.AlertDialog aria-label="Name the procedure" on.close={on.close()}>
    <h2>"Name the procedure"</h2>
    <form on.submit={save()}>
      <label>
        "Name" <input autofocus maxlength="60" value={edit @name} on.input={@objection = none}/>
      </label>
      <Problem text={@objection?.message}/>
      <footer>
        <button type="button" on.click={on.close()}>"Cancel"</button>
        <button class="primary">"Save"</button>
      </footer>
    </form>
  </dialog.AlertDialog>
}
