// Starting an incident from a procedure.
import widgets/dialog
import ../clocks
import ../dispatch
import ../rules/incident { Mode, Report }
import ../rules/names
import ../rules/procedure { Minutes, minute }
import ../screens
import ./form_parts { ChannelField, Problem, UnitsField, naming_problem }

var is_open = false

pub fn open() { @is_open = true }

pub view StartDialog() {
  if @is_open {
    <dialog.AlertDialog aria-label="New incident" on.close={@is_open = false}>
      <h2>"New incident"</h2>
      <StartForm/>
    </dialog.AlertDialog>
  }
}

view StartForm() {
  var name = ""
  var procedure_name = dispatch.procedures.first()?.name else ""
  var channel = ""
  var crew: List<Text> = []
  var minutes_ago: Minutes? = none

  // A real fire that was taken for practice could sit on a paused clock, so live is the default.
  var mode = Mode.live
  var has_tried = false

  live chosen = dispatch.procedures.first_where(it => it.name == @procedure_name)
  live problem = if @chosen is none {
    some("Choose a procedure. If there are none, add one under Procedures.")
  } else {
    naming_problem(@name, @channel)
  }

  fn start() {
    @has_tried = true
    if @problem is not none { return }
    if @mode == :practice and not dispatch.has_practice { clocks.set_practice_speed(:real) }
    report = Report {
      name: names.tidy(@name),
      mode: @mode,
      channel: @channel,
      start: clocks.read_now().now(@mode) - (@minutes_ago else 0) * minute,
      crew: @crew,
    }

    dispatch.send(:start(report, @chosen else return))
    screens.show(:board)
    @is_open = false
  }

  <form on.submit={start()}>
    <div class="segmented" role="group" aria-label="Live or practice">
      <button type="button" aria-pressed={@mode == :live} on.click={@mode = :live}>
        "Live incident"
      </button>
      <button type="button" aria-pressed={@mode == :practice} on.click={@mode = :practice}>
        "Practice incident"
      </button>
    </div>
    <label>
      "Name" <input autofocus maxlength="60" placeholder="Such as Oak Street" value={edit @name}/>
    </label>
    <div class="pair">
      <label>
        "Procedure"
        <select value={edit @procedure_name}>
          for procedure in dispatch.procedures key procedure.name {
            <option value={procedure.name}>{procedure.name}</option>
          }
        </select>
      </label>
      <ChannelField channel={edit @channel}/>
    </div>
    <div class="field">
      <label for="crew">"Units"</label>
      <UnitsField
        id="crew"
        label="Units"
        units={@crew}
        on.change={@crew = dispatch.spellings.chips(value, @crew)}
      />
      <small class="muted">"Separate them with commas, as in E1, L2."</small>
    </div>
    <label>
      "Minutes since it began"
      <input inputmode="numeric" placeholder="0" value={edit @minutes_ago}/>
    </label>
    if @has_tried { <Problem text={@problem}/> }
    <footer>
      <button type="button" on.click={@is_open = false}>"Cancel"</button>
      <button class="primary">"Start the clock"</button>
    </footer>
  </form>
}
