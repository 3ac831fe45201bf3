// The small signs that mean the same thing wherever they appear.
import icons { Icon }
import ../rules/incident { Mode }
import ../rules/procedure { Kind }
import ../rules/prompt { Line }
import ../rules/wording

// The shape says the kind, and the color says the rank.
pub view KindMark(kind: Kind) {
  <span class="kind-mark rank-{kind.rank.name}" role="img" aria-label={kind.label}>
    match kind {
      :roll_call => <Icon name={icons.users}/>
      :safety_check => <Icon name={icons.shield_alert}/>
      :notice => <Icon name={icons.timer}/>
      :utility => <Icon name={icons.zap}/>
      :courtesy => <Icon name={icons.bell}/>
    }
  </span>
}

pub view LineName(line: Line) {
  <span class="line-name">
    if line == :phone { <Icon name={icons.phone}/> } else { <Icon name={icons.radio}/> }
    {wording.line_name(line)}
  </span>
}

pub view ModeBadge(mode: Mode) {
  match mode {
    :live => <span class="mode live">"Live"</span>
    :practice => <span class="mode practice">"Practice"</span>
  }
}
