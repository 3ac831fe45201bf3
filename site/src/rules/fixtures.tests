// Steps, procedures and incidents for the tests of the rules.
import unicode
import ./incident { Incident, Mode, Report }
import ./procedure { Interval, Kind, Minutes, Procedure, Route, Step, Timing }
import ./prompt { Prompt, prompts_for }

pub fn minutes(count: Int) -> Int { count * 60 }

pub fn step(
  title: Str,
  kind: Kind,
  first: Minutes,
  repeat: Interval? = none,
  route: Route = :incident_channel,
) -> Step {
  Step { title, kind, route, timing: Timing { first, repeat } }
}

pub fn notice() -> Step { step("Time notice", :notice, 10, repeat: 10) }
pub fn roll_call() -> Step { step("Roll call", :roll_call, 20, repeat: 20) }
pub fn water() -> Step { step("Water supply", :safety_check, 4) }
pub fn gas() -> Step { step("Gas company", :utility, 5, route: :phone) }

pub fn procedure(steps: [Step]) -> Procedure { Procedure { name: "Fire", steps } }

pub fn report(start: Int = 0, crew: [Text] = ["E1", "L1"], mode: Mode = :live) -> Report {
  Report { name: "Oak Street", mode, channel: "TAC 2", start, crew }
}

pub fn started(steps: [Step], start: Int = 0, crew: [Text] = ["E1", "L1"]) -> Incident {
  Incident(report(start: start, crew: crew), procedure(steps), start)
}

pub fn deadline(incident: Incident, step: Step) -> Int? { incident.duties[step.key()].due }

// The incident's prompts, with nothing held, as if it were the only one open.
pub fn prompts(incident: Incident, now: Int) -> List<Prompt> {
  prompts_for(1, incident, now, [], incident.in_trouble())
}

fn characters(property: Str) -> List<Text> {
  ranges = unicode.property_ranges(property) else panic("Unicode has no {property}")
  var found = List<Text>()
  for range in ranges.chunks(2) {
    for code in range[0]..=range[1] { found.push("{Char(code)}") }
  }

  found
}

pub fn spaces() -> List<Text> { characters("White_Space") }

// Unicode doesn't count the hyphen bullet as a dash.
pub fn dashes() -> List<Text> { characters("Dash") + ["\u{2043}"] }

// The zero-width space, joiners and no-break space, the soft hyphen and the marks of direction.
pub const unseen: List<Text> = [
  "\u{200B}",
  "\u{200C}",
  "\u{200D}",
  "\u{2060}",
  "\u{FEFF}",
  "\u{AD}",
  "\u{200E}",
  "\u{202C}",
]

// How one source happens to write names.
pub data Hand { space: u8, dash: u8, unseen: u8?, is_lower_case: Bool }

// `plain` is in ASCII.
pub fn Hand.write(self, plain: Str) -> Text {
  (space, dash) = (pick(spaces(), @space), pick(dashes(), @dash))
  between = @unseen.map(choice => pick(unseen, choice)) else ""
  cased = if @is_lower_case { plain.lower_ascii() } else { Text(plain) }
  var written = copy between
  for letter in cased.chars { written.add("{letter}{between}") }
  written.replace(" ", space).replace("-", dash)
}

fn pick(choices: [Text], choice: u8) -> Text { choices[choice % choices.size] }
