// Which screen is showing.
pub table Screen | label: Str {
  board          | "Board"
  procedures     | "Procedures"
  log            | "Log"
}

pub var current = Screen.board

pub fn show(screen: Screen) { @current = screen }
