// Cleaning up what's typed, and telling when two names are one. spellings.stet says which names
// are known, and when each is matched against them.
import unicode

// Use this to keep words as she wrote them, such as a title, a script, or the name of an incident
// or a procedure. It changes only their spacing.
pub fn tidy(typed: Str) -> Text { unicode.trim(typed).words().list().join(" ") }

// Use this to compare units, channels or steps' titles, or to see whether one is blank. Pasted text
// has spaces and dashes that only look like the keyboard's, and characters that don't show at all.
// This gives the name as she would have typed it.
pub fn plain(pasted: Str) -> Text {
  var typed = ""
  for character in pasted.chars {
    if unicode.is_default_ignorable(character) { continue }
    typed.push_char(if is_dash(character) { '-' } else { character })
  }

  unicode.words(typed).join(" ")
}

// Unicode files the hyphen bullet, the swung dash and the minus signs under other categories.
fn is_dash(character: Char) -> Bool {
  unicode.category(character) == :dash_punctuation
    or character is '\u{2043}' | '\u{2053}' | '\u{207B}' | '\u{208B}' | '\u{2212}'
}

// How a unit or a channel is written if it has no spelling yet.
pub fn capitals(typed: Str) -> Text { unicode.upper(plain(typed)) }

// Returns the name in capitals, or as it's already known if that's another way of writing it. An
// earlier version may have saved it in two ways, and then a plain one wins.
pub fn call_sign(typed: Str, known: [Text]) -> Text {
  sign = capitals(typed)
  key = squeezed(sign)
  known.filter(other => squeezed(plain(other)) == key).min_by(other => other != plain(other))
    else sign
}

// The same for several, with any blanks and repeats left out. A new name is known from its first
// use, so that a repeat is found however it's written.
pub fn call_signs(typed: [Text], known: [Text]) -> List<Text> {
  var signs = List<Text>(), known_so_far: List<Text> = known
  for name in typed {
    sign = call_sign(name, known_so_far)
    if sign.is_empty() or signs.has(sign) { continue }
    known_so_far.push(sign)
    signs.push(sign)
  }

  signs
}

// Whether one of these is the same unit or channel, however it's written.
pub fn is_among(name: Str, others: [Text]) -> Bool {
  key = squeezed(capitals(name))
  others.any(other => squeezed(plain(other)) == key)
}

// A gap counts only between two numbers, since E1-12 and E11-2 are different engines.
fn squeezed(sign: Str) -> Text {
  var joined = "", ends_in_digit = false
  for piece in sign.replace("-", " ").words() {
    if ends_in_digit and piece[0].is_digit() { joined.add("-") }
    joined.add(piece)
    ends_in_digit = piece[piece.size - 1].is_digit()
  }

  joined
}

expect tidy(" Oak  \u{2013}  Elm ") == "Oak \u{2013} Elm"
expect plain(" Oak  \u{2013}  Elm ") == "Oak - Elm"
expect call_sign(" tac2 ", ["TAC 1", "TAC 2"]) == "TAC 2"
expect call_sign("fire   ground", ["TAC 1"]) == "FIRE GROUND"
expect call_signs(["e-1", "l 2", " ", "L2", "E11"], ["E1"]) == ["E1", "L 2", "E11"]
expect is_among("e 1", ["L1", "E\u{2013}1"]) and not is_among("E11", ["E1-1"])
expect call_sign("TAC 1", ["TAC\u{A0}1"]) == "TAC\u{A0}1"
expect call_sign("tac1", ["TAC\u{A0}1", "TAC 1"]) == "TAC 1"
