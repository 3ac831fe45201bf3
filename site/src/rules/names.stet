// Units and channels are matched by name, so one of them mustn't end up with two spellings.
import unicode

pub fn tidy(typed: Str) -> Text { unicode.trim(typed).words().list().join(" ") }

// Returns the name in capitals, or as it's already known if that's another way of writing it.
pub fn call_sign(typed: Str, known: [Text]) -> Text {
  sign = unicode.upper(tidy(typed))
  known.first_where(other => squeezed(other) == squeezed(sign)) else sign
}

// The same for several, with any blanks and repeats left out.
pub fn call_signs(typed: [Text], known: [Text]) -> List<Text> {
  var signs = List<Text>()
  for name in typed {
    sign = call_sign(call_sign(name, signs), known)
    if not sign.is_empty() and not signs.has(sign) { signs.push(sign) }
  }

  signs
}

// A gap counts only between two numbers, since E1-12 and E11-2 are different engines.
fn squeezed(sign: Str) -> Text {
  var joined = "", ends_in_digit = false
  for piece in sign.replace("-", " ").words() {
    if ends_in_digit and piece[0].is_digit() { joined.add("-") }
    joined.add(piece)
    ends_in_digit = piece[piece.size - 1].is_digit()
  }

  joined
}

expect call_sign(" tac2 ", ["TAC 1", "TAC 2"]) == "TAC 2"
expect call_sign("fire   ground", ["TAC 1"]) == "FIRE GROUND"
expect call_signs(["e-1", "l 2", " ", "L2", "E11"], ["E1"]) == ["E1", "L 2", "E11"]
