import ./fixtures { dashes, spaces, unseen }

table Gap | text: Str {
  space   | " "
  hyphen  | "-"
  both    | " - "
}

type Digits = Int where 1 <= it <= 12

// How one person happens to write a name.
data Style { is_lower_case: Bool, before_number: Gap?, between_numbers: Gap }

fn written(letters: Str, numbers: [Int], style: Style) -> Text {
  digits = numbers.map(number => "{number}").join(style.between_numbers.text)
  name = "{letters}{style.before_number?.text else ""}{digits}"
  if style.is_lower_case { name.lower_ascii() } else { name }
}

// Many of these have the same digits as another, in different groups.
fn roster(station: Int, unit: Int) -> List<(Text, List<Int>)> {
  joined = "{station}{unit}".to_int() else panic("two numbers make a number")
  groupings: List<List<Int>> = [
    [station],
    [joined],
    [station, unit],
    [joined, 1],
    [station, unit * 10 + 1],
    [station, unit, 1],
  ]
  ["E", "TAC"].flat_map(letters => groupings.map(numbers => (Text(letters), copy numbers)))
}

test "two names are one just when they have the same letters and the same numbers" (
  station: Digits,
  unit: Digits,
  first_style: Style,
  second_style: Style,
) {
  for one in roster(station, unit) {
    for other in roster(station, unit) {
      first = written(one.0, one.1, first_style)
      second = written(other.0, other.1, second_style)
      expect call_signs([first, second], []).size == if one == other { 1 } else { 2 }
      known = call_sign(first, [])
      expect (call_sign(second, [known]) == known) == (one == other)
    }
  }
}

test "every space and dash is a gap, and what has no width is nothing" {
  known: List<Text> = ["E112", "E1-12"]
  for gap in spaces() + dashes() { expect call_sign("E{gap}1{gap}12", known) == "E1-12" }
  for nothing in unseen {
    expect call_sign("{nothing}E1{nothing}12{nothing}", known) == "E112"
    expect call_signs([nothing, " {nothing} "], known) == []
  }
}
