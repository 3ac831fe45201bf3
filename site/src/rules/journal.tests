fn entry(text: Str, mode: Mode = :live, delay: Int? = none) -> Entry {
  Entry { at: Moment.epoch(), incident: "#1 Oak Street", mode, elapsed: 0, text, delay }
}

test "a full log drops practice first, and then its oldest entry" {
  var log =
    List.filled_by(capacity, i => entry("{i}", mode: if i == 7 { :practice } else { :live }))
  append(edit log, entry("live"))
  append(edit log, entry("drill", mode: :practice))
  expect log.size == capacity and log[0].text == "0" and log.all(it => it.mode == :live)
  append(edit log, entry("last"))
  expect log.size == capacity and log[0].text == "1" and log.last()?.text == "last"
}

test "promptness counts calls alone, and a full minute is still within one" {
  log = [entry("a", delay: 60), entry("b"), entry("c", delay: 61), entry("d", delay: 0)]
  expect promptness(log) == Promptness { calls: 3, within_a_minute: 2, longest_delay: 61 }
  expect promptness([]) == Promptness { calls: 0, within_a_minute: 0, longest_delay: none }
}
