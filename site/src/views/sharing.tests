import test_tabs { css, open_tab }
import ../helpers { import_text, open_quiet_desk, show_board, start_incident }

with test_tabs

fn exported() -> Text {
  tab = open_tab("/", browser: "first console")
  tab.click("Procedures")
  tab.click("Remove Duty chief")
  tab.click("Export")
  tab.downloads()[0].text()
}

test "procedures move to another console, where they replace their namesakes" {
  tab = open_tab("/")
  tab.click("Procedures")
  import_text(tab, exported().replace("Gas leak", "Propane leak"))
  expect tab.texts(css(".choice")).sorted() == [
    "Brush fire 4 steps",
    "Gas leak 4 steps",
    "Propane leak 4 steps",
    "Second alarm 8 steps",
    "Structure fire 5 steps",
  ]
}

test "a file that's damaged, or breaks a rule, changes nothing" {
  tab = open_tab("/")
  tab.click("Procedures")
  good = exported()
  for text in [
    "hello",
    good.replace(`"repeat":15`, `"repeat":0`),
    good.replace("Power company", "Gas company"),
  ] {
    import_text(tab, text)
    expect tab.is_disabled("Undo")
  }

  expect tab.has_text(css(".toasts"), "That isn't a file of procedures from this page.")
  expect tab.has_text(css(".toasts"), "Nothing was imported.")
}

test "an imported step's channel is the one that's in use here, however the file spells it" {
  tab = open_quiet_desk()
  start_incident(tab, "Oak Street", procedure: "Brush fire", minutes_ago: "28")
  tab.click("Procedures")
  import_text(tab, exported().replace("DISPATCH", "tac-1"))
  show_board(tab)
  tab.click("Upgrade #4")
  tab.type("New procedure", "Second alarm")
  tab.click("Upgrade incident")
  expect tab.texts(css(".action h3")).filter(line => line != "Phone") == ["TAC 1", "TAC 1"]
}

test "a file that says repeats for repeat is refused, and is imported once that's mended" {
  file = `{"procedures":[{"name":"Barn fire","steps":[{"title":"Roll call","kind":"roll_call",`
    + `"route":"incident_channel","timing":{"first":10,"repeats":10}}]}]}`
  tab = open_tab("/")
  tab.click("Procedures")
  import_text(tab, file)
  expect not tab.screen().contains("Barn fire")
  expect tab.has_text(css(".toasts"), `"repeats"`)
  import_text(tab, file.replace("repeats", "repeat"))
  tab.click(css(".choice", text: "Barn fire 1 step"))
  expect tab.is_visible("Roll call on the incident's channel, every 10 min")
}

// It has every key that a file can have, and its step isn't in the first procedure.
const full_file = `{"procedures":[{"name":"Flood","steps":[]},{"name":"Barn fire","steps":[`
  + `{"title":"Roll call","kind":"roll_call","route":{"other_channel":"MAIN"},`
  + `"timing":{"first":10,"repeat":10},"script":"Stand by."}]}]}`

// Returns that file with each key misspelled, and with a key added at each end of each object. The
// last has a key that's only known at another depth. Each comes with the key that's at fault.
fn slips() -> List<(Text, Text)> {
  var found = List<(Text, Text)>()
  for at in 0..full_file.size {
    (before, after) = (full_file[..at], full_file[at..])
    if before.ends_with(`{`) { found.push((before + `"note":null,` + after, "note")) }
    if after.starts_with(`}`) { found.push((before + `,"my note":{}` + after, "my note")) }
    if after.starts_with(`":`) {
      key = before.cut_last('"').1 else panic("a key is in quotes")
      found.push(("{before}x{after}", "{key}x"))
    }
  }

  found.push((full_file.replace(`"script"`, `"repeat":5,"script"`), "repeat"))
  found
}

test "a key that the page doesn't know is named wherever it is, and nothing is imported" {
  set_time_limit(120s)
  tab = open_tab("/")
  for (text, key) in slips() {
    tab.reload()
    tab.click("Procedures")
    import_text(tab, text)
    expect tab.is_disabled("Undo") and tab.has_text(css(".toasts"), "\"{key}\"")
  }

  import_text(tab, full_file)
  expect tab.has_text(css(".toasts"), "Imported 2 procedures")
}
