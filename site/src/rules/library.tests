import ./fixtures { Hand, gas, notice, procedure, roll_call }

test "a procedure needs a name of its own" {
  var all: List<Procedure> = [procedure([]), Procedure { name: "Flood", steps: [] }]
  expect revise(edit all, :add(Procedure { name: " fire ", steps: [] })) fails :name_taken
  expect revise(edit all, :rename("Flood", "FIRE")) fails :name_taken
  expect revise(edit all, :rename("Flood", " ")) fails :no_name
  _ = revise(edit all, :rename("Fire", "FIRE"))
  _ = revise(edit all, :delete("Flood"))
  expect all.map(it => it.name) == ["FIRE"]
  expect revise(edit all, :delete("Flood")) fails :no_such_procedure
}

test "steps stay in order of time, and none is listed twice" {
  var all: List<Procedure> = [procedure([notice(), roll_call()])]
  _ = revise(edit all, :save_step("Fire", none, gas()))
  expect revise(edit all, :save_step("Fire", none, gas())) fails :step_taken
  expect revise(edit all, :save_step("Fire", notice().key(), gas())) fails :step_taken

  later_gas = fixtures.step("Gas company", :utility, 15)
  _ = revise(edit all, :save_step("Fire", gas().key(), later_gas))
  expect all[0].steps == [notice(), later_gas, roll_call()]
  _ = revise(edit all, :remove_step("Fire", notice()))
  expect all[0].steps == [later_gas, roll_call()]
}

test "a step needs a title, and a channel if it isn't on the incident's" {
  blank = each("", " ", "\u{200B}")
  var all: List<Procedure> = []
  expect revise(edit all, :add(procedure([Step { ..gas(), title: blank }]))) fails :no_title
  expect revise(edit all, :add(procedure([
    Step { ..gas(), route: :other_channel(blank) },
  ]))) fails :no_channel
  expect all.is_empty()
}

test "an imported procedure replaces its namesake, case and spaces aside" {
  var all: List<Procedure> = [procedure([notice()])]
  _ = revise(edit all, :take_in([Procedure { name: " FIRE", steps: [gas()] }]))
  expect all == [Procedure { name: "FIRE", steps: [gas()] }]
}

// This is written out so that a file from an earlier export goes on being read.
test "an exported file is read as it was written" {
  file = `{"procedures":[{"name":"Fire","steps":[`
    + `{"title":"Gas company","kind":"utility","route":"phone","timing":{"first":5},"script":""},`
    + `{"title":"Roll call","kind":"roll_call","route":{"other_channel":"MAIN"},`
    + `"timing":{"first":20,"repeat":20},"script":"Stand by."}]}]}`
  on_main = Step { ..roll_call(), route: :other_channel("MAIN"), script: "Stand by." }
  expect from_file(file) == some([procedure([gas(), on_main])])
}

test "whatever is exported reads back" (procedures: List<Procedure>) {
  expect from_file(to_file(procedures)) == procedures
}

test "a procedure can't have one step in two spellings" (one: Hand, other: Hand) {
  (first, second) = (
    Step { ..gas(), title: one.write("Gas shut-off") },
    Step { ..gas(), title: other.write("Gas shut-off") },
  )

  var all: List<Procedure> = [procedure([first])]
  expect revise(edit all, :save_step("Fire", none, second)) fails :step_taken
  expect revise(edit all, :take_in([procedure([first, second])])) fails :step_taken
  expect steps_lacking([procedure([second])], all[0]) == []
}
