fn awards() -> Register {
  Register([Column { name: "recipient", kind: :text }, Column { name: "amount", kind: :money }])
}

fn field(name: Str, text: Str) -> Field { Field { name, text } }

fn Register.shown(self, id: Str) -> Text? {
  @records.get(id).map(cells => cells.map(value => value.spelling()).join("|"))
}

test "a put sets only the fields that it names" {
  var register = awards()
  _ = register.perform(:put("A1", [field("amount", "$5")]))
  expect register.shown("A1") == "|5.00"
  _ = register.perform(:put("A1", [field("recipient", "Ann")]))
  expect register.shown("A1") == "Ann|5.00"
  _ = register.perform(:put("A1", [field("amount", "")]))
  expect register.shown("A1") == "Ann|"
}

test "a delete removes just that record" {
  var register = awards()
  for id in ["A1", "A2"] { _ = register.perform(:put(id, [])) }
  _ = register.perform(:delete("A1"))
  expect register.records.keys() == ["A2"]
  expect register.perform(:delete("A1")) fails :no_record("A1")
}

test "a put with one bad field changes nothing" {
  var register = awards()
  good = field("recipient", "Ann")
  expect register.perform(:put("A1", [good, field("amount", "TBD")])) fails :misfit("A1", _, "TBD")
  expect register.perform(:put("A1", [good, field("due", "")])) fails :no_column("due")
  expect register.perform(:put("A1", [good, good])) fails :set_twice("recipient")
  expect register.perform(:put("", [good])) fails :blank_id
  expect register.records.is_empty()
}

test "columns can't share a name with each other or with the id" {
  title = Column { name: "title", kind: :text }
  expect Register([title, title]) fails :name_taken("title")
  expect Register([Column { name: "id", kind: :text }]) fails :name_taken("id")
}
