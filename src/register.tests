import ./helpers { set_amount }

fn new_register() -> Register {
  Register([Column { name: "recipient", kind: :text }, Column { name: "amount", kind: :money }])
}

fn field(name: Str, text: Str) -> Field { Field { name, text } }

fn Register.shown(self, id: Str) -> Text? {
  @records.get(id).map(cells => cells.map(value => value.spelling()).join("|"))
}

test "a put sets only the fields that it names" {
  var register = new_register()
  _ = register.perform(:put("A1", [field("amount", "$5")]))
  expect register.shown("A1") == "|5.00"
  _ = register.perform(:put("A1", [field("recipient", "Ann")]))
  expect register.shown("A1") == "Ann|5.00"
  _ = register.perform(:put("A1", [field("amount", "")]))
  expect register.shown("A1") == "Ann|"
}

test "a delete removes just that record" {
  var register = new_register()
  for id in ["A1", "A2"] { _ = register.perform(:put(id, [])) }
  _ = register.perform(:delete("A1"))
  expect register.records.keys() == ["A2"]
  expect register.perform(:delete("A1")) fails :no_record("A1")
}

test "a put with one bad field changes nothing" {
  var register = new_register()
  good = field("recipient", "Ann")
  expect register.perform(:put("A1", [good, field("amount", "TBD")])) fails :misfit("A1", _, "TBD")
  expect register.perform(:put("A1", [good, field("due", "")])) fails :no_column("due")
  expect register.perform(:put("A1", [good, good])) fails :set_twice("recipient")
  expect register.perform(:put("", [good])) fails :blank_id
  expect register.records.is_empty()
}

test "columns can't share a name with each other or with the id" {
  title = Column { name: "title", kind: :text }
  expect Register([title, title]) fails :name_taken("title")
  expect Register([Column { name: "id", kind: :text }]) fails :name_taken("id")
}

const to_integer = Plan.retype(Column { name: "amount", kind: :integer })

fn Register.draft(self, id: Str) -> Draft? { @migrating().drafts.get(id) }

test "writes only reach the new columns from the mirrored stage on" {
  var register = new_register()
  _ = register.perform_each([
    :begin(to_integer),
    set_amount("A1", "1"),
    :advance,
    set_amount("A2", "2"),
  ])
  expect register.needs_backfill("A1") and not register.needs_backfill("A2")
  expect register.draft("A2") == :converted([:integer(2)])
  expect register.shown("A2") == "|2.00"
}

test "backfill converts the latest edit, and can't bring back a deleted record" {
  var register = new_register()
  _ = register.perform_each([set_amount("A1", "1"), set_amount("A2", "2"), :begin(to_integer)])
  _ = register.perform_each([
    :advance,
    :advance,
    set_amount("A1", "7"),
    :delete("A2"),
    :backfill("A1"),
  ])
  expect register.draft("A1") == :converted([:integer(7)])
  expect register.perform(:backfill("A2")) fails :no_record("A2")
}

test "a rollback keeps the edits, and leaves nothing for the next migration to find" {
  var register = new_register()
  _ = register.perform_each([:begin(to_integer), :advance, set_amount("A1", "1.50"), :roll_back])
  expect register.shown("A1") == "|1.50"
  expect register.history == [EndedMigration { plan: to_integer, outcome: :rolled_back }]
  _ = register.perform_each([:begin(to_integer)])
  expect register.needs_backfill("A1")
}

test "stages can't be skipped, and migrations can't overlap" {
  var register = new_register()
  expect register.perform(each(Request.advance, Request.roll_back)) fails :not_migrating
  _ = register.perform_each([set_amount("A1", "1"), :begin(to_integer)])
  expect register.perform(:begin(to_integer)) fails :already_migrating
  expect register.perform(:backfill("A1")) fails :out_of_order
}

test "a plan has to suit the layout" {
  var register = new_register()
  (amount, due) = (Column { name: "amount", kind: :money }, Column { name: "due", kind: :date })
  expect register.perform(:begin(:add(amount, ""))) fails :name_taken("amount")
  expect register.perform(:begin(:add(due, "soon"))) fails :bad_fill(_, "soon")
  expect register.perform(:begin(:retype(due))) fails :no_column("due")
  expect register.perform(:begin(:retype(amount))) fails :same_kind(_)
  expect register.perform(:begin(:split("recipient", " ", [due]))) fails :too_few_parts
  expect register.perform(:begin(:split("recipient", " ", [due, amount]))) fails :name_taken(
    "amount"
  )

  // A part may take the name of the column that it came from.
  _ = register.perform_each([:begin(:split("amount", " ", [amount, due]))])
}

test "the switch waits for backfill, and then for each stuck record to be fixed or deleted" {
  var register = new_register()
  _ = register.perform_each([
    set_amount("A2", "2.50"),
    set_amount("A1", "1.50"),
    :begin(to_integer),
  ])
  _ = register.perform_each([:advance, :advance, :backfill("A2")])
  expect register.perform(:switch) fails :out_of_order
  _ = register.perform_each([:backfill("A1")])
  expect register.stuck_records().map(record => record.id) == ["A1", "A2"]
  _ = register.perform_each([set_amount("A1", "1")])
  expect register.perform(:switch) fails :held_off([StuckRecord { id: "A2", .. }])
  _ = register.perform_each([:delete("A2"), :switch])
  expect register.shown("A1") == "|1"
  expect register.perform(:roll_back) fails :not_migrating
}

fn correct_amount(id: Str, amount: Str) -> Request { :correct(id, [field("amount", amount)]) }

test "a correction outlasts backfill and the same value written again, and the switch uses it" {
  var register = new_register()
  _ = register.perform_each([
    set_amount("A1", "1.50"),
    :begin(to_integer),
    correct_amount("A1", "1"),
  ])
  _ = register.perform_each([correct_amount("A1", "2"), :advance, :advance, :backfill("A1")])
  _ = register.perform_each([set_amount("A1", "$1.5"), :put("A1", [field("recipient", "Ann")])])
  expect register.stuck_records().is_empty()
  _ = register.perform_each([:switch])
  expect register.shown("A1") == "Ann|2"
}

test "a correction that was dropped doesn't come back with the value that it was made for" {
  var register = new_register()
  _ = register.perform_each([set_amount("A1", "1.50"), :begin(to_integer)])
  for _ in 0..each(0..=2) { _ = register.perform_each([:advance]) }
  _ = register.perform_each([correct_amount("A1", "2")])
  _ = register.perform_each([
    each(set_amount("A1", ""), Request.delete("A1"), Request.uncorrect("A1")),
  ])
  _ = register.perform_each([set_amount("A1", "1.50")])
  expect register.under_review().preview("A1", register.records["A1"]) == :stuck
}
