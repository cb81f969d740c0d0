// Returns the new cells as they're spelled, or else the problem.
fn outcome(plan: Plan, kind: Kind, text: Str, order: DateOrder? = none) -> Text {
  match plan.convert(kind.read(text) else panic("the test's value fits"), order) {
    :converted(cells) => cells.map(cell => cell.spelling()).join("|")
    :stuck(problem) => problem.message()
  }
}

fn retype_outcome(from: Kind, text: Str, to: Kind) -> Text {
  outcome(:retype(Column { name: "amount", kind: to }), from, text)
}

fn split_outcome(text: Str, second: Kind) -> Text {
  into: List<Column> = [Column { name: "a", kind: :text }, Column { name: "b", kind: second }]
  outcome(:split("both", ", ", into), :text, text)
}

test "an added column gets its fill" {
  expect outcome(:add(Column { name: "paid", kind: :money }, "0"), :text, "") == "0.00"
}

test "a retype keeps the value" {
  expect retype_outcome(:text, "$1,200.5", :money) == "1200.50"
  expect retype_outcome(:integer, "-12", :money) == "-12.00"
  expect retype_outcome(:money, "-12", :integer) == "-12"
  expect retype_outcome(:date, "2027-03-04", :text) == "2027-03-04"
  expect retype_outcome(each(Kind.all), "", each(Kind.all)) == ""
}

test "a retype never rounds, overflows or guesses" {
  expect retype_outcome(:money, "12.50", :integer) == `"12.50" isn't a whole number such as 1200`
  expect retype_outcome(:integer, "92233720368547759", :money).contains("isn't an amount")
  expect retype_outcome(:integer, "20270304", :date).contains("isn't a date")
  expect retype_outcome(:text, "007", :integer).contains("isn't a whole number")
}

test "a split needs one fitting part for each column" {
  expect split_outcome("Lee, Ann", :text) == "Lee|Ann"
  expect split_outcome("Lee, ", :text) == "Lee|"
  expect split_outcome("", :date) == "|"
  expect split_outcome("Lee, 1,200", :integer) == "Lee|1200"
  expect split_outcome("Lee", :text) == `"Lee" has 1 part, not 2`
  expect split_outcome("Lee, Ann, Jr", :text) == `"Lee, Ann, Jr" has 3 parts, not 2`
  expect split_outcome("Lee, Ann", :date) == `"Ann" isn't a date such as 2027-03-04`
}

fn split_on(separator: Words, text: Str, kinds: [Kind]) -> Text {
  outcome(:split("both", separator, kinds.map(kind => Column { name: "part", kind })), :text, text)
}

test "one number is stuck in a split on a comma or a dash that makes a number" {
  text = each("$1,200", "500,250", "-50", "-$1,200.5", "1,200,000", "75", "-9223372036854775808")
  (number, other) = (each(Kind.integer, Kind.money), each(Kind.all))
  for kinds in [[number, other], [other, number]] {
    expect split_on(",", text, kinds) == "\"{text}\" reads as one number"
    expect split_on("-", text, kinds) == "\"{text}\" reads as one number"
  }
}

test "so is any number, however it's held" (number: Int, amount: Dollars, is_dash: Bool) {
  into = List.filled(2, Column { name: "part", kind: :money })
  plan = Plan.split("both", if is_dash { "-" } else { "," }, into)
  numbers: List<Value> = [
    :integer(number),
    :money(amount),
    :text(number.with_commas()),
    :text("${amount.text().with_commas()}"),
  ]
  for value in numbers {
    expect plan.convert(value, none) == :stuck(:one_number(value.spelling()))
  }
}

test "other values, separators and columns still split" {
  expect split_on(",", "1200,800", [:money, :money]) == "1200.00|800.00"
  expect split_on("-", "10-20", [:integer, :integer]) == "10|20"
  expect split_on(",", "", [:integer, :money]) == "|"
  expect split_on(",", "12,50", [:integer, :integer]) == "12|50"
  expect split_on(",", "€1,200", [:text, :integer]) == "€1|200"
  expect split_on(",", "Lee,1,200", [:text, :integer, :integer]) == "Lee|1|200"
  expect split_on(",", "$1,200", [:text, :text]) == "$1|200"
  expect split_on("-$", "-$50", [:integer, :integer]) == "|50"
}

test "an order applies to a retype to date, and to each part that goes to a date column" {
  (date, note) = (Column { name: "on", kind: :date }, Column { name: "note", kind: :text })
  expect outcome(:retype(date), :text, "3/4/2027", :mdy) == "2027-03-04"
  term = Plan.split("term", " ", [date, note, date])
  expect outcome(term, :text, "3/4/2027 3/4/2027 13/4/2027", :dmy)
    == "2027-04-03|3/4/2027|2027-04-13"
  expect outcome(term, :text, "2027-01-02 to 3/4/2027", :mdy) == "2027-01-02|to|2027-03-04"
  expect outcome(term, :text, "3/4/2027 to 13/4/2027", :mdy).starts_with(`"13/4/2027" isn't`)
  expect outcome(term, :text, "3/4/2027 to 13/4/2027").starts_with(`"3/4/2027" isn't`)
}

test "separators that overlap are found from the left" {
  into = List.filled(2, Column { name: "part", kind: :text })
  expect outcome(:split("both", "--", into), :text, "a---b") == "a|-b"
}

test "a number or a date is split as it's printed" {
  into = List.filled(2, Column { name: "part", kind: :integer })
  expect outcome(:split("amount", ".", into), :money, "$1,200.5") == "1200|50"
  expect outcome(:split("amount", ".", into), :money, "1200.05").contains(`"05" isn't`)
  expect outcome(:split("amount", ".", into), :money, "-0.50").contains(`"-0" isn't`)
}

fn kind_unless_text(value: Value) -> Kind? {
  match value {
    :empty | :text(_) => none
    :integer(_) => :integer
    :money(_) => :money
    :date(_) => :date
  }
}

test "a number or a date that's retyped can be retyped back" (value: Value, to: Kind) {
  from = kind_unless_text(value) else return
  if retyped(value, to, none) is some(there) { expect retyped(there, from, none) == value }
}

test "text that's split can be joined again" (pieces: List<u8>, is_doubled: Bool) {
  text = pieces.map(piece => if piece % 3 == 0 { "-" } else { "a" }).join("")
  separator = if is_doubled { "--" } else { "-" }
  into = List.filled(each(2..5), Column { name: "part", kind: :text })
  if not text.is_empty() and split(text, separator, into, none) is :converted(cells) {
    expect cells.map(cell => cell.spelling()).join(separator) == text
  }
}
