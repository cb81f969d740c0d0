fn respelled(kind: Kind, text: Str) -> Text? { kind.read(text).map(value => value.spelling()) }

test "blank text is the empty value of every kind" { expect each(Kind.all).read("") == :empty }

test "text is kept exactly" { expect respelled(:text, " Zoë,\n007 ") == " Zoë,\n007 " }

test "whole numbers" {
  expect respelled(:integer, "0") == "0"
  expect respelled(:integer, "-1,200") == "-1200"
  expect respelled(:integer, "9223372036854775807") == "9223372036854775807"
  expect respelled(:integer, "-9223372036854775808") == "-9223372036854775808"
}

test "what isn't plainly a whole number is refused" {
  text = each("007", "+7", " 7", "7.0", "1,20", ",", "1e3", "$7", "-0", "9223372036854775808")
  expect Kind.integer.read(text) is none
}

test "amounts" {
  expect respelled(:money, each("1200.50", "1200.5", "1,200.5", "$1,200.50")) == "1200.50"
  expect respelled(:money, each("100", "100.0", "100.00", "$100")) == "100.00"
  expect respelled(:money, each("-0.05", "-$0.05", "$-0.05")) == "-0.05"
  expect respelled(:money, "92233720368547758.07") == "92233720368547758.07"
}

test "what isn't plainly an amount is refused" {
  text =
    each("1.005", "1.200", "12,50", "1e3", "012", "5.", ".5", "$", "$$5", "-$-5", "€5", "5 ", "TBD")
  expect Kind.money.read(text) is none
  expect Kind.money.read("92233720368547758.08") is none
}

test "a date has to exist, and to be written year first" {
  expect respelled(:date, "2028-02-29") == "2028-02-29"
  expect Kind.date.read(each("2027-02-29", "03/04/2027", "2027-3-4", "2027-03-04 ")) is none
}

test "every value reads back from its spelling" (value: Value) {
  kind: Kind = match value {
    :empty | :text(_) => :text
    :integer(_) => :integer
    :money(_) => :money
    :date(_) => :date
  }

  expect kind.read(value.spelling()) == value
}

// A plain model of how numbers are written, which uses none of the library's parsing or printing.
fn model_digits(text: Str) -> Int? {
  if text.is_empty() { return none }
  var number = 0
  for byte in text.bytes { number = number * 10 + Int(try byte.to_digit(10)) }
  number
}

fn model_whole(text: Str) -> Int? {
  if text.starts_with("0") and text != "0" { return none }
  groups = text.split(',').list()
  is_grouped = 1 <= groups[0].size <= 3 and groups[1..].all(group => group.size == 3)
  if groups.size == 1 or is_grouped { model_digits(groups.join("")) } else { none }
}

fn model_signed(magnitude: Int, is_negative: Bool) -> Int? {
  if not is_negative { magnitude } else if magnitude == 0 { none } else { -magnitude }
}

fn model_integer(text: Str) -> Int? {
  model_signed(try model_whole(text.trim_prefix("-")), text.starts_with("-"))
}

fn model_cents(text: Str) -> Int? {
  prefix = try ["-$", "$-", "-", "$", ""].first_where(start => text.starts_with(start))
  (dollars, fraction) = text[prefix.size..].cut('.')
  cents = match fraction {
    none => 0
    some(digits) if digits.size == 1 => 10 * try model_digits(digits)
    some(digits) if digits.size == 2 => try model_digits(digits)
    some(_) => return none
  }

  model_signed(100 * try model_whole(dollars) + cents, prefix.has('-'))
}

test "every short jumble of digits and marks is read as the model reads it" {
  pieces = ["0", "5", ",120", ",", ".", "-", "$", "+", "e"]
  var texts: List<Text> = [each(pieces)]
  for _ in 0..5 {
    for text in texts {
      expect (text, read_integer(text)) == (text, model_integer(text))
      expect (text, read_money(text)?.units) == (text, model_cents(text))
    }

    texts = texts.flat_map(text => pieces.map(piece => "{text}{piece}"))
  }
}

test "an amount of any size reads back with a dollar sign and commas" (amount: Dollars) {
  expect Kind.money.read("${amount.text().with_commas()}") == :money(amount)
}

fn slash_date(text: Str, order: DateOrder?) -> Text? {
  Kind.date.read_source(text, order).map(value => value.spelling())
}

test "a slash date is read in the order that's given, and not without one" {
  text = each("3/4/2027", "03/04/2027", "3/04/2027", "03/4/2027")
  expect slash_date(text, :mdy) == "2027-03-04"
  expect slash_date(text, :dmy) == "2027-04-03"
  expect slash_date(each(text, "4/4/2027", "13/4/2027", "4/13/2027"), none) is none
}

test "a slash date has to be a real day in that order" {
  expect slash_date("02/29/2028", :mdy) == "2028-02-29"
  expect slash_date("13/4/2027", :dmy) == "2027-04-13"
  expect slash_date(each("13/4/2027", "2/29/2027", "2/29/2100", "4/31/2027"), :mdy) is none
  expect slash_date(each("4/13/2027", "29/2/2027", "0/4/2027", "4/00/2027"), :dmy) is none
}

test "nothing else with slashes is a date" {
  order = each(DateOrder.all)
  for text in [
    "3/4/27", "3/4/027", "3/4/02027", "003/4/2027", "3/004/2027", "2027/03/04", "3/2027", "/4/2027",
    "3//2027", "3/4/", "//", "3/4/2027/", "3/4/5/27", " 3/4/2027", "3/ 4/2027", "3/4/2027 ",
    "3/4/2027\n", "3/4/2027 0:00", "+3/4/2027", "3/4/-027", "3/4/2_27", "3-4-2027", "3.4.2027",
    "٣/4/2027", "a/4/2027",
  ] {
    expect (text, slash_date(text, order)) == (text, none)
  }
}

test "an order makes no difference to blanks, to dashed dates or to other kinds" {
  (kind, text) = (each(Kind.all), each("", "2027-03-04", "2027-02-29", "12", "3/4/2027"))
  if kind is :date and text.has('/') { return }
  expect kind.read_source(text, each(DateOrder.all)) == kind.read(text)
}

test "any day reads back from its slash date" (date: time.Date, is_padded: Bool) {
  width = if is_padded { 2 } else { 1 }
  (month, day, year) = (date.month.zero_pad(width), date.day.zero_pad(width), date.year.zero_pad(4))
  expect read_slash_date("{month}/{day}/{year}", :mdy) == date
  expect read_slash_date("{day}/{month}/{year}", :dmy) == date
}
