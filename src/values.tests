fn respelled(kind: Kind, text: Str) -> Text? { kind.read(text).map(value => value.spelling()) }

test "blank text is the empty value of every kind" { expect each(Kind.all).read("") == :empty }

test "text is kept exactly" { expect respelled(:text, " Zoë,\n007 ") == " Zoë,\n007 " }

test "whole numbers" {
  expect respelled(:integer, "0") == "0"
  expect respelled(:integer, "-1,200") == "-1200"
  expect respelled(:integer, "9223372036854775807") == "9223372036854775807"
  expect respelled(:integer, "-9223372036854775808") == "-9223372036854775808"
}

test "what isn't plainly a whole number is refused" {
  text = each("007", "+7", " 7", "7.0", "1,20", ",", "1e3", "$7", "-0", "9223372036854775808")
  expect Kind.integer.read(text) is none
}

test "amounts" {
  expect respelled(:money, each("1200.50", "1200.5", "1,200.5", "$1,200.50")) == "1200.50"
  expect respelled(:money, each("100", "100.0", "100.00", "$100")) == "100.00"
  expect respelled(:money, each("-0.05", "-$0.05", "$-0.05")) == "-0.05"
  expect respelled(:money, "92233720368547758.07") == "92233720368547758.07"
}

test "what isn't plainly an amount is refused" {
  text =
    each("1.005", "1.200", "12,50", "1e3", "012", "5.", ".5", "$", "$$5", "-$-5", "€5", "5 ", "TBD")
  expect Kind.money.read(text) is none
  expect Kind.money.read("92233720368547758.08") is none
}

test "a date has to exist, and to be written year first" {
  expect respelled(:date, "2028-02-29") == "2028-02-29"
  expect Kind.date.read(each("2027-02-29", "03/04/2027", "2027-3-4", "2027-03-04 ")) is none
}

test "every value reads back from its spelling" (value: Value) {
  kind: Kind = match value {
    :empty | :text(_) => :text
    :integer(_) => :integer
    :money(_) => :money
    :date(_) => :date
  }

  expect kind.read(value.spelling()) == value
}
