// The types that a column can have, the values in them, and how those are read and written as text.
import time

pub type Dollars = Decimal(2)

// Blank text is always `:empty`, so that there's only one way to have no value.
pub type Words = Text where it.size > 0

pub type Value = empty | text(Words) | integer(Int) | money(Dollars) | date(time.Date)

pub table Kind | description: Str {
  text         | "text"
  integer      | "a whole number such as 1200"
  money        | "an amount such as 1200.50"
  date         | "a date such as 2027-03-04"
}

// Returns the value's one standard spelling.
pub fn Value.spelling(self) -> Text {
  match self {
    :empty => ""
    :text(words) => words
    :integer(number) => "{number}"
    :money(amount) => amount.text()
    :date(day) => day.text()
  }
}

pub spec fn Value.has_kind(self, kind: Kind) -> Bool {
  match self {
    :empty => true
    :text(_) => kind is :text
    :integer(_) => kind is :integer
    :money(_) => kind is :money
    :date(_) => kind is :date
  }
}

// Returns none unless the text plainly stands for one value of this kind. Nothing is rounded,
// trimmed or guessed.
pub fn Kind.read(self, text: Str) -> Value? {
  // Nothing turns into a blank, and whatever is read has this kind.
  claim (result is some(:empty)) == text.is_empty()
  claim if result is some(value) { value.has_kind(self) }

  // Text and dates are kept to the letter.
  claim if result is some(:text(words)) { words == text }
  claim if result is some(:date(day)) { day.text() == text }

  if text.is_empty() { return some(:empty) }
  match self {
    :text => some(:text(text))
    :integer => some(:integer(try read_integer(text)))
    :money => some(:money(try read_money(text)))
    :date => some(:date(try time.Date.parse(text)))
  }
}

// Spelling the number again refuses "1,20", and also "007", whose zeros may be part of a code.
fn read_integer(text: Str) -> Int? {
  number = try text.replace(",", "").to_int()
  if text == "{number}" or text == number.with_commas() { number } else { none }
}

// Spelling the amount again refuses "12,50" and "1.200", which mean something else abroad.
fn read_money(text: Str) -> Dollars? {
  number = without_dollar_sign(text)
  amount = try Dollars.read(number.replace(",", ""))
  in_full = amount.text()
  if is_short_for(number, in_full) or is_short_for(number, in_full.with_commas()) {
    amount
  } else {
    none
  }
}

fn without_dollar_sign(text: Str) -> Text {
  if text.strip_prefix("-$") is some(rest) { "-{rest}" } else { text.trim_prefix("$") }
}

// An amount may leave out the zeros at the end of its cents.
fn is_short_for(number: Str, in_full: Str) -> Bool {
  number == in_full or number == in_full.trim_suffix("0") or number == in_full.trim_suffix(".00")
}
