// The types that a column can have, the values in them, and how those are read and written as text.
part proofs/values

import time

pub type Dollars = Decimal(2)

// Blank text is always `:empty`, so that there's only one way to have no value.
pub type Words = Text where it.size > 0

pub type Value = empty | text(Words) | integer(Int) | money(Dollars) | date(time.Date)

pub table Kind | description: Str {
  text         | "text"
  integer      | "a whole number such as 1200"
  money        | "an amount such as 1200.50"
  date         | "a date such as 2027-03-04"
}

// How a migration's source values write slash dates. 3/4/2027 is in March by `mdy`, and in April
// by `dmy`.
pub type DateOrder = mdy | dmy

// Returns the value's one standard spelling.
pub fn Value.spelling(self) -> Text {
  claim @is_meant_by(result)

  proof spellings_read_back(self)
  match self {
    :empty => ""
    :text(words) => words
    :integer(number) => "{number}"
    :money(amount) => amount.text()
    :date(day) => day.text()
  }
}

pub spec fn Value.has_kind(self, kind: Kind) -> Bool {
  match self {
    :empty => true
    :text(_) => kind is :text
    :integer(_) => kind is :integer
    :money(_) => kind is :money
    :date(_) => kind is :date
  }
}

// The text stands for this value as a person would read it. This says what a text means, and not
// which of its spellings are accepted.
pub spec fn Value.is_meant_by(self, text: [u8]) -> Bool {
  match self {
    :empty => text.size == 0
    :text(words) => words == text
    :integer(number) => parsed_int(without_commas(text)) == number
    :money(amount) => cents_in(figures_in(text)) == amount.units
    :date(day) => day.text() == text
  }
}

// The same for a migration's source text, which may also be a slash date if there's an order.
pub spec fn Value.is_meant_by_source(self, text: [u8], order: DateOrder?) -> Bool {
  @is_meant_by(text)
    or (self is :date(date) and order is some(given) and is_slash_date(text, date, given))
}

// The text is this day in this order, with or without a zero before a single digit.
pub spec fn is_slash_date(text: [u8], date: time.Date, order: DateOrder) -> Bool {
  (first, second) = match order {
    :mdy => (Int(date.month), Int(date.day))
    :dmy => (Int(date.day), Int(date.month))
  }

  any first_width in 1..=2 {
    any second_width in 1..=2 {
      text == with_slashes(
        zero_padded(first, first_width),
        zero_padded(second, second_width),
        zero_padded(date.year, 4),
      )
    }
  }
}

pub spec fn with_slashes(first: [u8], second: [u8], third: [u8]) -> [u8] {
  first + ['/'] + second + ['/'] + third
}

pub spec fn without_commas(text: [u8]) -> [u8] { text.filter(byte => byte != ',') }

pub spec fn figures_in(text: [u8]) -> [u8] { without_commas(text).filter(byte => byte != '$') }

// Moves the point two places to the right, so "-12.5" is -1250.
pub spec fn cents_in(figures: [u8]) -> Int? {
  (dollars, after_point) = figures.cut('.')
  cents = after_point else ""
  if cents.size > 2 { return none }
  parsed_int(dollars + cents + repeated_byte('0', 2 - cents.size))
}

// Returns none unless the text plainly stands for one value of this kind. Nothing is rounded,
// trimmed or guessed.
pub fn Kind.read(self, text: Str) -> Value? {
  // Nothing turns into a blank, and whatever is read has this kind.
  claim (result is some(:empty)) == text.is_empty()
  claim if result is some(value) { value.has_kind(self) }

  // Text and dates are kept to the letter.
  claim if result is some(:text(words)) { words == text }
  claim if result is some(:date(day)) { day.text() == text }

  // Whatever is read is the value that the text stands for.
  claim if result is some(value) { value.is_meant_by(text) }

  // Any text is accepted as text, and any number in its standard spelling.
  claim if self is :text { result is not none }
  claim every number: Int {
    if self is :integer and text == signed_decimal(number) { result == :integer(number) }
  }

  claim every amount: Dollars {
    if self is :money and text == fixed_point_text(amount.units, 2) { result == :money(amount) }
  }

  if text.is_empty() { return some(:empty) }
  match self {
    :text => some(:text(text))
    :integer => some(:integer(try read_integer(text)))
    :money => some(:money(try read_money(text)))
    :date => some(:date(try time.Date.parse(text)))
  }
}

// Reads a migration's source value, or a part of one. Only those may be slash dates.
pub fn Kind.read_source(self, text: Str, order: DateOrder?) -> Value? {
  // An order only adds slash dates, and only for a date.
  claim if order is none or self is not :date or @read(text) is not none { result == @read(text) }
  claim if result is some(value) {
    value.has_kind(self) and value.is_meant_by_source(text, order)
  }

  claim every date: time.Date {
    if self is :date and order is some(given) and is_slash_date(text, date, given) {
      result == :date(date)
    }
  }

  // Nothing is guessed. Without an order, no text with a slash in it is a date.
  claim if self is :date and order is none and text.has('/') { result is none }

  if self is :date and order is some(given) and read_slash_date(text, given) is some(day) {
    return some(:date(day))
  }

  @read(text)
}

fn read_slash_date(text: Str, order: DateOrder) -> time.Date? {
  claim if result is some(date) { is_slash_date(text, date, order) }
  claim every date: time.Date {
    if is_slash_date(text, date, order) { result == date }
  }

  proof slash_dates_come_apart(text, order)
  (first, some(rest)) = text.cut('/') else return none
  (second, some(year)) = rest.cut('/') else return none
  if first.size > 2 or second.size > 2 or year.size != 4 { return none }
  proof digits_are_padded(first)
  proof digits_are_padded(second)
  proof digits_are_padded(year)
  prove text == with_slashes(first, second, year)
  (month, day) = if order is :mdy { (first, second) } else { (second, first) }
  time.Date.of(try year.parse_digits(10), try month.parse_digits(10), try day.parse_digits(10))
}

// Spelling the number again refuses "1,20", and also "007", whose zeros may be part of a code.
fn read_integer(text: Str) -> Int? {
  claim if result is some(number) { parsed_int(without_commas(text)) == number }
  claim every number: Int {
    (result == number) == (text == signed_decimal(number) or text == decimal_with_commas(number))
  }

  proof commas_are_dropped(text)
  proof integers_read_back(text)
  number = try text.replace(",", "").to_int()
  if text == "{number}" or text == number.with_commas() { number } else { none }
}

// Spelling the amount again refuses "12,50" and "1.200", which mean something else abroad.
fn read_money(text: Str) -> Dollars? {
  claim if result is some(amount) { cents_in(figures_in(text)) == amount.units }
  claim every cents: Int {
    if text == fixed_point_text(cents, 2) { result?.units == cents }
  }

  number = without_dollar_sign(text)
  figures = number.replace(",", "")
  proof commas_are_dropped(number)
  prove every cents: Int {
    if text == fixed_point_text(cents, 2) { figures == text and number == text }
  }

  amount = try Dollars.read(figures)
  if not is_short_for(figures, amount.text()) { return none }
  proof amount_reads_back(figures, amount.units)
  prove figures_in(text) == figures
  if number == figures or number == figures.with_commas() { amount } else { none }
}

fn without_dollar_sign(text: Str) -> Text {
  claim figures_in(result) == figures_in(text)
  claim if not text.has('$') { result == text }

  if text.strip_prefix("-$") is some(rest) { "-{rest}" } else { text.trim_prefix("$") }
}

// An amount may leave out the zeros at the end of its cents.
fn is_short_for(number: Str, in_full: Str) -> Bool {
  number == in_full or number == in_full.trim_suffix("0") or number == in_full.trim_suffix(".00")
}
