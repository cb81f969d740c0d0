// Lemmas on how numbers are written.
part of values

proof fn commas_are_dropped(text: [u8]) { claim text.replace(",", "") == without_commas(text) }

proof fn integers_read_back(text: [u8]) {
  claim every number: Int {
    if text == signed_decimal(number) or text == decimal_with_commas(number) {
      parsed_int(without_commas(text)) == number
    }
  } by {
    decimal_without_commas(number)
  }
}

// An amount's figures mean the same with or without the zeros at the end of its cents.
proof fn amount_reads_back(figures: [u8], cents: Int) {
  require fixed_point_text(cents, 2) == figures
    or fixed_point_text(cents, 2) == figures + "0"
    or fixed_point_text(cents, 2) == figures + ".00"

  claim cents_in(figures) == cents
  claim not figures.has('$') and not figures.has(',')

  spec magnitude = max(cents, -cents)
  spec sign: [u8] = if cents < 0 { "-" } else { "" }
  spec dollars = sign + decimal(magnitude / 100)
  spec tens = u8(48 + magnitude % 100 / 10)
  spec ones = u8(48 + magnitude % 10)
  prove pow10(2) == 100
  prove zero_padded(magnitude % 100, 2) == [tens, ones]
  prove fixed_point_text(cents, 2) == dollars + ['.'] + [tens, ones]
  decimal_back(magnitude / 100)
  prove value_of_digits(decimal(magnitude / 100) + [tens], 10) == magnitude / 10
  prove value_of_digits(decimal(magnitude / 100) + [tens, ones], 10) == magnitude
  prove parsed_int(dollars + [tens, ones]) == cents
}

proof fn spellings_read_back(value: Value) {
  claim if value is :integer(number) { value.is_meant_by(signed_decimal(number)) }
  claim if value is :money(amount) { value.is_meant_by(fixed_point_text(amount.units, 2)) }

  if value is :integer(number) { integers_read_back(signed_decimal(number)) }
  if value is :money(amount) {
    amount_reads_back(fixed_point_text(amount.units, 2), amount.units)
  }
}

// Digits are their own number, padded with zeros to their own width.
proof fn digits_are_padded(digits: [u8]) {
  claim if digits.parse_digits(10) is some(number) { digits == zero_padded(number, digits.size) }
  decreases digits.size

  one_decimal(digits)
  if digits.size > 1 { digits_are_padded(digits[1..]) }
}

// Cutting a slash date at its slashes gives back its three numbers.
proof fn slash_dates_come_apart(text: [u8], order: DateOrder) {
  claim every date: time.Date {
    if is_slash_date(text, date, order) {
      text.cut('/') is (first, some(rest))
        and rest.cut('/') is (second, some(year))
        and first.size <= 2
        and second.size <= 2
        and year.size == 4
        and first.parse_digits(10) == (if order is :mdy { Int(date.month) } else { Int(date.day) })
        and second.parse_digits(10) == (if order is :mdy { Int(date.day) } else { Int(date.month) })
        and year.parse_digits(10) == Int(date.year)
    }
  } by {
    number_reads_back(date.year, 4)
    number_reads_back(date.month, 1)
    number_reads_back(date.month, 2)
    number_reads_back(date.day, 2)
  }
}
