// What a migration does to a layout, and the rules by which it converts a value.
import ./columns { Column }
import ./values { DateOrder, Dollars, Kind, Value, Words, is_slash_date }

pub type Plan =
  | add(Column, fill: Text)  // Every record gets `fill`.
  | retype(Column)           // The column with this name gets this kind.
  | split(source: Text, separator: Words, into: List<Column>)

// What a record's new columns will hold, or why they can't be filled.
pub type Draft = converted(List<Value>) | stuck(Problem)

pub type Problem =
  | misfit(text: Text, Kind)
  | wrong_parts(text: Text, found: Size, wanted: Size)
  | one_number(text: Text)

// The name of the column that the new ones replace.
pub fn Plan.source(self) -> Str? {
  match self {
    :add(_, _) => none
    :retype(column) => column.name
    :split(source, _, _) => source
  }
}

pub fn Plan.new_columns(self) -> List<Column> {
  match self {
    :add(column, _) | :retype(column) => [column]
    :split(_, _, into) => into
  }
}

// An added column has no source values, so no order can apply to it.
pub fn Plan.takes_date_order(self) -> Bool {
  self is not :add(_, _) and @new_columns().any(column => column.kind is :date)
}

// Each cell stands for one part of the text, in order, and those parts make up all of it.
pub spec fn is_split_of(cells: [Value], text: [u8], separator: [u8], order: DateOrder?) -> Bool {
  if text.size == 0 {
    return every cell in cells { cell is :empty }
  }

  parts = text.text_parts(separator)
  parts.join(separator) == text
    and parts.size == cells.size
    and every at in 0..cells.size { cells[at].is_meant_by_source(parts[at], order) }
}

// The text has the wrong number of parts, or one that doesn't fit its column.
pub spec fn has_bad_parts(text: Str, separator: Str, into: [Column], order: DateOrder?) -> Bool {
  pieces = text.split_text(separator)
  text.size > 0
    and (pieces.size != into.size
      or any at in 0..into.size { into[at].kind.read_source(pieces[at], order) is none })
}

// A put would accept all of it as a whole number or an amount.
pub spec fn is_one_number(value: Value) -> Bool {
  any kind: Kind { kind.read(value.spelling()) is some(:integer(_) | :money(_)) }
}

// A split on "," or "-" has made other numbers out of one.
pub spec fn Plan.has_cut_number(self, value: Value, cells: [Value]) -> Bool {
  self is :split(_, separator, _)
    and (separator == "," or separator == "-")
    and is_one_number(value)
    and any cell in cells { cell is :integer(_) | :money(_) }
}

// `value` is what a record has in the source column, and is empty if there's no such column.
pub fn Plan.convert(self, value: Value, order: DateOrder?) -> Draft {
  // Each new column gets one value of its own kind.
  claim if result is :converted(cells) {
    cells.size == @new_columns().size
      and every at in 0..cells.size { cells[at].has_kind(@new_columns()[at].kind) }
  }

  // A retype neither blanks a value nor makes one up.
  claim if self is :retype(_) and result is :converted([cell]) {
    (cell is :empty) == (value is :empty)
  }

  // A retype between whole numbers and money neither gains nor loses a cent.
  claim if self is :retype(_) and result is :converted([cell]) {
    (if value is :money(amount) and cell is :integer(number) { amount.units == number * 100 })
      and (if value is :integer(number) and cell is :money(amount) { amount.units == number * 100 })
  }

  // Text that's retyped keeps its value, and so does a value that's retyped to text.
  claim if self is :retype(_) and result is :converted([cell]) {
    (if value is :text(words) { cell.is_meant_by_source(words, order) })
      and (if cell is :text(words) { value.is_meant_by(words) })
  }

  // An added column holds what its fill stands for.
  claim if self is :add(_, fill) and result is :converted([cell]) { cell.is_meant_by(fill) }

  // A split keeps all of its source's text, with each part in its own column.
  claim if self is :split(_, separator, _) and result is :converted(cells) {
    is_split_of(cells, value.spelling(), separator, order)
  }

  // It never cuts a number at its own commas or minus sign.
  claim if result is :converted(cells) { not @has_cut_number(value, cells) }

  // A split is only stuck on one number that it might cut, on the wrong number of parts, or on a
  // part that doesn't fit its column.
  claim if self is :split(_, separator, into) and result is :stuck(problem) {
    text = value.spelling()
    if problem is :one_number(_) {
      (separator == "," or separator == "-")
        and is_one_number(value)
        and any column in into { column.kind is :integer | :money }
    } else {
      has_bad_parts(text, separator, into, order)
    }
  }

  // Blanks always convert, and so does anything that's retyped to text.
  claim if value is :empty and self is not :add(_, _) { result is :converted(_) }
  claim if self is :retype(column) and column.kind is :text { result is :converted(_) }

  // So do whole dollars to a whole number, and a whole number to money if it fits.
  claim if self is :retype(column) and column.kind is :integer and value is :money(amount) {
    (result is :converted(_)) == (amount.units % 100 == 0)
  }

  claim if self is :retype(column) and column.kind is :money and value is :integer(number) {
    (result is :converted(_)) == (Int.min_value() <= number * 100 <= Int.max_value())
  }

  // Text that a put would accept in the new column converts, and so does a slash date in the order.
  claim if self is :retype(column) and value is :text(words) {
    (result is :converted(_)) == (column.kind.read_source(words, order) is not none)
  }

  // Text with a slash in it only becomes a date if there's an order, and it's that day in that
  // order.
  claim if self is :retype(_) and value is :text(words) and result is :converted([:date(date)]) {
    if words.has('/') { order is some(given) and is_slash_date(words, date, given) }
  }

  if @one_number_problem(value) is some(problem) { return :stuck(problem) }
  match self {
    :add(column, fill) => one_cell(column.kind.read(fill), fill, column.kind)
    :retype(column) => one_cell(retyped(value, column.kind, order), value.spelling(), column.kind)
    :split(_, separator, into) => split(value.spelling(), separator, into, order)
  }
}

// The rule on one number. Numbers are written with commas and a minus sign, so "500,250" may be one
// amount or two. Returns none unless this plan might cut the value in that way.
pub fn Plan.one_number_problem(self, value: Value) -> Problem? {
  :split(_, "," | "-", into) = self else return none
  if value is :empty or not into.any(column => column.kind is :integer | :money) { return none }
  text = value.spelling()
  if Kind.integer.read(text) is none and Kind.money.read(text) is none { return none }
  :one_number(text)
}

fn one_cell(value: Value?, text: Str, kind: Kind) -> Draft {
  if value is some(cell) { :converted([cell]) } else { :stuck(:misfit(text, kind)) }
}

// Numbers convert if they're exactly equal, and any other value if its spelling reads as the new
// kind.
fn retyped(value: Value, kind: Kind, order: DateOrder?) -> Value? {
  match (value, kind) {
    (:money(amount), :integer) => {
      if amount.units % 100 == 0 { some(:integer(amount.units / 100)) } else { none }
    }
    (:integer(number), :money) => some(:money(Dollars.units(try number.checked_mul(100))))
    else => kind.read_source(value.spelling(), order)
  }
}

// There has to be exactly one part for each column, since anything else would take a guess.
fn split(text: Str, separator: Str, into: [Column], order: DateOrder?) -> Draft {
  claim if result is :converted(cells) {
    cells.size == into.size and every at in 0..cells.size { cells[at].has_kind(into[at].kind) }
  }

  claim if result is :converted(cells) { is_split_of(cells, text, separator, order) }

  claim if result is :stuck(problem) {
    problem is not :one_number(_) and has_bad_parts(text, separator, into, order)
  }

  if text.is_empty() { return :converted(List.filled(into.size, Value.empty)) }
  parts = text.split_text(separator)
  if parts.size != into.size { return :stuck(:wrong_parts(text, parts.size, into.size)) }

  var cells = List<Value>()
  for at, part in parts {
    kind = into[at].kind
    cells.push(kind.read_source(part, order) else return :stuck(:misfit(part, kind)))
  }

  :converted(cells)
}

pub fn Plan.description(self) -> Text {
  match self {
    :add(column, fill) if fill.is_empty() => "add {column.spelling()}"
    :add(column, fill) => "add {column.spelling()} filled with \"{fill}\""
    :retype(column) => "retype {column.name} to {column.kind.name}"
    :split(source, separator, into) => {
      "split {source} on \"{separator}\" into {into.map(column => column.spelling()).join(" ")}"
    }
  }
}

pub fn Problem.message(self) -> Text {
  match self {
    :misfit(text, kind) => "\"{text}\" isn't {kind.description}"
    :wrong_parts(text, found, wanted) => {
      "\"{text}\" has {found.with_noun("part", "parts")}, not {wanted}"
    }
    :one_number(text) => "\"{text}\" reads as one number"
  }
}
