// A review is a CSV file that shows what the switch would give each record. People work on it,
// and load it again to make corrections.
import csv
import ./columns { Column, id_name }
import ./migrations { Preview }
import ./plans { Plan }
import ./refusals { Refusal }
import ./register { Field, Register, Request, read_correction }
import ./sheets { BadSheet, Sheet }

// The word in a row's last cell. Only people write `set`.
type Result = converts | corrected | stuck | set

// No column has ":" in its name, so none of these can be the same as another.
fn header(plan: Plan) -> List<Text> {
  source = plan.source() else panic("only a plan with a source is reviewed")
  var names: List<Text> = [id_name, "old:{source}"]
  for column in plan.new_columns() { names.push("new:{column.name}") }
  names.push("result")
  names
}

fn result_of(preview: Preview) -> Result {
  match preview {
    :converts(_) => :converts
    :corrected(_) => :corrected
    :stuck => :stuck
  }
}

// It's quoted and ordered as a listing is.
pub fn review(register: Register, only_stuck: Bool) -> Text {
  migration = register.under_review()
  width = migration.plan.new_columns().size
  var writer = csv.Writer.for_programs(',', line_ending: :lf)
  writer.write_row(header(migration.plan))

  for id in register.records.keys().sorted() {
    cells = register.records[id]
    preview = migration.preview(id, cells)
    if only_stuck and preview is not :stuck { continue }
    writer.write_cell(id)
    writer.write_cell(cells[migration.start].spelling())
    match preview {
      :converts(new) | :corrected(new) => for value in new { writer.write_cell(value.spelling()) }
      :stuck => for _ in 0..width { writer.write_cell("") }
    }

    writer.write_cell(result_of(preview).name)
    writer.end_row()
  }

  writer.take_text()
}

// A row of a file that's being loaded, as it's written there.
data Row { id: Str, source: Str, new: [Text], result: Result }

// A row that asks for a correction, with the source value that its author saw.
data Ask { id: Text, source: Text, fields: List<Field> }

// What becomes of the rows that ask for a correction. Each is in one of the two lists.
pub data Asked { requests: List<Request>, out_of_date: List<Text> }

// The rows that ask for nothing. Those in `differing` may have been meant to.
pub data PassedOver { count: Size = 0, differing: List<Text> = [] }

pub data Load { asked: Asked, passed_over: PassedOver }

// Loading has three stages. `each_row` parses the file, each row says whether it asks for a
// correction, and both kinds are then judged against the register. Those that ask are judged last,
// so that a malformed row is the first fault to be named. The others needn't be kept until then.
//
// The requests are only good for this register, so they have to be performed before it changes.
pub fn load(register: Register, file: [u8]) -> Load {
  plan = register.under_review().plan
  new_columns = plan.new_columns()
  var asks = List<Ask>(), passed_over = PassedOver {}
  each_row(file, plan, row => {
    if row.asks_for_correction() {
      asks.push(row.to_ask(new_columns))
    } else {
      passed_over.add(row, register)
    }
  }) catch BadSheet(error) {
    fail Refusal.bad_load(error.reason)
  }

  Load { asked: sort_out(asks, register), passed_over }
}

// Parses a review of this plan.
fn each_row<E>(file: [u8], plan: Plan, handle: fn(Row) fails E) {
  names = header(plan)
  var sheet = Sheet(file)
  if sheet.reader.names != names {
    fail BadSheet { reason: "its header has to be {names.join(",")}" }
  }

  while sheet.next() {
    cells = sheet.reader.row
    word = cells[cells.size - 1]
    result = Result.from_name(word)
      else fail sheet.bad_row("has the result \"{word}\", not converts, corrected, stuck or set")
    handle(Row { id: sheet.id(), source: cells[1], new: cells[2..cells.size - 1], result })
  }
}

fn Row.asks_for_correction(self) -> Bool {
  match @result {
    :set => true
    :stuck => not @new.all(cell => looks_empty(cell))
    :converts | :corrected => false
  }
}

fn looks_empty(cell: Str) -> Bool { cell.chars.all(char => char is ' ' | '\t' | '\u{a0}') }

fn Row.to_ask(self, new_columns: [Column]) -> Ask {
  fields = List.filled_by(@new.size, at => Field { name: new_columns[at].name, text: @new[at] })
  Ask { id: @id, source: @source, fields }
}

// The row's record exists, and its source value is spelled just as the row's author saw it.
spec fn Ask.suits(self, register: Register) -> Bool {
  register.source_of(@id) is some(value) and value.spelling() == @source
}

// Judges the rows that ask for a correction.
fn sort_out(take asks: List<Ask>, register: Register) -> Asked {
  // Nothing is corrected but by a row that was written for the value that its record holds now.
  claim if succeeds {
    every request in result.requests {
      any ask in old asks {
        ask.suits(register) and request == :correct(ask.id, ask.fields)
      }
    }
  }

  // No row is lost. Each one is either requested or named.
  claim if succeeds {
    result.requests.size + result.out_of_date.size == (old asks).size and every ask in old asks {
      if ask.suits(register) {
        result.requests.has(:correct(ask.id, ask.fields))
      } else {
        result.out_of_date.has(ask.id)
      }
    }
  }

  new_columns = register.under_review().plan.new_columns()
  var requests = List<Request>(), out_of_date = List<Text>()
  for ask in take asks {
    if is_up_to_date(ask.id, ask.source, register) {
      requests.push(:correct(ask.id, ask.fields))
    } else {
      // The register won't see this row, but a value that doesn't fit still refuses the file.
      _ = read_correction(new_columns, ask.id, ask.fields)
      out_of_date.push(ask.id)
    }
  }

  Asked { requests, out_of_date }
}

fn is_up_to_date(id: Str, source: Str, register: Register) -> Bool {
  cells = register.records.get(id) else return false
  cells[register.under_review().start].spelling() == source
}

// Judges a row that asks for nothing.
fn PassedOver.add(edit self, row: Row, register: Register) {
  @count += 1
  if row.result is :converts | :corrected
      and is_up_to_date(row.id, row.source, register)
      and not matches_review(row.id, row.new, register) {
    @differing.push(row.id)
  }
}

// Whether the new cells, however they're spelled, are the values that a review would show now for
// this record, which has to exist.
fn matches_review(id: Str, new: [Text], register: Register) -> Bool {
  migration = register.under_review()
  :converts(shown) | :corrected(shown) =
    migration.preview(id, register.records[id]) else return new.all(cell => cell.is_empty())
  for at, column in migration.plan.new_columns() {
    if column.kind.read(new[at]) != shown[at] { return false }
  }

  true
}
