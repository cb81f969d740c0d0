// A review is a CSV file that shows what the switch would give each record. People work on it,
// and load it again to make corrections.
import csv
import ./columns { id_name }
import ./migrations { Preview }
import ./plans { Plan }
import ./refusals { Refusal }
import ./register { Field, Register, Request, read_correction }
import ./sheets { BadSheet, Sheet }

// The word in a row's last cell. Only people write `set`.
type Result = converts | corrected | stuck | set

// No column has ":" in its name, so none of these can be the same as another.
fn header(plan: Plan) -> List<Text> {
  source = plan.source() else panic("only a plan with a source is reviewed")
  var names: List<Text> = [id_name, "old:{source}"]
  for column in plan.new_columns() { names.push("new:{column.name}") }
  names.push("result")
  names
}

fn result_of(preview: Preview) -> Result {
  match preview {
    :converts(_) => :converts
    :corrected(_) => :corrected
    :stuck => :stuck
  }
}

// It's quoted and ordered as a listing is.
pub fn review(register: Register, only_stuck: Bool) -> Text {
  migration = register.under_review()
  width = migration.plan.new_columns().size
  var writer = csv.Writer.for_programs(',', line_ending: :lf)
  writer.write_row(header(migration.plan))

  for id in register.records.keys().sorted() {
    cells = register.records[id]
    preview = migration.preview(id, cells)
    if only_stuck and preview is not :stuck { continue }
    writer.write_cell(id)
    writer.write_cell(cells[migration.start].spelling())
    match preview {
      :converts(new) | :corrected(new) => for value in new { writer.write_cell(value.spelling()) }
      :stuck => for _ in 0..width { writer.write_cell("") }
    }

    writer.write_cell(result_of(preview).name)
    writer.end_row()
  }

  writer.take_text()
}

// A row that asks for a correction, with the source value that its author saw.
data Ask { id: Text, source: Text, fields: List<Field> }

// The rows that ask for nothing. Those in `differing` may have been meant to.
pub data PassedOver { count: Size = 0, differing: List<Text> = [] }

// What a file comes to. Each of its rows is in one of the three.
pub data Load { requests: List<Request>, passed_over: PassedOver, out_of_date: List<Text> }

// The requests are only good for this register, so they have to be performed before it changes.
pub fn load(register: Register, file: [u8]) -> Load {
  (asks, passed_over) = read_asks(file, register) catch BadSheet(error) {
    fail Refusal.bad_load(error.reason)
  }

  sort_out(asks, passed_over, register)
}

// The row's record exists, and its source value is spelled just as the row's author saw it.
spec fn Ask.suits(self, register: Register) -> Bool {
  register.source_of(@id) is some(value) and value.spelling() == @source
}

fn sort_out(take asks: List<Ask>, take passed_over: PassedOver, register: Register) -> Load {
  // Nothing is corrected but by a row that was written for the value that its record holds now.
  claim if succeeds {
    every request in result.requests {
      any ask in old asks {
        ask.suits(register) and request == :correct(ask.id, ask.fields)
      }
    }
  }

  // No row is lost. Each one is either requested or named.
  claim if succeeds {
    result.requests.size + result.out_of_date.size == (old asks).size and every ask in old asks {
      if ask.suits(register) {
        result.requests.has(:correct(ask.id, ask.fields))
      } else {
        result.out_of_date.has(ask.id)
      }
    }
  }

  new_columns = register.under_review().plan.new_columns()
  var requests = List<Request>(), out_of_date = List<Text>()
  for ask in take asks {
    if is_up_to_date(ask.id, ask.source, register) {
      requests.push(:correct(ask.id, ask.fields))
    } else {
      // The register won't see this row, but a value that doesn't fit still refuses the file.
      _ = read_correction(new_columns, ask.id, ask.fields)
      out_of_date.push(ask.id)
    }
  }

  Load { requests, passed_over, out_of_date }
}

fn is_up_to_date(id: Str, source: Str, register: Register) -> Bool {
  cells = register.records.get(id) else return false
  cells[register.under_review().start].spelling() == source
}

// Whether the new cells, however they're spelled, are the values that a review would show now for
// this record, which has to exist.
fn matches_review(id: Str, new: [Text], register: Register) -> Bool {
  migration = register.under_review()
  :converts(shown) | :corrected(shown) =
    migration.preview(id, register.records[id]) else return new.all(cell => cell.is_empty())
  for at, column in migration.plan.new_columns() {
    if column.kind.read(new[at]) != shown[at] { return false }
  }

  true
}

fn looks_empty(cell: Str) -> Bool { cell.chars.all(char => char is ' ' | '\t' | '\u{a0}') }

fn asks_for_correction(result: Result, new: [Text]) -> Bool {
  match result {
    :set => true
    :stuck => not new.all(cell => looks_empty(cell))
    :converts | :corrected => false
  }
}

// Returns the rows that ask for a correction, and what there is to say of the others.
fn read_asks(file: [u8], register: Register) -> (List<Ask>, PassedOver) {
  plan = register.under_review().plan
  (names, new_columns) = (header(plan), plan.new_columns())
  var sheet = Sheet(file), asks = List<Ask>(), passed_over = PassedOver {}
  if sheet.reader.names != names {
    fail BadSheet { reason: "its header has to be {names.join(",")}" }
  }

  while sheet.next() {
    row = sheet.reader.row
    (source, new, word) = (row[1], row[2..row.size - 1], row[row.size - 1])
    result = Result.from_name(word)
      else fail sheet.bad_row("has the result \"{word}\", not converts, corrected, stuck or set")
    if asks_for_correction(result, new) {
      fields = List.filled_by(new.size, at => Field { name: new_columns[at].name, text: new[at] })
      asks.push(Ask { id: sheet.id(), source, fields })
    } else {
      passed_over.count += 1
      if result is :converts | :corrected
          and is_up_to_date(sheet.id(), source, register)
          and not matches_review(sheet.id(), new, register) {
        passed_over.differing.push(sheet.id())
      }
    }
  }

  (asks, passed_over)
}
