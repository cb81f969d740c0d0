// What the commands print about a register.
import csv
import unicode
import ./columns { id_name }
import ./refusals { Refusal }
import ./register { Register }

// One record for a person to read, with a line for each column.
pub fn record(register: Register, id: Str) -> Text {
  cells = register.records.get(id) else fail Refusal.no_record(id)
  var rows: List<List<Text>> = [[id_name, id]]
  for at, column in register.columns { rows.push([column.name, cells[at].spelling()]) }
  unicode.format_table(rows, [])
}

// Every record as CSV, with its values exactly as they are, in order of id.
pub fn listing(register: Register) -> Text {
  var writer = csv.Writer.for_programs(',', line_ending: :lf)
  writer.write_cell(id_name)
  for column in register.columns { writer.write_cell(column.name) }
  writer.end_row()

  for id in register.records.keys().sorted() {
    writer.write_cell(id)
    for value in register.records[id] { writer.write_cell(value.spelling()) }
    writer.end_row()
  }

  writer.take_text()
}
