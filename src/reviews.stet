// A review is a CSV file that shows what the switch would give each record.
import csv
import ./columns { id_name }
import ./migrations { Preview }
import ./plans { Plan }
import ./register { Register }

// The word in a row's last cell.
type Result = converts | corrected | stuck

// No column has ":" in its name, so none of these can be the same as another.
fn header(plan: Plan) -> List<Text> {
  source = plan.source() else panic("only a plan with a source is reviewed")
  var names: List<Text> = [id_name, "old:{source}"]
  for column in plan.new_columns() { names.push("new:{column.name}") }
  names.push("result")
  names
}

fn result_of(preview: Preview) -> Result {
  match preview {
    :converts(_) => :converts
    :corrected(_) => :corrected
    :stuck => :stuck
  }
}

// It's quoted and ordered as a listing is.
pub fn review(register: Register, only_stuck: Bool) -> Text {
  migration = register.under_review()
  width = migration.plan.new_columns().size
  var writer = csv.Writer.for_programs(',', line_ending: :lf)
  writer.write_row(header(migration.plan))

  for id in register.records.keys().sorted() {
    cells = register.records[id]
    preview = migration.preview(id, cells)
    if only_stuck and preview is not :stuck { continue }
    writer.write_cell(id)
    writer.write_cell(cells[migration.start].spelling())
    match preview {
      :converts(new) | :corrected(new) => for value in new { writer.write_cell(value.spelling()) }
      :stuck => for _ in 0..width { writer.write_cell("") }
    }

    writer.write_cell(result_of(preview).name)
    writer.end_row()
  }

  writer.take_text()
}
