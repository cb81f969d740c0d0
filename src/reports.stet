// What the commands print about a register.
import csv
import printf
import unicode
import ./columns { id_name }
import ./refusals { Refusal, StuckRecord }
import ./register { Register }
import ./reviews { Load }
import ./runner { Step }

// One record for a person to read, with a line for each column.
pub fn record(register: Register, id: Str) -> Text {
  cells = register.records.get(id) else fail Refusal.no_record(id)
  var rows: List<List<Text>> = [[id_name, id]]
  for at, column in register.columns { rows.push([column.name, cells[at].spelling()]) }
  unicode.format_table(rows, [])
}

// Every record as CSV, with its values exactly as they are, in order of id.
pub fn listing(register: Register) -> Text {
  var writer = csv.Writer.for_programs(',', line_ending: :lf)
  writer.write_cell(id_name)
  for column in register.columns { writer.write_cell(column.name) }
  writer.end_row()

  for id in register.records.keys().sorted() {
    writer.write_cell(id)
    for value in register.records[id] { writer.write_cell(value.spelling()) }
    writer.end_row()
  }

  writer.take_text()
}

pub fn status(register: Register) -> Text {
  var lines: List<Text> = [
    "columns: {register.columns.map(column => column.spelling()).join(" ")}",
    "records: {register.records.size.with_commas()}",
  ]
  for number in 1..=register.migration_count() {
    found = register.find_migration(number)
    lines.push("migration {number}: {found.plan.description()} ({found.standing.label()})")
  }

  if register.migration is some(migration) {
    lines.push(stage_line(register))
    lines.push(progress_line(register))
    if migration.date_order is some(order) { lines.push("dates: {order.name}") }
    for stuck in register.stuck_records() { lines.push(stuck_line(stuck)) }
  }

  lines.map(line => "{printf.replace_control_chars(line)}\n").join("")
}

// The register has to have a migration under way.
pub fn stage_line(register: Register) -> Text {
  stage = register.migration?.stage else panic("only a migration has a stage")
  "stage: {stage.name} ({stage.meaning})"
}

fn progress_line(register: Register) -> Text {
  migration = register.migration else panic("only a migration makes progress")
  total = register.records.size.with_noun("record", "records")
  "progress: {migration.drafts.size.with_commas()} of {total}"
}

pub fn stuck_line(stuck: StuckRecord) -> Text {
  "record {stuck.id} won't convert: {stuck.problem.message()}"
}

pub fn out_of_date_line(id: Str, register: Register) -> Text {
  reason = if register.records.has(id) { "its old cell isn't its value now" } else { "it's gone" }
  "record {id} was skipped as out of date: {reason}"
}

pub fn differing_line(id: Str) -> Text {
  fault = "its new cells aren't what a review shows now"
  "record {id} was passed over, but {fault}: to use them, mark its row set"
}

pub fn load_line(load: Load) -> Text {
  corrected = load.asked.requests.size.with_commas()
  passed_over = load.passed_over.count.with_commas()
  out_of_date = load.asked.out_of_date.size.with_commas()
  "corrected {corrected}, passed over {passed_over}, out of date {out_of_date}"
}

// Describes a step that has just led to this register.
pub fn step_line(step: Step, register: Register) -> Text {
  match step {
    :advance => stage_line(register)
    :backfill(_) => progress_line(register)
    :switch => "switched"
    :stay_ready => "ready to switch"
    :stay_switched => "already switched"
  }
}
