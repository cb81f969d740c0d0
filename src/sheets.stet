// Reads a CSV file that has a header, and then one row for each of some records.
import csv
import ./columns { id_name }

pub data BadSheet { reason: Text }

pub type Sheet {
  pub readonly reader: csv.Reader,
  pub readonly id_at: Size,
  seen: Set<Text> = Set(),
}

pub fn Sheet.new(file: [u8]) -> Sheet {
  text = file.utf8() else fail BadSheet { reason: "it isn't UTF-8" }
  reader = csv.named_reader(text, ',') catch error { fail BadSheet { reason: "{error}" } }
  id_at = reader.names.find(id_name) else fail BadSheet { reason: "it has no column {id_name}" }
  Sheet { reader, id_at }
}

// Moves to the next row, and returns false if there's none.
pub fn Sheet.next(edit self) -> Bool {
  has_row = @reader.next() catch error { fail BadSheet { reason: "{error}" } }
  if not has_row { return false }
  id = @reader.row[@id_at]
  if id.is_empty() { fail @bad_row("has no id") }

  // The later row would silently replace the earlier one.
  if @seen.has(id) { fail @bad_row("repeats the id {id}") }
  @seen.add(id)
  true
}

pub fn Sheet.id(self) -> Str { @reader.row[@id_at] }

pub fn Sheet.bad_row(self, fault: Str) -> BadSheet {
  BadSheet { reason: "line {@reader.line} {fault}" }
}
