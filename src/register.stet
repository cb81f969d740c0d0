// The award records and their layout, in memory.
//
// Every change has two halves. `decide` checks a Request and works out an Entry, and `apply`
// carries the Entry out. Entries are what's saved, so reading a file takes the same path as the
// edits did.
import bytes { Bytes }
import ./columns as layout { Column }
import ./refusals { Refusal }
import ./values { Value }

// A record's values, in the order of the columns.
pub type Cells = List<Value>

pub type Register { pub readonly columns: List<Column>, pub readonly records: Map<Text, Cells> }

pub Register is Bytes { is_saved = true }

pub data Field { name: Text, text: Text }

pub type Request =
  | put(id: Text, fields: List<Field>)  // Adds the record if it's new.
  | delete(id: Text)

pub type Entry = put(id: Text, cells: Cells) | delete(id: Text)

pub fn Register.new(columns: [Column]) -> Register {
  if layout.repeated_name(columns) is some(name) { fail Refusal.name_taken(name) }
  Register { columns, records: Map() }
}

// Makes the change, and returns the entry to save for it.
pub fn Register.perform(edit self, request: Request) -> Entry {
  entry = @decide(request)
  @apply(entry)
  entry
}

fn Register.decide(self, request: Request) -> Entry {
  match request {
    :put(id, fields) => {
      if id.is_empty() { fail Refusal.blank_id }
      :put(id, @edited(id, fields))
    }
    :delete(id) => {
      if not @records.has(id) { fail Refusal.no_record(id) }
      :delete(id)
    }
  }
}

// Returns the record's cells with these fields set.
fn Register.edited(self, id: Str, fields: [Field]) -> Cells {
  var cells = @records.get(id) else List.filled(@columns.size, Value.empty)
  for index, field in fields {
    at = layout.position(@columns, field.name) else fail Refusal.no_column(field.name)
    if fields[..index].any(earlier => earlier.name == field.name) {
      fail Refusal.set_twice(field.name)
    }

    column = @columns[at]
    cells[at] = column.kind.read(field.text) else fail Refusal.misfit(id, column, field.text)
  }

  cells
}

// The entry has to be one that `perform` returned for a register in this same state.
pub fn Register.apply(edit self, take entry: Entry) {
  match take entry {
    :put(id, cells) => @records[id] = cells
    :delete(id) => _ = @records.swap_remove(id)
  }
}
