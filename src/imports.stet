// Turns a CSV file into requests.
import csv
import ./columns { id_name }
import ./refusals { Refusal }
import ./register { Field, Request }

// Returns a put for each row. The header names the id and the columns to set, in any order.
pub fn requests(file: [u8]) -> List<Request> {
  text = file.utf8() else fail Refusal.bad_import("it isn't UTF-8")
  read_rows(text) catch csv.ParseError(error) { fail Refusal.bad_import("{error}") }
}

fn read_rows(text: Str) -> List<Request> {
  claim if succeeds {
    every request in result { request is :put(_, _) }
  }

  var reader = csv.named_reader(text, ',')
  id_at = reader.names.find(id_name) else fail Refusal.bad_import("it has no column {id_name}")
  var puts = List<Request>(), seen = Set<Text>()
  while reader.next() {
    id = reader.row[id_at]
    if id.is_empty() { fail Refusal.bad_import("line {reader.line} has no id") }

    // The later row would silently replace the earlier one.
    if seen.has(id) {
      fail Refusal.bad_import("line {reader.line} repeats the id {id}")
    }

    seen.add(id)

    var fields = List<Field>()
    for at, name in reader.names {
      if at != id_at { fields.push(Field { name, text: reader.row[at] }) }
    }

    puts.push(:put(id, fields))
  }

  puts
}

expect requests("\u{feff}amount,id\r\n5,A1\r\n")
  == [:put("A1", [Field { name: "amount", text: "5" }])]

expect requests("id\n").is_empty()
expect requests("amount\n5\n") fails :bad_import("it has no column id")
expect requests("id,amount\n,5\n") fails :bad_import("line 2 has no id")
expect requests("id\nA1\nA2\nA1\n") fails :bad_import("line 4 repeats the id A1")
expect requests(each("", "id,amount\nA1\n", "id\n\"A1\n", "id,id\n")) fails :bad_import(_)
expect requests([0xeb]) fails :bad_import("it isn't UTF-8")
