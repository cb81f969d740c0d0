// Turns a CSV file into requests.
import ./refusals { Refusal }
import ./register { Field, Request }
import ./sheets { Sheet }

// Returns a put for each row. The header names the id and the columns to set, in any order.
pub fn requests(file: [u8]) -> List<Request> {
  read_rows(file) catch error { fail Refusal.bad_import(error.reason) }
}

fn read_rows(file: [u8]) -> List<Request> {
  claim if succeeds {
    every request in result { request is :put(_, _) }
  }

  var sheet = Sheet(file), puts = List<Request>()
  while sheet.next() {
    var fields = List<Field>()
    for at, name in sheet.reader.names {
      if at != sheet.id_at { fields.push(Field { name, text: sheet.reader.row[at] }) }
    }

    puts.push(:put(sheet.id(), fields))
  }

  puts
}

expect requests("\u{feff}amount,id\r\n5,A1\r\n")
  == [:put("A1", [Field { name: "amount", text: "5" }])]

expect requests("id\n").is_empty()
expect requests("amount\n5\n") fails :bad_import("it has no column id")
expect requests("id,amount\n,5\n") fails :bad_import("line 2 has no id")
expect requests("id\nA1\nA2\nA1\n") fails :bad_import("line 4 repeats the id A1")
expect requests(each("", "id,amount\nA1\n", "id\n\"A1\n", "id,id\n")) fails :bad_import(_)
expect requests([0xeb]) fails :bad_import("it isn't UTF-8")
