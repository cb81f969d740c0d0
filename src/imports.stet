// Turns a CSV file into requests.
import ./columns as layout { Column, id_name }
import ./refusals { Refusal }
import ./register { Field, Request }
import ./sheets { Sheet }

// The columns that the header names, and a put for each row.
pub data Import { names: List<Text>, puts: List<Request> }

// The header names the id and the columns to set, in any order.
pub fn parse(file: [u8]) -> Import {
  read_rows(file) catch error { fail Refusal.bad_import(error.reason) }
}

// A put checks its own fields, but a file with no rows has no puts.
pub fn Import.check_header(self, columns: [Column]) {
  for name in @names {
    if layout.position(columns, name) is none { fail Refusal.no_column(name) }
  }
}

fn read_rows(file: [u8]) -> Import {
  claim if succeeds {
    every request in result.puts { request is :put(_, _) }
  }

  var sheet = Sheet(file), puts = List<Request>()
  while sheet.next() {
    var fields = List<Field>()
    for at, name in sheet.reader.names {
      if at != sheet.id_at { fields.push(Field { name, text: sheet.reader.row[at] }) }
    }

    puts.push(:put(sheet.id(), fields))
  }

  Import { names: sheet.reader.names.filter(name => name != id_name), puts }
}

expect parse("\u{feff}amount,id\r\n5,A1\r\n")
  == Import { names: ["amount"], puts: [:put("A1", [Field { name: "amount", text: "5" }])] }

expect parse("id\n") == Import { names: [], puts: [] }
expect parse("amount\n5\n") fails :bad_import("it has no column id")
expect parse("id,amount\n,5\n") fails :bad_import("line 2 has no id")
expect parse("id\nA1\nA2\nA1\n") fails :bad_import("line 4 repeats the id A1")
expect parse(each("", "id,amount\nA1\n", "id\n\"A1\n", "id,id\n")) fails :bad_import(_)
expect parse([0xeb]) fails :bad_import("it isn't UTF-8")
