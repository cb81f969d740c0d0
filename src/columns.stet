// The columns of a layout.
import ./values { Kind }

// A record's id is shown and imported as if it were a column with this name.
pub const id_name = "id"

// ":" and "=" are what end a name in NAME:TYPE and NAME=VALUE.
pub type Name = Text where it.size > 0 and not it.has(':') and not it.has('=')

pub data Column { name: Name, kind: Kind }

// Reads NAME:TYPE.
pub fn Column.parse(text: Str) -> Column? {
  (name, kind) = text.cut(':')
  Column { name: try Name.of(name), kind: try Kind.from_name(try kind) }
}

pub fn Column.spelling(self) -> Text { "{@name}:{@kind.name}" }

pub fn position(columns: [Column], name: Str) -> Size? {
  claim match result {
    some(at) => at < columns.size and columns[at].name == name
    none => every column in columns { column.name != name }
  }

  columns.find_where(column => column.name == name)
}

// No column has the name of another, or of the id.
pub spec fn have_own_names(columns: [Column]) -> Bool {
  every at, column in columns {
    column.name != id_name and every earlier in 0..at { columns[earlier].name != column.name }
  }
}

// Returns the first name that's already taken, by the id or by an earlier column.
pub fn repeated_name(columns: [Column]) -> Text? {
  claim (result is none) == have_own_names(columns)

  var taken = Set<Text>()
  taken.add(id_name)
  for at, column in columns {
    invariant have_own_names(columns[..at])
    invariant every name: Text {
      taken.has(name) == (name == id_name or any earlier in 0..at { columns[earlier].name == name })
    }

    if taken.has(column.name) { return column.name }
    taken.add(column.name)
  }

  none
}

expect Column.parse("amount:money") == Column { name: "amount", kind: :money }
expect Column.parse(each("amount", "amount:float", ":text", "a=b:text", "a:b:text")) is none
