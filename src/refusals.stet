// The reasons for which a request is turned down. A refused request changes nothing.
import ./columns { Column }

pub type Refusal =
  | blank_id
  | no_record(id: Text)
  | no_column(name: Text)
  | name_taken(name: Text)
  | set_twice(name: Text)
  | misfit(Column, text: Text)

pub fn Refusal.message(self) -> Text {
  match self {
    :blank_id => "a record needs an id"
    :no_record(id) => "there's no record {id}"
    :no_column(name) => "there's no column {name}"
    :name_taken(name) => "the name {name} is taken"
    :set_twice(name) => "{name} is given twice"
    :misfit(column, text) => "{column.name} has to be {column.kind.description}, not \"{text}\""
  }
}
