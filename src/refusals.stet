// The reasons for which a request is turned down. A refused request changes nothing.
import ./columns { Column }

pub type Refusal =
  | blank_id
  | no_record(id: Text)
  | no_column(name: Text)
  | name_taken(name: Text)
  | set_twice(name: Text)
  | misfit(id: Text, Column, text: Text)
  | bad_import(reason: Text)

pub fn Refusal.message(self) -> Text {
  match self {
    :blank_id => "a record needs an id"
    :no_record(id) => "there's no record {id}"
    :no_column(name) => "there's no column {name}"
    :name_taken(name) => "the name {name} is taken"
    :set_twice(name) => "{name} is given twice"
    :misfit(id, column, text) => {
      "{column.name} of {id} has to be {column.kind.description}, not \"{text}\""
    }
    :bad_import(reason) => "the file can't be imported: {reason}"
  }
}
