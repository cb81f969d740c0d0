// The reasons for which a request is turned down. A refused request changes nothing.
import ./columns { Column }
import ./plans { Problem }

pub data StuckRecord { id: Text, problem: Problem }

pub type Refusal =
  | blank_id
  | no_record(id: Text)
  | no_column(name: Text)
  | name_taken(name: Text)
  | set_twice(name: Text)
  | misfit(id: Text, Column, text: Text)
  | bad_import(reason: Text)
  | bad_load(reason: Text)
  | bad_fill(Column, text: Text)
  | same_kind(Column)
  | too_few_parts
  | already_migrating
  | not_migrating
  | not_reviewable
  | not_new(name: Text)
  | left_out(name: Text)
  | no_correction(id: Text)
  | takes_no_date_order
  | out_of_order
  | no_migration(number: Text)
  | was_rolled_back(number: Size)
  | has_switched(number: Size)
  | held_off(List<StuckRecord>)

pub fn Refusal.message(self) -> Text {
  match self {
    :blank_id => "a record needs an id"
    :no_record(id) => "there's no record {id}"
    :no_column(name) => "there's no column {name}"
    :name_taken(name) => "the name {name} is taken"
    :set_twice(name) => "{name} is given twice"
    :misfit(id, column, text) => {
      "{column.name} of {id} has to be {column.kind.description}, not \"{text}\""
    }
    :bad_import(reason) => "the file can't be imported: {reason}"
    :bad_load(reason) => "the file can't be loaded: {reason}"
    :bad_fill(column, text) => "the fill has to be {column.kind.description}, not \"{text}\""
    :same_kind(column) => "{column.name} already has the type {column.kind.name}"
    :too_few_parts => "a split needs at least two new columns"
    :already_migrating => "a migration is under way, so run it or roll it back first"
    :not_migrating => "no migration is under way"
    :not_reviewable => "only a retype or a split can be reviewed or corrected"
    :not_new(name) => "{name} isn't one of the new columns"
    :left_out(name) => "a correction has to give {name} too"
    :no_correction(id) => "there's no correction of {id}"
    :takes_no_date_order => "only a retype to date, or a split with a date, takes a date order"
    :out_of_order => "the migration isn't at the stage for that"
    :no_migration(number) => "there's no migration {number}"
    :was_rolled_back(number) => "migration {number} was rolled back"
    :has_switched(number) => "migration {number} has switched, so it can't be rolled back"
    :held_off(stuck) => "the switch is held off by {stuck.size.with_noun("record", "records")}"
  }
}
