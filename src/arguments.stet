// The command line. The comments on these types are its help.
import cli
import system
import ./columns { Column }
import ./register { Field }
import ./runner { BatchSize }
import ./values { DateOrder, Words }

// Keeps grant award records in a folder, and changes their columns while they're in use.
pub data Arguments { folder: cli.File, command: Command }

pub Arguments is cli.Cli { folder as "FOLDER", command as "COMMAND" }

pub type Command =
  | init(columns: Columns)                    // start a register, given each NAME:TYPE
  | put(id: Typed, fields: List<Assignment>)  // add or edit a record, given each NAME=VALUE
  | get(id: Typed)                            // print a record
  | delete(id: Typed)                         // remove a record
  | list                                      // print every record, as CSV
  | import_csv(file: cli.FileOrDash)          // put each row of a CSV file, all or nothing
  | status                                    // print the layout, and how far a migration has got
  | migrate(MigrateCommand)                   // change the columns
  | compact                                   // shrink the log to what's current

pub Command is cli.Cli { import_csv as "import" }

pub type MigrateCommand =
  | add(column: ColumnArgument, AddOptions)               // begin adding the column NAME:TYPE
  | retype(column: ColumnArgument)                        // begin changing a column to NAME:TYPE
  | split(source: Typed, columns: Columns, SplitOptions)  // begin splitting SOURCE into NAME:TYPEs
  | dates(order: DateOrder)                               // read slash dates as mdy or dmy
  | review(ReviewOptions)                                 // print each record's new values, as CSV
  // set a record's new values, given each NAME=VALUE
  | correct(id: Typed, fields: List<Assignment>)
  | uncorrect(id: Typed)        // drop a record's correction
  | load(file: cli.FileOrDash)  // make the corrections that an edited review asks for
  | step(StepOptions)           // take one stage or batch
  | run(RunOptions)             // take all the steps that are left
  | rollback(RollbackOptions)   // give the migration up, until the switch

pub data AddOptions {
  fill: Typed = "",  // the value that every record gets
}

pub data SplitOptions {
  on: Separator,  // the text between the parts
}

pub type Separator = Words where is_utf8_argument(it), "isn't UTF-8"

pub data ReviewOptions {
  stuck: Bool,  // only the records that won't convert
}

const default_batch = 1000

pub data StepOptions {
  batch: BatchSize = default_batch,  // how many records to convert at a time
  migration: MigrationNumber?,       // act on this migration only, and not on whichever is latest
}

pub data RunOptions {
  batch: BatchSize = default_batch,  // how many records to convert at a time
  pause: Duration = 10ms,            // how long to leave other commands between steps
  no_switch: Bool,                   // stop while a rollback is still possible
  migration: MigrationNumber?,       // act on this migration only, and not on whichever is latest
}

pub data RollbackOptions {
  migration: MigrationNumber?,  // act on this migration only, and not on whichever is latest
}

pub StepOptions is cli.Cli { migration as "--migration N" }
pub RunOptions is cli.Cli { migration as "--migration N" }
pub RollbackOptions is cli.Cli { migration as "--migration N" }

// It's kept as text, since a number that's too large for an Int isn't a wrong command line.
pub type MigrationNumber = Text where is_positive_number(it), "has to be a positive whole number"

fn is_positive_number(text: Str) -> Bool {
  text.bytes.all(byte => byte.is_digit()) and text.bytes.any(byte => byte != '0')
}

pub type Columns = List<ColumnArgument> where it.size > 0

// Text that's safe to keep. An argument in another encoding would be saved garbled.
pub type Typed = Text where is_utf8_argument(it), "isn't UTF-8"

fn is_utf8_argument(text: Str) -> Bool { system.raw_name_bytes(text) == text.bytes }

pub data ColumnArgument { column: Column }

pub ColumnArgument is Shown, FromText {
  misfit = "has to be NAME:TYPE, where TYPE is text, integer, money or date"

  fn text(self) -> Text { @column.spelling() }

  fn read(text: Str) -> ColumnArgument? {
    ColumnArgument { column: try Column.parse(try Typed.of(text)) }
  }
}

pub data Assignment { field: Field }

pub Assignment is Shown, FromText {
  misfit = "has to be NAME=VALUE, in UTF-8"

  fn text(self) -> Text { "{@field.name}={@field.text}" }

  fn read(text: Str) -> Assignment? {
    if not is_utf8_argument(text) { return none }
    (name, value) = text.cut('=')
    Assignment { field: Field { name, text: try value } }
  }
}
