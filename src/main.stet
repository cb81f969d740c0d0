// awards FOLDER COMMAND
//
// Runs one command on the register in FOLDER, and turns its failure into a message and an exit
// code.
import cli
import io
import system
import tasks
import ./arguments { Arguments, Command, MigrateCommand, MigrationNumber }
import ./frames { Damaged }
import ./imports
import ./plans { Plan }
import ./refusals { Refusal }
import ./register { Field, Register, Request }
import ./reports
import ./reviews
import ./runner { BatchSize, Runner, Step }
import ./store { FolderError, Store }

const refused: u8 = 1
const storage_failed: u8 = 3
const held_off: u8 = 4

// The store is the only way to change a file.
claim never uses files except [
  files.read,
  store.create,
  store.read,
  store.open,
  Store.commit,
  Store.compact,
]

fn run(folder: Path, command: Command) {
  // Only `migrate step`, and `migrate run` without `--no-switch`, can pass the point of no return.
  claim before Register.perform(_, request) {
    if request is :switch {
      command is :migrate(:step(_))
        or (command is :migrate(:run(options)) and not options.no_switch)
    }
  }

  // Output that's lost is a failure that main reports. Console.print can't fail, so it won't do.
  claim never uses Console except [io.with_stdout]

  match command {
    :init(columns) => store.create(folder, Register(columns.map(argument => argument.column)))
    :put(id, assignments) => put(folder, id, assignments.map(assignment => assignment.field))
    :get(id) => print(reports.record(store.read(folder), id))
    :delete(id) => commit_silently(folder, :delete(id))
    :list => print(reports.listing(store.read(folder)))
    :import_csv(file) => import_csv(folder, io.reader_or_stdin(file.path()).read_all())
    :status => print(reports.status(store.read(folder)))
    :migrate(action) => migrate(folder, action)
    :compact => {
      var opened = store.open(folder)
      opened.compact()
    }
  }
}

fn commit_silently(folder: Path, request: Request) {
  var opened = store.open(folder)
  opened.commit(_ => [request])
}

fn put(folder: Path, id: Str, fields: [Field]) {
  var opened = store.open(folder)
  was_corrected =
    opened.commit_returning(register => ([:put(id, fields)], register.is_corrected(id)))
  warn_after_put(id, was_corrected, opened.register())
}

fn import_csv(folder: Path, file: [u8]) {
  imported = imports.parse(file)
  var opened = store.open(folder)
  was_corrected = opened.commit_returning(register => {
    imported.check_header(register.columns)
    (imported.puts, imported.puts.map(row => row is :put(id, _) and register.is_corrected(id)))
  })

  for at, row in imported.puts {
    if row is :put(id, _) { warn_after_put(id, was_corrected[at], opened.register()) }
  }

  print_line("imported {imported.puts.size.with_noun("record", "records")}")
}

// A put that drops a correction or won't convert is saved all the same, and its author hears of it
// at once.
fn warn_after_put(id: Str, was_corrected: Bool, register: Register) {
  if was_corrected and not register.is_corrected(id) {
    warn("saved, but the correction of {id} was dropped, since its source value changed")
  }

  if register.stuck_record(id) is some(stuck) { warn("saved, but {reports.stuck_line(stuck)}") }
}

fn migrate(folder: Path, action: MigrateCommand) {
  match action {
    :add(new, options) => begin(folder, :add(new.column, options.fill))
    :retype(new) => begin(folder, :retype(new.column))
    :split(source, into, options) => {
      begin(folder, :split(source, options.on, into.map(new => new.column)))
    }
    :dates(order) => commit_silently(folder, :order_dates(order))
    :review(options) => print(reviews.review(store.read(folder), only_stuck: options.stuck))
    :correct(id, assignments) => {
      commit_silently(folder, :correct(id, assignments.map(assignment => assignment.field)))
    }
    :uncorrect(id) => commit_silently(folder, :uncorrect(id))
    :load(file) => load_review(folder, io.reader_or_stdin(file.path()).read_all())
    :step(options) =>
      take_steps(folder, options.migration, options.batch, may_switch: true, pace: :one_step)
    :run(options) => {
      may_switch = not options.no_switch
      take_steps(folder, options.migration, options.batch, may_switch, :all_steps(options.pause))
    }
    :rollback(options) => {
      var opened = store.open(folder)
      given = given_number(options.migration)
      opened.commit(register => runner.rollback_requests(register, given))
      print_line("rolled back")
    }
  }
}

fn given_number(option: MigrationNumber?) -> Size? {
  digits = try option
  if digits.to_int() is some(number) and Size.of(number) is some(size) { return size }
  fail Refusal.no_migration(digits)
}

fn begin(folder: Path, plan: Plan) {
  var opened = store.open(folder)
  opened.commit(_ => [:begin(plan)])
  print_line(reports.stage_line(opened.register()))
}

// The rows are checked in the same turn as they're saved, so that no edit can come in between.
fn load_review(folder: Path, file: [u8]) {
  var opened = store.open(folder)
  load = opened.commit_returning(register => {
    loaded = reviews.load(register, file)
    (loaded.asked.requests, loaded)
  })

  for id in load.asked.out_of_date { warn(reports.out_of_date_line(id, opened.register())) }
  for id in load.passed_over.differing { warn(reports.differing_line(id)) }
  print_line(reports.load_line(load))
}

type Pace = one_step | all_steps(pause: Duration)

fn take_steps(
  folder: Path,
  number: MigrationNumber?,
  batch: BatchSize,
  may_switch: Bool,
  pace: Pace,
) {
  var opened = store.open(folder)
  var stepper = Runner(opened.register(), batch, may_switch, given_number(number))
  while not take_step(edit opened, edit stepper).is_last() and pace is :all_steps(pause) {
    // The lock has no queue, so without a pause a waiting writer might never get its turn.
    _ = tasks.sleep(pause)
  }
}

fn take_step(edit opened: Store, edit stepper: Runner) -> Step {
  step = opened.commit_returning(register => {
    next = stepper.next_step(register)
    (next.requests(), next)
  })

  print_line(reports.step_line(step, opened.register()))
  step
}

fn print(text: Str) { io.with_stdout(add => add(text)) }

fn print_line(line: Str) { print("{line}\n") }

fn warn(message: Str) { Log.line("awards: {system.unquoted_line(message)}") }

fn report_refusal(refusal: Refusal) -> u8 {
  :held_off(records) = refusal else return report(refused, refusal.message())
  for stuck in records { warn(reports.stuck_line(stuck)) }
  report(held_off, refusal.message())
}

fn report(exit_code: u8, message: Str) -> u8 {
  warn(message)
  exit_code
}

// A slash can't be added to a Path that ends in "/.", as the store's lock needs. Adding it to the
// argument drops those dots.
fn folder_path(folder: cli.File) -> Path {
  if folder.text().ends_with("/.") { "{folder.setting()}/" } else { folder.path() }
}

fn main() -> u8 {
  arguments = cli.read<Arguments>("awards") catch e { return cli.report(e) }
  folder = arguments.folder.text()
  run(folder_path(arguments.folder), arguments.command) catch failure {
    return match failure {
      Refusal(refusal) => report_refusal(refusal)
      FolderError(:no_register) => report(refused, "there's no register in {folder}")
      FolderError(:already_exists) => report(refused, "there's already a register in {folder}")
      FolderError(:damaged_end) => report(storage_failed, "awards.end in {folder} is damaged")
      FolderError(:lost_log) => report(storage_failed, "awards.log in {folder} is missing")
      FolderError(:wrong_log) => report(
        storage_failed,
        "awards.log in {folder} isn't the log that awards.end was written for",
      )
      Damaged(damage) =>
        report(storage_failed, "the log in {folder} is damaged at byte {damage.offset}")
      io.Error(error) => report(storage_failed, error.text())
    }
  }

  0
}
