// awards FOLDER COMMAND
//
// Runs one command on the register in FOLDER, and turns its failure into a message and an exit
// code.
import cli
import io
import system
import ./arguments { Arguments, Command }
import ./frames { Damaged }
import ./imports
import ./refusals { Refusal }
import ./register { Field, Register, Request }
import ./reports
import ./store { FolderError }

const refused: u8 = 1
const storage_failed: u8 = 3

fn run(folder: Path, command: Command) {
  match command {
    :init(columns) => store.create(folder, Register(columns.map(argument => argument.column)))
    :put(id, assignments) => put(folder, id, assignments.map(assignment => assignment.field))
    :get(id) => print(reports.record(store.read(folder), id))
    :delete(id) => commit(folder, [:delete(id)])
    :list => print(reports.listing(store.read(folder)))
    :import_csv(file) => import_csv(folder, io.reader_or_stdin(file.path()).read_all())
  }
}

fn put(folder: Path, id: Str, fields: [Field]) { commit(folder, [:put(id, fields)]) }

fn import_csv(folder: Path, file: [u8]) {
  requests = imports.requests(file)
  commit(folder, requests)
  Console.print("imported {requests.size.with_noun("record", "records")}")
}

fn commit(folder: Path, requests: [Request]) {
  var opened = store.open(folder)
  opened.commit(_ => requests)
}

fn print(text: Str) { io.with_stdout(add => add(text)) }

fn report(exit_code: u8, message: Str) -> u8 {
  io.report(exit_code, "awards: {system.unquoted_line(message)}")
}

fn main() -> u8 {
  arguments = cli.read<Arguments>("awards") catch e { return cli.report(e) }
  folder = arguments.folder.text()
  run(arguments.folder.path(), arguments.command) catch failure {
    return match failure {
      Refusal(refusal) => report(refused, refusal.message())
      FolderError(:no_register) => report(refused, "there's no register in {folder}")
      FolderError(:already_exists) => report(refused, "there's already a register in {folder}")
      Damaged(damage) =>
        report(storage_failed, "the log in {folder} is damaged at byte {damage.offset}")
      io.Error(error) => report(storage_failed, error.text())
    }
  }

  0
}
