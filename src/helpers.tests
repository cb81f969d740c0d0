// What several test files share. Most of it runs the real main on a simulated machine, with its
// register in the folder db.
import server/scenarios { CommandResult, run_command }
import ./main as tool
import ./register { Field, Register, Request }

pub fn awards(arguments: Str) -> CommandResult { run_command("db {arguments}") }

// Runs a command that has to succeed with no warning, and returns what it prints.
pub fn output(arguments: Str) -> Text {
  outcome = awards(arguments)
  expect (outcome.exit_code, outcome.stderr) == (0, "")
  outcome.stdout
}

pub fn refusal(message: Str) -> CommandResult {
  CommandResult { exit_code: 1, stderr: "awards: {message}\n" }
}

pub fn stuck_line(id: Str, text: Str, reason: Str) -> Text {
  "record {id} won't convert: \"{text}\" {reason}\n"
}

pub const not_a_date = "isn't a date such as 2027-03-04"
pub const one_number = "reads as one number"

// A register for a test to start from, as the commands that make it.
pub data Scene {
  columns: Text,             // The arguments of `init`.
  records: List<Text> = [],  // Those of a `put` for each record.
  migrate: List<Text> = [],  // Those of each `migrate` that follows.
}

pub fn Scene.after_migrate(self, arguments: Str) -> Scene {
  Scene { ..self, migrate: @migrate + [arguments] }
}

// Each step is one stage, or the backfill of one record.
pub fn Scene.after_steps(self, steps: Int) -> Scene {
  Scene { ..self, migrate: @migrate + List.filled(steps, Text("step --batch 1")) }
}

// How many steps lead from hidden, through each record's backfill, to where only the switch is
// left.
pub fn Scene.last_step(self) -> Int { 2 + @records.size }

// The test runs once for each point between the migration's beginning and its switch.
pub fn Scene.at_each_step(self) -> Scene { @after_steps(each(0..=@last_step())) }

pub fn with_empty_machine(body: fn()) { scenarios.run(tool.main, autostart: false, body) }

pub fn with_scene(scene: Scene, body: fn()) {
  with_empty_machine(() => {
    _ = output("init {scene.columns}")
    for arguments in scene.records { _ = output("put {arguments}") }
    for arguments in scene.migrate { _ = output("migrate {arguments}") }
    body()
  })
}

pub const sample = Scene {
  columns: "recipient:text amount:text",
  records: ["A2 'recipient=Roy, Bo' amount=80", "A1 'recipient=Lee, Ann' 'amount=$1,200.5'"],
}

pub const sample_listing = "id,recipient,amount\nA1,\"Lee, Ann\",\"$1,200.5\"\nA2,\"Roy, Bo\",80\n"

pub const money_retype = sample.after_migrate("retype amount:money")

// For tests of a register in memory.
pub fn set_amount(id: Str, text: Str) -> Request { :put(id, [Field { name: "amount", text }]) }
