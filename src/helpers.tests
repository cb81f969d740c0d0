// For tests that run the real main on a simulated machine, with its register in the folder db.
import server/scenarios { CommandResult, run_command }

pub fn awards(arguments: Str) -> CommandResult { run_command("db {arguments}") }

// Runs a command that has to succeed with no warning, and returns what it prints.
pub fn output(arguments: Str) -> Text {
  outcome = awards(arguments)
  expect (outcome.exit_code, outcome.stderr) == (0, "")
  outcome.stdout
}

pub fn refusal(message: Str) -> CommandResult {
  CommandResult { exit_code: 1, stderr: "awards: {message}\n" }
}

pub const sample_listing = "id,recipient,amount\nA1,\"Lee, Ann\",\"$1,200.5\"\nA2,\"Roy, Bo\",80\n"

pub fn create_sample() {
  _ = output("init recipient:text amount:text")
  _ = output("put A2 'recipient=Roy, Bo' amount=80")
  _ = output("put A1 'recipient=Lee, Ann' 'amount=$1,200.5'")
}
