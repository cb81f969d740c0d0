// Commands that are given a migration's number, through the real main.
import server/scenarios { CommandResult }
import ./helpers { awards, create_sample, output }
import ./main as tool

test "a run that's repeated with its number leaves the next migration alone" with scenarios {
  scenarios.run(tool.main, autostart: false, () => {
    create_sample()
    _ = output("migrate retype amount:money")
    _ = output("migrate run")
    _ = output("migrate split recipient last:text first:text --on ', '")
    status = output("status")
    expect awards("migrate run --migration 1") == CommandResult { stdout: "already switched\n" }
    expect output("status") == status
  })
}
