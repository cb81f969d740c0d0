// Commands that are given a migration's number, through the real main.
import tasks
import server/scenarios { CommandResult, read_file_bytes, run_command, write_file }
import ./helpers { awards, money_retype, output, refusal, sample, with_empty_machine, with_scene }

test "a run that's repeated with its number leaves the next migration alone" with scenarios {
  with_scene(money_retype, () => {
    _ = output("migrate run")
    _ = output("migrate split recipient last:text first:text --on ', '")
    status = output("status")
    expect awards("migrate run --migration 1") == CommandResult { stdout: "already switched\n" }
    expect output("status") == status
  })
}

table Action | arguments: Str {
  run        | "migrate run"
  prepare    | "migrate run --no-switch"
  step       | "migrate step"
  roll_back  | "migrate rollback"
}

// Whether each migration in turn is switched, or else rolled back.
type Endings = List<Bool> where it.size <= 3

fn end_migration(switches: Bool) {
  _ = output(if switches { "migrate run" } else { "migrate rollback" })
}

test "a number that isn't under way changes nothing, and an ended one answers as it first did" (
  endings: Endings,
  has_next: Bool,
  action: Action,
) with scenarios {
  with_empty_machine(() => {
    _ = output("init title:text")
    var answers = List<CommandResult>()
    for at, switches in endings {
      _ = output("migrate add note{at}:text")
      end_migration(switches)
      answers.push(awards(action.arguments))
    }

    if has_next { _ = output("migrate add due:date") }
    log = read_file_bytes("db/awards.log")
    for at, answer in answers {
      expect awards("{action.arguments} --migration {at + 1}") == answer
    }

    for number in ["{endings.size + Int(has_next) + 1}", "{Int.max_value()}", "9".repeat(30)] {
      expect awards("{action.arguments} --migration {number}")
        == refusal("there's no migration {number}")
    }

    expect read_file_bytes("db/awards.log") == log
  })
}

test "the number that's under way makes no difference" with scenarios {
  (action, switches, steps) = (each(Action.all), each(false, true), each(0, 3))
  with_scene(sample, () => {
    _ = output("migrate add due:date")
    end_migration(switches)
    _ = output("migrate retype amount:money")
    for _ in 0..steps { _ = output("migrate step") }
    write_file("twin/awards.log", read_file_bytes("db/awards.log") else panic("init made it"))
    expect output("{action.arguments} --migration 2")
      == run_command("twin {action.arguments}").stdout
    expect awards("status") == run_command("twin status")
  })
}

test "a command that races the end of its migration leaves the next one alone" with scenarios {
  action = each(Action.all)
  with_empty_machine(() => {
    _ = output("init amount:text")
    _ = output("migrate retype amount:money")
    _ = simulate(
      only: [],
      () => tasks.all(
        () => awards("{action.arguments} --migration 1"),
        () => {
          _ = awards("migrate rollback --migration 1")
          output("migrate add due:date")
        },
      ),
    )

    expect output("status").contains("migration 2: add due:date (under way)\nstage: hidden")
  })
}

test "anything but a positive whole number exits with 2" with scenarios {
  action = each(Action.all)
  with_scene(sample, () => {
    _ = output("migrate add due:date")
    for number in ["", "''", "0", "00", "-1", "+1", "1.0", "1x", "one", "' 1'"] {
      expect (number, awards("{action.arguments} --migration {number}").exit_code) == (number, 2)
    }
  })
}
