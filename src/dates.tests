// Slash dates, through the real main.
import server/scenarios { CommandResult, read_file_bytes, run_command, write_file }
import ./helpers {
  Scene, awards, not_a_date, output, refusal, stuck_line, with_empty_machine, with_scene,
}

const date_retype = Scene {
  columns: "awarded:text",
  records: ["A1 awarded=3/4/2027", "A2 awarded=13/4/2027"],
  migrate: ["retype awarded:date"],
}

const header = "id,old:awarded,new:awarded,result\n"

test "a trial sheet's slash dates convert if they're real days in the order that's given"
    with scenarios {
  rows = """
    A1,3/4/2027
    A2,12/31/2026
    A3,02/29/2028
    A4,13/4/2027
    A5,2/29/2027
    A6,3/4/27
    A7,2027-05-06
    A8,

    """

  with_scene(Scene { columns: "awarded:text" }, () => {
    expect run_command("db import -", input: "id,awarded\n{rows}").exit_code == 0
    _ = output("migrate retype awarded:date")
    expect output("migrate dates mdy") == ""
    expect output("status") == """
      columns: awarded:text
      records: 8
      migration 1: retype awarded to date (under way)
      stage: hidden (the new columns exist, unseen)
      progress: 0 of 8 records
      dates: mdy

      """

    expect output("migrate review") == """
      id,old:awarded,new:awarded,result
      A1,3/4/2027,2027-03-04,converts
      A2,12/31/2026,2026-12-31,converts
      A3,02/29/2028,2028-02-29,converts
      A4,13/4/2027,,stuck
      A5,2/29/2027,,stuck
      A6,3/4/27,,stuck
      A7,2027-05-06,2027-05-06,converts
      A8,,,converts

      """

    expect awards("migrate correct A4 awarded=4/13/2027")
      == refusal(`awarded of A4 has to be a date such as 2027-03-04, not "4/13/2027"`)
    outcome = awards("migrate run")
    expect outcome.exit_code == 4 and outcome.stderr.ends_with("held off by 3 records\n")
    expect outcome.stdout == """
      stage: mirrored (every write keeps the new columns current)
      stage: backfilling (older records are being converted)
      progress: 8 of 8 records

      """
  })
}

test "the latest order holds for every record, at whatever stage each order was given"
    with scenarios {
  steps_before = each(0..=date_retype.last_step())
  with_scene(date_retype.after_steps(steps_before), () => {
    expect output("migrate review") == "{header}A1,3/4/2027,,stuck\nA2,13/4/2027,,stuck\n"
    _ = output("migrate dates mdy")
    expect output("migrate review")
      == "{header}A1,3/4/2027,2027-03-04,converts\nA2,13/4/2027,,stuck\n"

    for _ in steps_before..each(steps_before..=date_retype.last_step()) {
      _ = output("migrate step --batch 1")
    }

    progress = output("status").lines()[..5].join("\n")
    expect output("migrate dates dmy") == ""
    if each(false, true) { _ = output("compact") }
    expect output("status") == "{progress}\ndates: dmy\n"
    expect output("list") == "id,awarded\nA1,3/4/2027\nA2,13/4/2027\n"
    expect output("migrate run").ends_with("switched\n")
    expect output("list") == "id,awarded\nA1,2027-04-03\nA2,2027-04-13\n"
  })
}

test "a record that a new order doesn't suit holds off a switch that was ready" with scenarios {
  with_scene(date_retype, () => {
    _ = output("migrate dates dmy")
    expect output("migrate run --no-switch").ends_with("ready to switch\n")
    expect output("migrate dates mdy") == ""
    stuck = stuck_line("A2", "13/4/2027", not_a_date)
    expect output("status").ends_with("progress: 2 of 2 records\ndates: mdy\n{stuck}")
    expect awards("migrate run") == CommandResult {
      exit_code: 4,
      stderr: "awards: {stuck}awards: the switch is held off by 1 record\n",
    }
  })
}

test "an edit of the source follows the order, and a correction outlasts it" with scenarios {
  with_scene(date_retype.after_steps(each(1..=date_retype.last_step())), () => {
    _ = output("migrate correct A1 awarded=2020-01-02")
    for order in ["dmy", "mdy"] { _ = output("migrate dates {order}") }
    expect awards("put A2 awarded=14/4/2027")
      == CommandResult { stderr: "awards: saved, but {stuck_line("A2", "14/4/2027", not_a_date)}" }
    _ = output("put A2 awarded=4/14/2027")
    _ = output("migrate run")
    expect output("list") == "id,awarded\nA1,2020-01-02\nA2,2027-04-14\n"
  })
}

test "in a split, the order is for the parts that become dates, and not for what's typed or loaded"
    with scenarios {
  with_empty_machine(() => {
    _ = output("init term:text due:date")
    _ = output("put A1 'term=3/4/2027;3/4/2027;13/4/2027'")
    _ = output("migrate split term from:date note:text to:date --on ';'")
    _ = output("migrate dates dmy")

    misfit = `of A1 has to be a date such as 2027-03-04, not "3/4/2027"`
    expect awards("put A1 due=3/4/2027") == refusal("due {misfit}")
    expect run_command("db import -", input: "id,due\nA1,3/4/2027\n") == refusal("due {misfit}")
    expect awards("migrate correct A1 from=3/4/2027 note= to=") == refusal("from {misfit}")
    write_file("set.csv", "id,old:term,new:from,new:note,new:to,result\nA1,x,3/4/2027,,,set\n")
    expect awards("migrate load set.csv") == refusal("from {misfit}")

    _ = output("migrate run")
    expect output("list") == "id,from,note,to,due\nA1,2027-04-03,3/4/2027,2027-04-13,\n"
    expect awards("put A1 from=3/4/2027") == refusal("from {misfit}")
  })
}

test "an order ends with its migration" with scenarios {
  with_scene(Scene { ..date_retype, records: ["A1 awarded=3/4/2027"] }, () => {
    _ = output("migrate dates mdy")
    _ = output("migrate {each("rollback", "run")}")
    expect awards("migrate dates mdy") == refusal("no migration is under way")
    expect not output("status").contains("dates:")

    _ = output("migrate add paid:text --fill 3/4/2027")
    _ = output("migrate run")
    _ = output("migrate retype paid:date")
    expect not output("status").contains("dates:")
    expect output("migrate review") == "id,old:paid,new:paid,result\nA1,3/4/2027,,stuck\n"
  })
}

test "only a migration that makes dates out of source values takes an order" with scenarios {
  with_empty_machine(() => {
    _ = output("init note:text due:date")
    expect awards("migrate dates mdy") == refusal("no migration is under way")
    for plan in [
      "add paid:date",
      "retype note:money",
      "retype due:text",
      "split due year:integer month:text day:text --on -",
    ] {
      _ = output("migrate {plan}")
      log = read_file_bytes("db/awards.log")
      expect awards("migrate dates mdy")
        == refusal("only a retype to date, or a split with a date, takes a date order")
      expect read_file_bytes("db/awards.log") == log
      _ = output("migrate rollback")
    }
  })
}

test "any other order exits with 2" with scenarios {
  with_scene(date_retype, () => {
    for order in ["", "''", "ymd", "MDY", "m", "0", "mdy dmy"] {
      expect (order, awards("migrate dates {order}").exit_code) == (order, 2)
    }
  })
}
