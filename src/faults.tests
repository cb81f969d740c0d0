// The real main under kills, power cuts, a failing disk and other processes.
import tasks
import server/scenarios { check_all_or_nothing, check_concurrent, power_loss, write_file }
import ./helpers { Scene, awards, money_retype, output, with_empty_machine, with_scene }

const reads: List<Text> = ["db list", "db status"]

// Their bytes differ from run to run, so they're compared by what `reads` print.
const salted_files: List<Text> = ["db/awards.log", "db/awards.end"]

// Adds the files that the changes below import and load.
fn with_input_files(scene: Scene, body: fn()) {
  with_scene(scene, () => {
    write_file("rows.csv", "id,amount\nA1,11\nA3,33\n")
    write_file("set.csv", "id,old:amount,new:amount,result\nA1,\"$1,200.5\",6,set\nA2,80,8,set\n")
    body()
  })
}

table Change | steps_before: Int | arguments: Str {
  put        | 3                 | "put A1 amount=7"
  delete     | 3                 | "delete A2"
  import_csv | 1                 | "import rows.csv"
  advance    | 0                 | "migrate step"
  backfill   | 2                 | "migrate step"
  switch     | 4                 | "migrate step"
  roll_back  | 3                 | "migrate rollback"
  compact    | 3                 | "compact"
}

test "whatever fails, a change is made whole or not at all" with scenarios {
  change = each(Change.all)
  with_input_files(money_retype.after_steps(change.steps_before), () => {
    check_all_or_nothing("db {change.arguments}", reads: reads, ignored_files: salted_files)
  })
}

test "whatever fails, init makes a whole register or none" with scenarios {
  with_empty_machine(() => {
    check_all_or_nothing("db init amount:money", reads: reads, ignored_files: salted_files)
  })
}

test "two changes at once act as if one came after the other" (first: Change, second: Change)
    with scenarios {
  with_input_files(money_retype.after_steps(first.steps_before), () => {
    check_concurrent("db {first.arguments}", "db {second.arguments}", reads: reads)
  })
}

test "a read sees all of a change or none" (change: Change) with scenarios {
  with_input_files(money_retype.after_steps(change.steps_before), () => {
    check_concurrent("db list", "db {change.arguments}", reads: reads)
    check_concurrent("db import rows.csv", "db list", reads: reads)
  })
}

// What a record's amount may be: the last one that was acknowledged, or one that was tried since.
fn edit_amounts(id: Str, was: Str, amounts: [Str]) -> List<Text> {
  var possible: List<Text> = [was]
  for amount in amounts {
    if awards("put {id} amount={amount}").exit_code == 0 { possible.clear() }
    possible.push(amount)
  }

  possible
}

fn amount_of(id: Str) -> Text { output("get {id}").words().last() else "" }

test "edits during an interrupted migration survive its resumption or its rollback" with scenarios {
  set_time_limit(120s)
  wants_rollback = each(false, true)
  with_scene(money_retype, () => {
    _ = output("put A1 amount=1")
    run = if wants_rollback { "migrate run --batch 1 --no-switch" } else { "migrate run --batch 1" }
    (_, first, second) = simulate(
      () => tasks.all(
        () => awards(run),
        () => edit_amounts("A1", "1", ["2", "3"]),
        () => edit_amounts("A2", "80", ["81"]),
      )
    )

    _ = output(if wants_rollback { "migrate rollback" } else { "migrate run" })
    power_loss()
    cents = if wants_rollback { "" } else { ".00" }
    expect first.any(amount => amount_of("A1") == "{amount}{cents}")
    expect second.any(amount => amount_of("A2") == "{amount}{cents}")
  })
}

test "two runners, a writer and a compaction can share a migration" with scenarios {
  with_scene(money_retype, () => {
    commands = ["migrate run --batch 1", "migrate run", "put A1 amount=7", "compact"]
    outcomes = simulate(only: [], () => tasks.map(commands, command => awards(command)))
    expect outcomes.all(outcome => outcome.exit_code == 0)
    expect output("list") == "id,recipient,amount\nA1,\"Lee, Ann\",7.00\nA2,\"Roy, Bo\",80.00\n"
  })
}

const review_reads: List<Text> = ["db list", "db migrate review"]

fn corrected_after(steps: Int) -> Scene {
  money_retype.after_steps(steps).after_migrate("correct A1 amount=5")
}

table CorrectedChange | steps_before: Int | arguments: Str {
  correct             | 0                 | "migrate correct A1 amount=9"
  uncorrect           | 3                 | "migrate uncorrect A1"
  load                | 4                 | "migrate load set.csv"
  put                 | 0                 | "put A1 amount=7"
  backfill            | 2                 | "migrate step"
  switch              | 4                 | "migrate step"
  compact             | 3                 | "compact"
}

test "whatever fails, corrections are made, kept or dropped whole" with scenarios {
  change = each(CorrectedChange.all)
  with_input_files(corrected_after(change.steps_before), () => {
    check_all_or_nothing("db {change.arguments}", reads: review_reads, ignored_files: salted_files)
  })
}

test "a load, an edit or a review acts as if it came before or after another change"
    with scenarios {
  first = each("migrate load set.csv", "put A1 amount=7", "migrate review")
  second = each(CorrectedChange.all)
  with_input_files(corrected_after(second.steps_before), () => {
    check_concurrent("db {first}", "db {second.arguments}", reads: review_reads)
  })
}

test "a load that races an edit, backfill and a compaction only corrects the value that it saw"
    with scenarios {
  with_input_files(corrected_after(0), () => {
    commands = ["migrate load set.csv", "put A1 amount=7", "migrate run --no-switch", "compact"]
    outcomes = simulate(only: [], () => tasks.map(commands, command => awards(command)))
    expect outcomes.all(outcome => outcome.exit_code == 0)
    power_loss()
    _ = output("migrate run")
    expect (amount_of("A1"), amount_of("A2")) == ("7.00", "8.00")
  })
}

const ordered_dates = Scene {
  columns: "awarded:text",
  records: ["A1 awarded=3/4/2027", "A2 awarded=3/4/2027"],
  migrate: ["retype awarded:date", "dates mdy"],
}

const order_reads: List<Text> = ["db list", "db status", "db migrate review"]

test "whatever fails, a new order holds for every record or for none" with scenarios {
  with_scene(ordered_dates.after_steps(3), () => {
    check_all_or_nothing("db migrate dates dmy", reads: order_reads, ignored_files: salted_files)
  })
}

test "a new order acts as if it came before or after another command" with scenarios {
  other = each("put A1 awarded=5/6/2027", "migrate step", "migrate dates mdy", "migrate review")
  with_scene(ordered_dates.after_steps(each(3, 4)), () => {
    check_concurrent("db migrate dates dmy", "db {other}", reads: order_reads)
  })
}

test "a new order that races an edit, backfill and a compaction holds for every record"
    with scenarios {
  with_scene(ordered_dates, () => {
    run = "migrate run --batch 1 --no-switch"
    commands = ["migrate dates dmy", "put A1 awarded=5/6/2027", run, "compact"]
    outcomes = simulate(only: [], () => tasks.map(commands, command => awards(command)))
    expect outcomes.all(outcome => outcome.exit_code == 0)
    power_loss()
    _ = output("migrate run")
    expect output("list") == "id,awarded\nA1,2027-06-05\nA2,2027-04-03\n"
  })
}
