// What each command prints and how it exits, when nothing goes wrong with the machine.
import server/scenarios { CommandResult, read_file_bytes, run_command, start_command, write_file }
import ./helpers {
  awards, money_retype, output, refusal, sample, sample_listing, with_empty_machine, with_scene,
}

test "records can be added, edited, read and deleted" with scenarios {
  with_scene(sample, () => {
    expect output("list") == sample_listing
    expect output("put A2 amount=a=b") == ""
    expect output("get A2") == "id         A2\nrecipient  Roy, Bo\namount     a=b\n"
    expect output("delete A1") == ""
    expect output("list") == "id,recipient,amount\nA2,\"Roy, Bo\",a=b\n"
  })
}

test "a refused command says why, and changes nothing" with scenarios {
  with_scene(sample, () => {
    expect awards("get A9") == refusal("there's no record A9")
    expect awards("delete A9") == refusal("there's no record A9")
    expect awards("put A1 amount=1 due=") == refusal("there's no column due")
    expect awards("init title:text") == refusal("there's already a register in db")
    expect run_command("typo put A1") == refusal("there's no register in typo")
    expect output("list") == sample_listing
  })
}

test "a refused migration says why, and doesn't begin" with scenarios {
  with_scene(sample, () => {
    status = output("status")
    expect awards("migrate add amount:money") == refusal("the name amount is taken")
    expect awards("migrate add due:date --fill soon")
      == refusal(`the fill has to be a date such as 2027-03-04, not "soon"`)
    expect awards("migrate retype amount:text") == refusal("amount already has the type text")
    expect awards("migrate split recipient last:text --on ,")
      == refusal("a split needs at least two new columns")
    expect output("status") == status
    _ = output("migrate add due:date")
    expect awards("migrate retype amount:money")
      == refusal("a migration is under way, so run it or roll it back first")
  })
}

test "an import during a migration names each of its rows that won't convert" with scenarios {
  with_scene(sample, () => {
    _ = output("migrate split recipient last:text first:text --on ', '")
    _ = output("migrate run --no-switch")
    first = `record A1 won't convert: "Lee" has 1 part, not 2`
    second = `record A4 won't convert: "a, b, c" has 3 parts, not 2`
    rows = "id,recipient\nA4,\"a, b, c\"\nA3,\"Wu, Di\"\nA1,Lee\n"
    expect run_command("db import -", input: rows) == CommandResult {
      stdout: "imported 3 records\n",
      stderr: "awards: saved, but {second}\nawards: saved, but {first}\n",
    }

    expect awards("migrate run") == CommandResult {
      exit_code: 4,
      stderr: "awards: {first}\nawards: {second}\nawards: the switch is held off by 2 records\n",
    }
  })
}

test "a value has to fit its column" with scenarios {
  with_empty_machine(() => {
    _ = output("init due:date")
    expect awards("put A1 due=3/4/27")
      == refusal("due of A1 has to be a date such as 2027-03-04, not \"3/4/27\"")
  })
}

test "what list prints can be imported again" with scenarios {
  with_scene(sample, () => {
    _ = output("put 'A \"3\"' 'recipient= two\r\nlines '")
    listing = output("list")
    write_file("all.csv", listing)
    expect run_command("other init recipient:text amount:text").exit_code == 0
    expect run_command("other import all.csv") == CommandResult { stdout: "imported 3 records\n" }
    expect run_command("other list").stdout == listing
  })
}

test "an import with one bad row changes nothing" with scenarios {
  with_empty_machine(() => {
    _ = output("init amount:money")
    expect run_command("db import -", input: "id,amount\nA1,5\nA2,TBD\n")
      == refusal("amount of A2 has to be an amount such as 1200.50, not \"TBD\"")
    expect output("list") == "id,amount\n"
  })
}

test "an import's header is checked even if no row follows it" with scenarios {
  with_scene(sample, () => {
    expect run_command("db import -", input: "id,nosuch\n") == refusal("there's no column nosuch")
    expect run_command("db import -", input: "id,amount\n")
      == CommandResult { stdout: "imported 0 records\n" }
  })
}

// In the test below, `recipient` is being split into `last` and `first`.
type Heading = amount | recipient | last | first | nosuch

test "a header alone is judged as it is with a row, before and after a switch" (
  headings: Set<Heading>,
  is_id_first: Bool,
  has_switched: Bool,
) with scenarios {
  with_scene(sample, () => {
    _ = output("migrate split recipient last:text first:text --on ', '")
    _ = output(if has_switched { "migrate run" } else { "migrate step" })
    var names = headings.keys().map(heading => Text(heading.name))
    names.insert(if is_id_first { 0 } else { names.size }, "id")
    header = "{names.join(",")}\n"
    alone = run_command("db import -", input: header)
    with_row = run_command("db import -", input: header + names.map(_ => `"Wu, Di"`).join(","))
    expect (alone.exit_code, alone.stderr) == (with_row.exit_code, with_row.stderr)
  })
}

test "a retype, a step at a time, with reads and writes at every stage" with scenarios {
  with_scene(sample, () => {
    expect output("migrate retype amount:money")
      == "stage: hidden (the new columns exist, unseen)\n"
    expect output("list") == sample_listing
    _ = output("put A3 amount=3")
    expect output("migrate step").starts_with("stage: mirrored")
    _ = output("put A4 amount=4")
    expect output("migrate step").starts_with("stage: backfilling")
    expect output("migrate step --batch 1") == "progress: 2 of 4 records\n"
    _ = output("put A2 amount=81")
    _ = output("put A3 amount=33")
    expect output("get A2") == "id         A2\nrecipient  Roy, Bo\namount     81\n"
    expect output("migrate step") == "progress: 4 of 4 records\n"
    expect output("migrate step") == "switched\n"
    expect output("list")
      == "id,recipient,amount\nA1,\"Lee, Ann\",1200.50\nA2,\"Roy, Bo\",81.00\nA3,,33.00\nA4,,4.00\n"
    expect output("migrate run") == "already switched\n"
    expect awards("migrate rollback")
      == refusal("migration 1 has switched, so it can't be rolled back")
  })
}

test "imported amounts are reviewed, corrected and switched for good" with scenarios {
  with_empty_machine(() => {
    expect output("init recipient:text amount:text awarded:date") == ""
    rows = """
      id,recipient,amount,awarded
      A2,"Roy, Bo",TBD,
      A10,Food Bank,,2028-02-29
      A1,"Lee, Ann","$1,200.5",2027-01-04

      """
    expect run_command("db import -", input: rows)
      == CommandResult { stdout: "imported 3 records\n" }
    expect output("migrate retype amount:money")
      == "stage: hidden (the new columns exist, unseen)\n"
    expect output("migrate review --stuck") == "id,old:amount,new:amount,result\nA2,TBD,,stuck\n"
    expect output("migrate correct A2 'amount=$8,000'") == ""
    expect output("migrate run --batch 2 --migration 1") == """
      stage: mirrored (every write keeps the new columns current)
      stage: backfilling (older records are being converted)
      progress: 2 of 3 records
      progress: 3 of 3 records
      switched

      """

    expect awards("migrate rollback --migration 1")
      == refusal("migration 1 has switched, so it can't be rolled back")
    expect output("list") == """
      id,recipient,amount,awarded
      A1,"Lee, Ann",1200.50,2027-01-04
      A10,Food Bank,,2028-02-29
      A2,"Roy, Bo",8000.00,

      """
  })
}

test "a split and an add put their columns in place" with scenarios {
  with_scene(sample, () => {
    _ = output("migrate split recipient last:text first:text --on ', '")
    _ = output("migrate run")
    _ = output("migrate add state:text --fill open")
    expect awards("put A1 state=closed") == refusal("there's no column state")
    _ = output("migrate run")
    _ = output("put A3 last=Wu")
    expect output("list")
      == "id,last,first,amount,state\nA1,Lee,Ann,\"$1,200.5\",open\nA2,Roy,Bo,80,open\nA3,Wu,,,\n"
  })
}

test "records that won't convert are named, and hold off the switch until they're fixed"
    with scenarios {
  with_scene(sample, () => {
    first = `record A1 won't convert: "$1,200.5" isn't a whole number such as 1200`
    second = `record A2 won't convert: "TBD" isn't a whole number such as 1200`
    _ = output("migrate retype amount:integer")
    outcome = awards(each("migrate run", "migrate run --no-switch"))
    expect outcome.exit_code == 4
    expect outcome.stderr == "awards: {first}\nawards: the switch is held off by 1 record\n"
    expect awards("put A2 amount=TBD") == CommandResult { stderr: "awards: saved, but {second}\n" }
    expect output("status") == """
      columns: recipient:text amount:text
      records: 2
      migration 1: retype amount to integer (under way)
      stage: backfilling (older records are being converted)
      progress: 2 of 2 records
      {first}
      {second}

      """

    _ = output("put A1 amount=1,201")
    expect awards("migrate step").exit_code == 4
    _ = output("put A2 amount=")
    expect output("migrate run") == "switched\n"
    expect output("list") == "id,recipient,amount\nA1,\"Lee, Ann\",1201\nA2,\"Roy, Bo\",\n"
  })
}

test "a rollback at the last moment keeps every edit as it was typed" with scenarios {
  with_scene(sample, () => {
    expect awards(each("migrate run", "migrate rollback")) == refusal("no migration is under way")
    _ = output("migrate retype amount:money")
    expect output("migrate run --no-switch").ends_with("ready to switch\n")
    _ = output("put A3 amount=$3")
    for _ in 0..2 { expect output("migrate rollback") == "rolled back\n" }
    expect output("list") == "{sample_listing}A3,,$3\n"
    expect output("status").ends_with("migration 1: retype amount to money (rolled back)\n")
    expect awards("migrate run") == refusal("migration 1 was rolled back")
  })
}

test "compacting keeps a migration's progress" with scenarios {
  with_scene(money_retype.at_each_step(), () => {
    status = output("status")
    expect output("compact") == ""
    expect (output("status"), output("list")) == (status, sample_listing)
    _ = output("migrate run")
    expect output("get A1").ends_with(" 1200.50\n")
  })
}

test "every command does the same however the folder's name ends" with scenarios {
  folder = "db{each("/.", "/", "/./")}{each("", "/.")}"
  with_empty_machine(() => {
    write_file("rows.csv", "id,due\nA2,3/4/2027\n")
    write_file("set.csv", "id,old:due,new:due,result\nA2,3/4/2027,2027-01-02,set\n")
    edits = ["init due:text", "put A1", "get A1", "delete A1", "import rows.csv", "compact"]
    corrections = ["dates mdy", "correct A2 due=", "uncorrect A2", "load set.csv", "review"]
    ends = ["step", "run", "add a:text", "rollback", "split due a:text b:text --on x"]
    migrations = (["retype due:date"][..] + corrections + ends).map(action => "migrate {action}")
    for command in edits.map(line => Text(line)) + migrations + ["list", "status"] {
      expect run_command("{folder} {command}")
        == CommandResult { stdout: run_command("plain {command}").stdout }
    }

    expect output("list") == "id,due\nA2,2027-01-02\n"
  })
}

test "a malformed command line exits with 2" with scenarios {
  with_scene(sample, () => {
    for arguments in ["init", "init amount:float", "put A1 amount", "get", "frobnicate"] {
      expect awards(arguments).exit_code == 2
    }

    for arguments in ["", "run --batch 0", "split recipient a:text b:text --on ''"] {
      expect awards("migrate {arguments}").exit_code == 2
    }
  })
}

test "a damaged log exits with 3" with scenarios {
  with_scene(sample, () => {
    var file = read_file_bytes("db/awards.log") else panic("init made it")
    file[40] ^= 1
    write_file("db/awards.log", file)
    expect awards(each("list", "put A3"))
      == CommandResult { exit_code: 3, stderr: "awards: the log in db is damaged at byte 12\n" }
  })
}

test "no command takes a log that has lost its end for an earlier register" with scenarios {
  with_scene(sample, () => {
    earlier = read_file_bytes("db/awards.log") else panic("init made it")
    _ = output("migrate retype amount:money")
    write_file("db/awards.log", earlier)
    write_file("rows.csv", "id,amount\nA3,3\n")
    reads = ["list", "status", "get A1"]
    edits = ["put A3", "delete A1", "import rows.csv", "compact"]
    migrations = ["migrate add due:date", "migrate step", "migrate run", "migrate rollback"]
    stderr = "awards: the log in db is damaged at byte {earlier.size}\n"
    expect awards(each(reads[..] + edits + migrations)) == CommandResult { exit_code: 3, stderr }
    expect read_file_bytes("db/awards.log") == earlier
  })
}

test "a log from before a compaction isn't taken for the current one" with scenarios {
  with_scene(sample, () => {
    earlier = read_file_bytes("db/awards.log") else panic("init made it")
    _ = output("compact")
    _ = output("put A3 amount=3")
    write_file("db/awards.log", earlier)
    stderr = "awards: awards.log in db isn't the log that awards.end was written for\n"
    expect awards(each("list", "put A4", "compact")) == CommandResult { exit_code: 3, stderr }
    expect read_file_bytes("db/awards.log") == earlier
  })
}

test "a lost log is reported, and isn't replaced by an empty one" with scenarios {
  with_empty_machine(() => {
    write_file("db/awards.end", "")
    expect awards(each("list", "put A1", "init amount:money"))
      == CommandResult { exit_code: 3, stderr: "awards: awards.log in db is missing\n" }
    expect read_file_bytes("db/awards.log") is none
  })
}

test "a reader that goes away ends the tool with 141" with scenarios {
  with_scene(sample, () => {
    process = start_command("db list")
    process.close_output()
    expect process.wait_for_exit(1m) == 141
  })
}
