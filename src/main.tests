// What each command prints and how it exits, when nothing goes wrong with the machine.
import server/scenarios { CommandResult, read_file_bytes, run_command, start_command, write_file }
import ./helpers { awards, create_sample, output, refusal, sample_listing }

fn with_sample(scene: fn()) {
  scenarios.run(main, autostart: false, () => {
    create_sample()
    scene()
  })
}

test "records can be added, edited, read and deleted" with scenarios {
  with_sample(() => {
    expect output("list") == sample_listing
    expect output("put A2 amount=a=b") == ""
    expect output("get A2") == "id         A2\nrecipient  Roy, Bo\namount     a=b\n"
    expect output("delete A1") == ""
    expect output("list") == "id,recipient,amount\nA2,\"Roy, Bo\",a=b\n"
  })
}

test "a refused command says why, and changes nothing" with scenarios {
  with_sample(() => {
    expect awards("get A9") == refusal("there's no record A9")
    expect awards("delete A9") == refusal("there's no record A9")
    expect awards("put A1 amount=1 due=") == refusal("there's no column due")
    expect awards("init title:text") == refusal("there's already a register in db")
    expect run_command("typo put A1") == refusal("there's no register in typo")
    expect output("list") == sample_listing
  })
}

test "a value has to fit its column" with scenarios {
  scenarios.run(main, autostart: false, () => {
    _ = output("init due:date")
    expect awards("put A1 due=3/4/27")
      == refusal("due of A1 has to be a date such as 2027-03-04, not \"3/4/27\"")
  })
}

test "what list prints can be imported again" with scenarios {
  with_sample(() => {
    _ = output("put 'A \"3\"' 'recipient= two\r\nlines '")
    listing = output("list")
    write_file("all.csv", listing)
    expect run_command("other init recipient:text amount:text").exit_code == 0
    expect run_command("other import all.csv") == CommandResult { stdout: "imported 3 records\n" }
    expect run_command("other list").stdout == listing
  })
}

test "an import with one bad row changes nothing" with scenarios {
  scenarios.run(main, autostart: false, () => {
    _ = output("init amount:money")
    expect run_command("db import -", input: "id,amount\nA1,5\nA2,TBD\n")
      == refusal("amount of A2 has to be an amount such as 1200.50, not \"TBD\"")
    expect output("list") == "id,amount\n"
  })
}

test "a malformed command line exits with 2" with scenarios {
  with_sample(() => {
    for arguments in ["init", "init amount:float", "put A1 amount", "get", "frobnicate"] {
      expect awards(arguments).exit_code == 2
    }
  })
}

test "a damaged log exits with 3" with scenarios {
  with_sample(() => {
    var file = read_file_bytes("db/awards.log") else panic("init made it")
    file[40] ^= 1
    write_file("db/awards.log", file)
    expect awards(each("list", "put A3"))
      == CommandResult { exit_code: 3, stderr: "awards: the log in db is damaged at byte 12\n" }
  })
}

test "a reader that goes away ends the tool with 141" with scenarios {
  with_sample(() => {
    process = start_command("db list")
    process.close_output()
    expect process.wait_for_exit(1m) == 141
  })
}
