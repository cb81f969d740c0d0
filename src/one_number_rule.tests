// Splits of values that read as one number, through the real main.
import server/scenarios { CommandResult, run_command, write_file }
import ./helpers { awards, one_number, output, refusal, stuck_line, with_empty_machine }

test "one number holds off a split until it's edited or corrected" with scenarios {
  (text, separator, kind) = each(("$1,200", ",", "money"), ("-50", "-", "integer"))
  with_empty_machine(() => {
    _ = output("init both:text")
    _ = output("put A1 'both={text}'")
    _ = output("migrate split both a:{kind} b:{kind} --on {separator}")
    outcome = awards("migrate run")
    expect outcome.exit_code == 4
    expect outcome.stderr
      == "awards: {stuck_line("A1", text, one_number)}awards: the switch is held off by 1 record\n"
    expect awards("put A2 'both={text}'")
      == CommandResult { stderr: "awards: saved, but {stuck_line("A2", text, one_number)}" }
    _ = output("put A1 both=10{separator}20")
    _ = output("migrate correct A2 a=1 b=200")
    expect output("migrate run") == "switched\n"
    expect output("list").replace(".00", "") == "id,a,b\nA1,10,20\nA2,1,200\n"
  })
}

test "costs are imported, split on a comma, and worked on in a review" with scenarios {
  with_empty_machine(() => {
    _ = output("init costs:text")
    costs = """
      id,costs
      A1,"$1,200"
      A2,"500,250"
      A3,"1200,800"
      A4,TBD
      A5,
      A6,"900,100"

      """
    expect run_command("db/. import -", input: costs)
      == CommandResult { stdout: "imported 6 records\n" }
    expect run_command("db import -", input: "id,nosuch\n") == refusal("there's no column nosuch")
    expect output("migrate split costs direct:money indirect:money --on ,")
      == "stage: hidden (the new columns exist, unseen)\n"
    sheet = """
      id,old:costs,new:direct,new:indirect,result
      A3,"1200,800",1250.00,750.00,corrected
      A4,TBD, ,,stuck
      A6,"900,100",900,100,stuck

      """
    loaded = run_command("db migrate load -", input: sheet)
    expect (loaded.exit_code, loaded.stdout) == (0, "corrected 1, passed over 2, out of date 0\n")
    expect loaded.stderr.starts_with("awards: record A3 was passed over")
    expect output("migrate review") == """
      id,old:costs,new:direct,new:indirect,result
      A1,"$1,200",,,stuck
      A2,"500,250",,,stuck
      A3,"1200,800",1200.00,800.00,converts
      A4,TBD,,,stuck
      A5,,,,converts
      A6,"900,100",900.00,100.00,corrected

      """

    expect awards("migrate run --migration 2") == refusal("there's no migration 2")
    outcome = awards("migrate run --migration 1")
    expect outcome.exit_code == 4 and outcome.stderr.ends_with("held off by 3 records\n")
    expect outcome.stdout == """
      stage: mirrored (every write keeps the new columns current)
      stage: backfilling (older records are being converted)
      progress: 6 of 6 records

      """
  })
}
