// Reviews and corrections, through the real main.
import server/scenarios { read_file_bytes, run_command }
import ./helpers { awards, create_sample, output, refusal }
import ./main as tool

const names = "id,pi,amount\nA3,UNICEF,300\nA1,Ann Lee,100\nA2,Mary Jo Baker,200\n"
const split_header = "id,old:pi,new:first,new:last,result\n"

// From hidden, through each record's backfill, to where only the switch is left.
const last_step = 5

// Sets up three names, with a split of them that has taken this many steps of one record.
fn with_split(steps: Int, scene: fn()) {
  scenarios.run(tool.main, autostart: false, () => {
    _ = output("init pi:text amount:money")
    expect run_command("db import -", input: names).exit_code == 0
    _ = output("migrate split pi first:text last:text --on ' '")
    for _ in 0..steps { _ = output("migrate step --batch 1") }
    scene()
  })
}

fn saved_files() -> List<List<u8>?> {
  [read_file_bytes("db/awards.log"), read_file_bytes("db/awards.end")]
}

test "a review shows the same at every stage, and changes nothing" with scenarios {
  with_split(each(0..=last_step), () => {
    before = saved_files()
    stuck = "A2,Mary Jo Baker,,,stuck\nA3,UNICEF,,,stuck\n"
    expect output("migrate review") == "{split_header}A1,Ann Lee,Ann,Lee,converts\n{stuck}"
    expect output("migrate review --stuck") == "{split_header}{stuck}"
    expect saved_files() == before
  })
}

test "a review of a retype shows the latest edits, quoted as list would" with scenarios {
  scenarios.run(tool.main, autostart: false, () => {
    create_sample()
    _ = output("migrate retype amount:money")
    for _ in 0..each(0..=4) { _ = output("migrate step --batch 1") }
    _ = output("put A2 amount=")
    heading = "id,old:amount,new:amount,result\n"
    expect output("migrate review") == "{heading}A1,\"$1,200.5\",1200.50,converts\nA2,,,converts\n"
    expect output("migrate review --stuck") == heading
  })
}

test "only a retype or a split that's under way can be reviewed" with scenarios {
  command = each("migrate review", "migrate review --stuck")
  scenarios.run(tool.main, autostart: false, () => {
    create_sample()
    expect awards(command) == refusal("no migration is under way")
    _ = output("migrate add due:date")
    expect awards(command) == refusal("only a retype or a split can be reviewed or corrected")
    _ = output("migrate rollback")
    for ending in ["rollback", "run"] {
      _ = output("migrate retype amount:money")
      _ = output("migrate {ending}")
      expect awards(command) == refusal("no migration is under way")
    }
  })
}
