// Folders that earlier versions wrote, oldest first, through the real main. Their files are in
// samples/. Never make those again, since this version would write them differently.
import server/scenarios { CommandResult, write_file }
import ./helpers { awards, not_a_date, one_number, output, stuck_line, with_empty_machine }

fn with_folder(log: [u8], end: [u8], body: fn()) {
  with_empty_machine(() => {
    write_file("db/awards.log", log)
    write_file("db/awards.end", end)
    body()
  })
}

// The first version wrote these, and stopped in the middle of a migration.
const first_log: [u8] = embed "samples/first.log"
const first_end: [u8] = embed "samples/first.end"

test "a folder that the first version wrote is read, and its migration resumed" with scenarios {
  with_folder(first_log, first_end, () => {
    expect output("status") == """
      columns: last:text first:text amount:text n:integer paid:money due:date
      records: 3
      migration 1: add state:text filled with "open" (rolled back)
      migration 2: split name on ", " into last:text first:text (switched)
      migration 3: add x:text (rolled back)
      migration 4: retype amount to money (under way)
      stage: backfilling (older records are being converted)
      progress: 3 of 3 records
      record A2 won't convert: "TBD" isn't an amount such as 1200.50

      """

    _ = output("put A2 amount=2")
    expect output("migrate run") == "switched\n"
    expect output("list") == """
      id,last,first,amount,n,paid,due
      A1,Lee,Ann,1200.50,-3,7.05,2027-03-04
      A2,Roy,Bo,2.00,,,
      A3,,,3.00,,,

      """
  })
}

// The second version wrote these. Its compaction left awards.end as it was for the log before.
const compacted_log: [u8] = embed "samples/compacted.log"
const compacted_end: [u8] = embed "samples/compacted.end"

test "a folder that the second version compacted is read, and guarded from its next write on"
    with scenarios {
  with_folder(compacted_log, compacted_end, () => {
    expect output("list") == "id,amount\nA1,5\n"
    _ = output(each("put A1 amount=5", "compact"))
    expect output("list") == "id,amount\nA1,5\n"
    write_file("db/awards.log", first_log)
    expect awards("list").exit_code == 3
  })
}

// The last version without corrections wrote these, and compacted in the middle of backfill.
const splitting_log: [u8] = embed "samples/splitting.log"
const splitting_end: [u8] = embed "samples/splitting.end"

test "a migration that began before there were corrections can be corrected" with scenarios {
  with_folder(splitting_log, splitting_end, () => {
    expect output("migrate review --stuck")
      == "id,old:pi,new:first,new:last,result\nA2,Mary Jo Baker,,,stuck\nA3,UNICEF,,,stuck\n"
    expect output("migrate correct A2 last=Baker 'first=Mary Jo'") == ""
    expect output("migrate correct A3 first= last=UNICEF") == ""
    expect output("migrate run") == "progress: 3 of 3 records\nswitched\n"
    expect output("list") == """
      id,first,last,amount
      A1,Ann,Lee,100.00
      A2,Mary Jo,Baker,200.00
      A3,,UNICEF,300.00

      """
  })
}

// The last version without date orders wrote these. It corrected A2, and compacted during backfill.
const retyping_log: [u8] = embed "samples/retyping.log"
const retyping_end: [u8] = embed "samples/retyping.end"

test "a migration that began before there were orders has none, and can be given one"
    with scenarios {
  with_folder(retyping_log, retyping_end, () => {
    stuck = stuck_line("A1", "3/4/2027", not_a_date) + stuck_line("A3", "13/4/2027", not_a_date)
    expect output("status").ends_with("progress: 3 of 4 records\n{stuck}")
    _ = output("migrate dates dmy")
    expect output("migrate run") == "progress: 4 of 4 records\nswitched\n"
    expect output("list")
      == "id,awarded\nA1,2027-04-03\nA2,2027-01-02\nA3,2027-04-13\nA4,2027-06-05\n"
  })
}

// The last version that cut numbers wrote these. It switched a split that cut A1's -50, and left
// another ready to switch.
const cutting_log: [u8] = embed "samples/cutting.log"
const cutting_end: [u8] = embed "samples/cutting.end"

test "a split that an earlier version backfilled is held off, and one that it switched stays"
    with scenarios {
  with_folder(cutting_log, cutting_end, () => {
    if each(false, true) { _ = output("compact") }
    expect output("list") == """
      id,low,high,costs
      A1,,50,"$1,200"
      A2,10,20,"500,250"
      A3,,,"1200,800"
      A4,,,75

      """

    expect output("migrate review") == """
      id,old:costs,new:direct,new:indirect,result
      A1,"$1,200",,,stuck
      A2,"500,250",,,stuck
      A3,"1200,800",1200.00,800.00,converts
      A4,75,75.00,0.00,corrected

      """

    (first, second) =
      (stuck_line("A1", "$1,200", one_number), stuck_line("A2", "500,250", one_number))
    expect output("status").ends_with("progress: 4 of 4 records\n{first}{second}")
    for command in ["run", "run --no-switch", "step"] {
      expect awards("migrate {command}") == CommandResult {
        exit_code: 4,
        stderr: "awards: {first}awards: {second}awards: the switch is held off by 2 records\n",
      }
    }

    _ = output("migrate uncorrect A4")
    expect output("status").ends_with(stuck_line("A4", "75", one_number))
    _ = output("delete A4")
    _ = output("put A1 costs=1200,0")
    _ = output("migrate correct A2 direct=500 indirect=250")
    expect output("migrate run") == "switched\n"
    expect output("list") == """
      id,low,high,direct,indirect
      A1,,50,1200.00,0.00
      A2,10,20,500.00,250.00
      A3,,,1200.00,800.00

      """
  })
}
