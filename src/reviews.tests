// Reviews and corrections, through the real main.
import server/scenarios { CommandResult, read_file_bytes, run_command, write_file }
import ./helpers {
  Scene, awards, money_retype, output, refusal, sample, with_empty_machine, with_scene,
}
import ./values { Kind }

const name_split = Scene {
  columns: "pi:text amount:money",
  records: [
    "A3 pi=UNICEF amount=300",
    "A1 'pi=Ann Lee' amount=100",
    "A2 'pi=Mary Jo Baker' amount=200",
  ],
  migrate: ["split pi first:text last:text --on ' '"],
}

const split_header = "id,old:pi,new:first,new:last,result\n"

fn saved_files() -> List<List<u8>?> {
  [read_file_bytes("db/awards.log"), read_file_bytes("db/awards.end")]
}

test "a review shows the same at every stage, and changes nothing" with scenarios {
  with_scene(name_split.at_each_step(), () => {
    before = saved_files()
    stuck = "A2,Mary Jo Baker,,,stuck\nA3,UNICEF,,,stuck\n"
    expect output("migrate review") == "{split_header}A1,Ann Lee,Ann,Lee,converts\n{stuck}"
    expect output("migrate review --stuck") == "{split_header}{stuck}"
    expect saved_files() == before
  })
}

test "a review of a retype shows the latest edits, quoted as list would" with scenarios {
  with_scene(money_retype.at_each_step(), () => {
    _ = output("put A2 amount=")
    heading = "id,old:amount,new:amount,result\n"
    expect output("migrate review") == "{heading}A1,\"$1,200.5\",1200.50,converts\nA2,,,converts\n"
    expect output("migrate review --stuck") == heading
  })
}

test "only a retype or a split that's under way can be reviewed or corrected" with scenarios {
  command = "migrate {each("review", "review --stuck", "correct A1 amount=1", "uncorrect A1", "load all.csv")}"
  with_scene(sample, () => {
    write_file("all.csv", "id,old:amount,new:amount,result\n")
    expect awards(command) == refusal("no migration is under way")
    _ = output("migrate add due:date")
    expect awards(command) == refusal("only a retype or a split can be reviewed or corrected")
    _ = output("migrate rollback")
    for ending in ["rollback", "run"] {
      _ = output("migrate retype amount:money")
      _ = output("migrate {ending}")
      expect awards(command) == refusal("no migration is under way")
    }
  })
}

// The review's row for this record.
fn row_of(id: Str) -> Text? {
  output("migrate review").lines().first_where(line => line.starts_with("{id},"))
}

fn correct_stuck_names() {
  expect output("migrate correct A2 last=Baker 'first=Mary Jo'") == ""
  expect output("migrate correct A3 first= last=UNICEF") == ""
}

const corrected_listing = """
  id,first,last,amount
  A1,Ann,Lee,100.00
  A2,Mary Jo,Baker,200.00
  A3,,UNICEF,300.00

  """

test "corrections made at any stage are unseen until the switch, and don't hold it off"
    with scenarios {
  with_scene(name_split.at_each_step(), () => {
    listing = output("list")
    correct_stuck_names()
    expect row_of("A2") == "A2,Mary Jo Baker,Mary Jo,Baker,corrected"
    expect output("migrate review --stuck") == split_header
    expect output("migrate run --no-switch").ends_with("ready to switch\n")
    _ = output("compact")
    expect output("status").ends_with("progress: 3 of 3 records\n")
    expect output("list") == listing
    expect awards("put A2 first=Mary") == refusal("there's no column first")
    expect output("migrate run") == "switched\n"
    expect output("list") == corrected_listing
  })
}

test "any record's correction can be replaced, and then dropped" with scenarios {
  with_scene(name_split.at_each_step(), () => {
    (id, before) = (each("A1", "A2"), output("migrate review"))
    _ = output("migrate correct {id} first=a last=b")
    _ = output("migrate correct {id} first= last=")
    expect row_of(id)?.ends_with(",,,corrected") == true
    expect output("migrate uncorrect {id}") == ""
    expect output("migrate review") == before
    expect awards("migrate uncorrect {id}") == refusal("there's no correction of {id}")
    expect awards("migrate run").stderr.ends_with("held off by 2 records\n")
  })
}

test "a correction has to be for a record, and name each new column once and no other"
    with scenarios {
  with_scene(name_split, () => {
    before = saved_files()
    expect awards("migrate correct A9 first=a last=b") == refusal("there's no record A9")
    expect awards("migrate correct A2") == refusal("a correction has to give first too")
    expect awards("migrate correct A2 first=a") == refusal("a correction has to give last too")
    expect awards("migrate correct A2 first=a last=b first=a") == refusal("first is given twice")
    for name in ["pi", "amount", "id"] {
      expect awards("migrate correct A2 first=a last=b {name}=1")
        == refusal("{name} isn't one of the new columns")
    }

    expect saved_files() == before
  })
}

test "a correction is read by the new type" with scenarios {
  with_scene(money_retype, () => {
    expect awards("migrate correct A2 amount=TBD")
      == refusal(`amount of A2 has to be an amount such as 1200.50, not "TBD"`)
    _ = output("migrate correct A2 'amount=$8,000'")
    expect row_of("A2") == "A2,80,8000.00,corrected"
  })
}

fn dropped(id: Str) -> Text {
  "awards: saved, but the correction of {id} was dropped, since its source value changed\n"
}

test "only an edit that changes the source value drops a correction, and it names the record"
    with scenarios {
  with_scene(name_split.at_each_step(), () => {
    correct_stuck_names()
    _ = output("put A2 amount=250")
    _ = output("put A2 'pi=Mary Jo Baker'")
    expect run_command("db import -", input: "id,pi\nA2,Mary Jo Baker\nA3,Ida Wells\n")
      == CommandResult { stdout: "imported 2 records\n", stderr: dropped("A3") }
    expect row_of("A2") == "A2,Mary Jo Baker,Mary Jo,Baker,corrected"
    expect row_of("A3") == "A3,Ida Wells,Ida,Wells,converts"
    expect awards("put A2 'pi=Mary Baker'") == CommandResult { stderr: dropped("A2") }
    expect awards("put A2 'pi=Mary Jo Baker'").exit_code == 0
    expect row_of("A2") == "A2,Mary Jo Baker,,,stuck"
  })
}

test "an edit that drops a correction and won't convert says both" with scenarios {
  with_scene(name_split.after_steps(name_split.last_step()), () => {
    correct_stuck_names()
    stuck = `awards: saved, but record A3 won't convert: "Oxfam" has 1 part, not 2`
    expect awards("put A3 pi=Oxfam") == CommandResult { stderr: "{dropped("A3")}{stuck}\n" }
  })
}

test "a delete drops its record's correction, and a rollback drops them all" with scenarios {
  with_scene(name_split.at_each_step(), () => {
    before = output("migrate review")
    correct_stuck_names()
    _ = output("delete A3")
    expect awards("put A3 pi=UNICEF").exit_code == 0
    expect row_of("A3") == "A3,UNICEF,,,stuck"
    _ = output("migrate rollback")
    _ = output("migrate split pi first:text last:text --on ' '")
    expect output("migrate review") == before
  })
}

fn load_text(text: Str) -> CommandResult { run_command("db migrate load -", input: text) }

fn skipped(id: Str, reason: Str) -> Text {
  "awards: record {id} was skipped as out of date: {reason}\n"
}

test "a sheet is worked on while a colleague edits" with scenarios {
  with_empty_machine(() => {
    _ = output("init pi:text amount:money")
    write_file(
      "awards.csv",
      """
        id,pi,amount
        A1,Ann Lee,100
        A2,Mary Jo Baker,200
        A3,UNICEF,300
        A4,Luis de la Cruz,400
        A5,Food Bank,500
        A6,,600
        A7,"Sam Roy, Jr.",700
        A8,Oxfam,800

        """,
    )
    expect output("import awards.csv") == "imported 8 records\n"
    expect output("migrate split pi first:text last:text --on ' '")
      == "stage: hidden (the new columns exist, unseen)\n"
    sheet = """
      id,old:pi,new:first,new:last,result
      A2,Mary Jo Baker,Mary Jo,Baker,stuck
      A1,Ann Lee,Ann,Lee,converts
      A3,UNICEF,,UNICEF,stuck
      A4,Luis de Cruz,Luis,de Cruz,stuck
      A5,Food Bank,,Food Bank,set
      A8,Oxfam,,,stuck
      A9,Bo Roy,Bo,Roy,set

      """
    expect load_text(sheet) == CommandResult {
      stdout: "corrected 3, passed over 2, out of date 2\n",
      stderr: skipped("A4", "its old cell isn't its value now") + skipped("A9", "it's gone"),
    }

    expect output("migrate correct A7 'last=Roy, Jr.' first=Sam") == ""
    edits = "id,pi,amount\nA2,Mary Jo Baker,250\nA3,Ida Wells,300\n"
    expect run_command("db import -", input: edits)
      == CommandResult { stdout: "imported 2 records\n", stderr: dropped("A3") }
    expect output("migrate review") == """
      id,old:pi,new:first,new:last,result
      A1,Ann Lee,Ann,Lee,converts
      A2,Mary Jo Baker,Mary Jo,Baker,corrected
      A3,Ida Wells,Ida,Wells,converts
      A4,Luis de la Cruz,,,stuck
      A5,Food Bank,,Food Bank,corrected
      A6,,,,converts
      A7,"Sam Roy, Jr.",Sam,"Roy, Jr.",corrected
      A8,Oxfam,,,stuck

      """

    expect awards("migrate run") == CommandResult {
      exit_code: 4,
      stdout: """
        stage: mirrored (every write keeps the new columns current)
        stage: backfilling (older records are being converted)
        progress: 8 of 8 records

        """,
      stderr: """
        awards: record A4 won't convert: "Luis de la Cruz" has 4 parts, not 2
        awards: record A8 won't convert: "Oxfam" has 1 part, not 2
        awards: the switch is held off by 2 records

        """,
    }
  })
}

test "loading an untouched review changes nothing" with scenarios {
  with_scene(name_split.at_each_step(), () => {
    _ = output("migrate correct A2 first=a last=b")
    write_file("all.csv", output("migrate review"))
    _ = output("migrate uncorrect A2")
    _ = output("delete A1")
    before = saved_files()
    expect awards("migrate load all.csv") == CommandResult {
      stdout: "corrected 0, passed over 3, out of date 0\n",
      stderr: differs("A2"),
    }

    expect saved_files() == before
  })
}

test "a set row replaces a correction, even with blanks, in a file as a spreadsheet saves it"
    with scenarios {
  with_scene(name_split.at_each_step(), () => {
    correct_stuck_names()
    rows = "A3,UNICEF,,,set\nA2,Mary Jo Baker,x,y,corrected\nA1,Ann Lee,x,y,converts\n"
    expect load_text("\u{feff}{split_header}{rows}".replace("\n", "\r\n")) == CommandResult {
      stdout: "corrected 1, passed over 2, out of date 0\n",
      stderr: differs("A2") + differs("A1"),
    }

    _ = output("migrate run")
    expect output("list") == corrected_listing.replace("UNICEF", "")
  })
}

test "any source value survives the trip through a review" (source: Text) with scenarios {
  with_scene(name_split, () => {
    cell = "\"{source.replace("\"", "\"\"")}\""
    expect run_command("db import -", input: "id,pi\nA3,{cell}\n").exit_code == 0
    review = output("migrate review")
    expect load_text("{review.trim_suffix("stuck\n").trim_suffix("converts\n")}set\n")
      == CommandResult { stdout: "corrected 1, passed over 2, out of date 0\n" }
  })
}

// A1's amount is stuck.
const integer_retype = Scene {
  columns: "amount:money",
  records: ["A1 amount=1.5", "A2 amount=2"],
  migrate: ["retype amount:integer"],
}

const retype_header = "id,old:amount,new:amount,result\n"

test "an old cell has to be exactly what list would print" with scenarios {
  with_scene(integer_retype, () => {
    expect load_text("{retype_header}A1,{each("1.5", "$1.50", "1.50 ", "")},2,stuck\n")
      == CommandResult {
        stdout: "corrected 0, passed over 0, out of date 1\n",
        stderr: skipped("A1", "its old cell isn't its value now"),
      }

    expect row_of("A1") == "A1,1.50,,stuck"
  })
}

test "a file with one bad row is refused whole, even if the row is out of date" with scenarios {
  with_scene(integer_retype, () => {
    (before, good) = (saved_files(), "{retype_header}A1,1.50,2,stuck\nA8,1,1,set\n")
    expect load_text("{good}A1,1.50,,stuck\n")
      == refusal("the file can't be loaded: line 4 repeats the id A1")
    expect load_text("{good},,,stuck\n") == refusal("the file can't be loaded: line 4 has no id")
    for word in ["Set", " set", ""] {
      fault = "has the result \"{word}\", not converts, corrected, stuck or set"
      expect load_text("{good}A2,2.00,2,{word}\n")
        == refusal("the file can't be loaded: line 4 {fault}")
    }

    for row in ["A2,2.00,2", "A2,2.00,2,converts,"] {
      fault = "a row has a different number of cells than the header"
      expect load_text("{good}{row}\n") == refusal("the file can't be loaded: {fault}, on line 4")
    }

    expect load_text("{good}\"A2,2.00,2,converts\n")
      == refusal("the file can't be loaded: a quote isn't closed, on line 4")
    for (id, source) in [("A2", "2.00"), ("A2", "3.00"), ("A9", "2.00")] {
      expect load_text("{good}{id},{source},two,set\n")
        == refusal("amount of {id} has to be a whole number such as 1200, not \"two\"")
    }

    expect saved_files() == before

    // A row that's passed over may hold anything.
    expect load_text("{good}A2,?,two,converts\n").stdout
      == "corrected 1, passed over 1, out of date 1\n"
  })
}

test "of a file's faults, a malformed row is named first, and then one that's out of date"
    with scenarios {
  with_scene(integer_retype, () => {
    misfits = "{retype_header}A1,1.50,one,set\nA9,2.00,two,set\n"
    expect load_text("{misfits},,,stuck\n") == refusal("the file can't be loaded: line 4 has no id")
    expect load_text(misfits)
      == refusal(`amount of A9 has to be a whole number such as 1200, not "two"`)
  })
}

test "a file whose header isn't this review's is refused" with scenarios {
  with_scene(name_split, () => {
    for header in [
      retype_header,
      "id,old:pi,new:last,new:first,result\n",
      "id,old:pi,new:first,result\n",
      "id,old:pi,new:first,new:last,result,note\n",
    ] {
      expect load_text(header)
        == refusal("the file can't be loaded: its header has to be {split_header.trim()}")
    }

    expect load_text("") == refusal("the file can't be loaded: it has no column id")
  })
}

fn differs(id: Str) -> Text {
  fault = "its new cells aren't what a review shows now"
  "awards: record {id} was passed over, but {fault}: to use them, mark its row set\n"
}

test "a saved review names the corrections that a rollback dropped" with scenarios {
  with_scene(name_split, () => {
    _ = output("put A1 'pi=Food Bank'")
    _ = output("migrate correct A1 first= 'last=Food Bank'")
    saved = output("migrate review")
    _ = output("migrate rollback")
    _ = output("migrate split pi first:text last:text --on ' '")
    expect load_text(saved) == CommandResult {
      stdout: "corrected 0, passed over 3, out of date 0\n",
      stderr: differs("A1"),
    }

    expect row_of("A1") == "A1,Food Bank,Food,Bank,converts"
    expect load_text(saved.replace("corrected", "set")).stderr == ""
    expect output("migrate review") == saved
  })
}

// Source values for a split into text and money.
table Source | text: Str {
  blank      | ""
  whole      | "fee;5"
  no_amount  | "fee;"
  stuck      | "TBD"
}

// A row's two new cells.
table NewCells | text: Str {
  blank        | ","
  whole        | "fee,5.00"
  respelled    | "fee,$5"
  no_amount    | "fee,"
  other_text   | "fee ,5.00"
  other_amount | "fee,5.01"
  misfit       | "fee,five"
}

test "a row that's passed over is named exactly if it's current, and marking it set would matter" (
  source: Source,
  is_current: Bool,
  correction: NewCells?,
  new: NewCells,
  says_converts: Bool,
) with scenarios {
  with_empty_machine(() => {
    _ = output("init cost:text")
    _ = output("put A1 'cost={source.text}'")
    _ = output("migrate split cost item:text amount:money --on ';'")
    start = "id,old:cost,new:item,new:amount,result\nA1,{source.text}"
    if correction is some(cells) { _ = load_text("{start},{cells.text},set\n") }

    (files, shown) = (saved_files(), output("migrate review"))
    sheet = "{start}{if is_current { "" } else { "0" }},{new.text}"
    outcome = load_text("{sheet},{if says_converts { "converts" } else { "corrected" }}\n")
    expect saved_files() == files

    matters = load_text("{sheet},set\n").exit_code == 1
      or output("migrate review").cut_last(',').0 != shown.cut_last(',').0
    expect outcome == CommandResult {
      stdout: "corrected 0, passed over 1, out of date 0\n",
      stderr: if is_current and matters { differs("A1") } else { "" },
    }
  })
}

test "a stray space in a stuck row leaves its record stuck" with scenarios {
  with_scene(name_split, () => {
    expect load_text("{split_header}A2,Mary Jo Baker, ,,stuck\n")
      == CommandResult { stdout: "corrected 0, passed over 1, out of date 0\n" }
    expect row_of("A2") == "A2,Mary Jo Baker,,,stuck"
  })
}

test "any other unseen character in a stuck row asks for a correction" with scenarios {
  with_scene(name_split, () => {
    row = "A2,Mary Jo Baker,{each("\u{202f}", "\u{200b}")},"
    expect load_text("{split_header}{row},stuck\n")
      == CommandResult { stdout: "corrected 1, passed over 0, out of date 0\n" }
    expect row_of("A2") == "{row},corrected"
  })
}

table Gap        | text: Str {
  space          | " "
  tab            | "\t"
  no_break_space | "\u{a0}"
}

fn spaces(gaps: [Gap]) -> Text { gaps.map(gap => gap.text).join("") }

test "a stuck row that looks empty changes nothing, whatever the columns' types" (
  first: List<Gap>,
  second: List<Gap>,
  kinds: (Kind, Kind),
) with scenarios {
  with_empty_machine(() => {
    _ = output("init pi:text")
    _ = output("put A1 pi=UNICEF")
    _ = output("migrate split pi first:{kinds.0.name} last:{kinds.1.name} --on ' '")
    before = saved_files()
    expect load_text("{split_header}A1,UNICEF,{spaces(first)},{spaces(second)},stuck\n")
      == CommandResult { stdout: "corrected 0, passed over 1, out of date 0\n" }
    expect saved_files() == before
  })
}

test "a row that's set, or has anything else in it, keeps its spaces" (gaps: List<Gap>)
    with scenarios {
  with_scene(name_split, () => {
    gap = spaces(gaps)
    (blank, filled) = ("A2,Mary Jo Baker,{gap},", "A3,UNICEF,{gap},{gap}à{gap}")
    expect load_text("{split_header}{blank},set\n{filled},stuck\n")
      == CommandResult { stdout: "corrected 2, passed over 0, out of date 0\n" }
    expect row_of("A2") == "{blank},corrected"
    expect row_of("A3") == "{filled},corrected"
  })
}
