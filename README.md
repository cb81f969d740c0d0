# awards

A storage engine for grant award records that adds, splits and retypes columns while people go on
reading and writing. Any command may be killed at any moment. Afterward a migration can be resumed or
rolled back, with every acknowledged edit intact.

Build it with `stet build -o tmp/awards`, and put that on your PATH. Then, in an empty folder:

```sh
awards db init recipient:text amount:text awarded:date
awards db put A1 'recipient=Lee, Ann' 'amount=$1,200.50' awarded=2027-01-04
awards db put A2 'recipient=Roy, Bo' amount=TBD

awards db migrate retype amount:money
awards db migrate run      # exits with 4: record A2 won't convert: "TBD" isn't an amount ...
awards db put A2 amount=800
awards db migrate run      # switched

awards db migrate split recipient last:text first:text --on ', '
awards db migrate run --no-switch
awards db migrate rollback

awards db migrate add state:text --fill open
awards db migrate run
awards db list
```

The other commands are `get`, `delete`, `import` (CSV, as `list` prints it), `status`, `compact` and
`migrate step`, and each has `--help`. Any number of commands may run at once.

| Exit code | Meaning |
|-|-|
| 0 | Done. A change is on the disk, and so *acknowledged*. |
| 1 | Refused, and nothing changed. |
| 2 | The command line is wrong. |
| 3 | A file is damaged or couldn't be used, or output was lost. The change was made whole or not at all. |
| 4 | The switch is held off by the records that are named. |
| 141 | The reader of the output went away, as after `\| head`. Otherwise like 3. |

## Migrations
`migrate add`, `retype` or `split` begins one. `migrate run` takes it through the stages from wherever
it stands. `migrate step` takes one stage or batch.

| Stage | The new columns | Reads and writes use | Rollback |
|-|-|-|-|
| hidden | exist, unseen | the old layout | allowed |
| mirrored | are kept current by every write | the old layout | allowed |
| backfilling | are also filled in for older records, in batches | the old layout | allowed |
| switched | have taken over | the new layout | refused |

Nothing is rounded, trimmed or guessed. A value that doesn't convert holds off the switch until its
record is edited, corrected or deleted. `status` lists those that have been found so far, and
`migrate review --stuck` lists them all. Any column may be blank, and stays so.

| To | Converts | Doesn't |
|-|-|-|
| `text` | anything | |
| `integer` (64 bits) | `1200`, `-1,200`, money with no cents | `007`, `1,20`, `12.50` |
| `money` | `1200`, `1200.5`, `$1,200.50`, an integer that fits | `1.005`, `12,50`, `€5` |
| `date` | `2027-03-04`, and `3/4/2027` if an order is set | `3/4/2027` with no order, `3/4/27`, `2027-02-29` |
| a split | exactly one part for each new column, each of its column's type | more parts, or fewer, or one number (see below) |

If a split's separator is exactly `,` or `-`, and any new column is `integer` or `money`, a value that `put`
would accept whole as an integer or an amount is stuck, because it *reads as one number*. So `$1,200`,
`500,250` and `-50` are stuck, while `1200,800`, `10-20` and blanks convert. If you did mean two numbers,
correct the record. The rule also holds for a split that an earlier version began or backfilled.

It has limits, so review a split before you switch it. It doesn't cover:
- Any other separator. On `.`, `1200.50` gives 1200 and 50.
- A split with no number among its new columns. Into two texts, `$1,200` gives `$1` and `200`.
- A number that `put` refuses, such as `12,50` or `€1,200`, or one with a space before or after it.
- A number that's only part of a value. Into three columns, `Lee,1,200` gives `Lee`, 1 and 200.
- A split that has already switched. Its records stay as they are.

## Resuming safely
By themselves, `migrate run`, `step` and `rollback` act on whichever migration is latest. So if yours ended
just before a kill, repeating the command could switch or roll back one that a colleague has begun since.
To be safe, give them your migration's number, the first time and every time after.

```sh
awards db migrate retype amount:money
awards db status                        # migration 1: retype amount to money (under way)
awards db migrate run --migration 1     # if it's killed, repeat just this line
```

If that migration has ended, they change nothing. A number that no migration has exits with 1, and anything
but a positive whole number with 2.

| The migration | `run` or `step` | `rollback` |
|-|-|-|
| has switched | prints `already switched`, and exits with 0 | exits with 1 |
| was rolled back | exits with 1 | prints `rolled back`, and exits with 0 |

## Dates with slashes
At any stage of a retype to date, or of a split with a date among its new columns, you can say how the
source values write their slash dates.

```sh
awards db migrate retype awarded:date
awards db migrate dates mdy      # 3/4/2027 and 03/04/2027 become 2027-03-04. By dmy, 2027-04-03.
awards db migrate review
```

The year has to have four digits, and the day has to exist in that order, so by `mdy`, `13/4/2027` is
stuck. Giving an order again replaces it for every record, even those that backfill has passed, and keeps
your corrections. `status` shows the order, which ends with its migration. A value that you type or load
for a date column still has to be written as `2027-03-04`.

## Reviewing and correcting
At any stage of a retype or a split, you can see what the switch would do, and supply your own values.

```sh
awards db migrate split pi first:text last:text --on ' '
awards db migrate review > review.csv      # or --stuck, for just the stuck rows
```
```csv
id,old:pi,new:first,new:last,result
A1,Ann Lee,Ann,Lee,converts
A2,Mary Jo Baker,,,stuck
A3,Food Bank,Food,Bank,converts
```

Fill in the new cells of the `stuck` rows. To change any other row, **also change its result to `set`**,
or it's passed over. Rows may be left out or reordered. Leave the header and the old cells exactly as
they are, so have a spreadsheet open every column as text. A `stuck` row whose new cells hold nothing but
spaces, tabs or no-break spaces is passed over too. No value is trimmed.

```sh
awards db migrate load review.csv          # corrected 2, passed over 1, out of date 0
awards db migrate correct A2 'first=Mary Jo' last=Baker    # or one record at a time
awards db migrate uncorrect A3
```

`load` names a `converts` or `corrected` row whose old cell is current, but whose new cells aren't what a
review would show now. Another spelling of the same value is no difference, and a value that doesn't fit is
one. The row is still passed over. So to restore your corrections after a rollback, mark their rows `set`.

A correction is for the source value that its record has when it's made. `load` skips and names a row
whose record has since gone or has another source value, and an edit that changes that value later drops
the correction and says so. NOTES.md has the rules in full.

## Files
The folder holds `awards.log`, which is a snapshot followed by checksummed transactions, and
`awards.end`, a checksummed note of which log that is and how much of it has been acknowledged.
src/frames.stet and src/store.stet describe them. The log grows until `compact` is run.

Each command reads the whole log into memory. A read or an edit takes about 0.03 s with 100,000
records, and 0.5 s and 460 MB with a million. A review of a million records takes about 1 s, and loading
a million corrections 2.5 s and 1.2 GB. Other commands wait while a load is checked and saved, and
while `migrate dates` converts again the records that were already converted. For a million, that takes
about 1.5 s and adds 20 MB to the log.

## Limits
- Back up by making a true copy of the folder while nothing is writing to it. Never use hard links, since
  a change to either folder would reach the other. A copy that's made during a write may be called damaged.
- Run `compact` after a switch, since each finished migration slows every command until then.
- A command that's suspended, as by Ctrl-Z, can hold up all the others, even those that only read.
- `import` can't detect a file that was cut short in its last cell, a second header among the rows, or an
  old sheet whose column name a split has since reused. It saves them as they are, if their values fit.
- A correction keeps its date when the date order changes, even if you took that date from a review.
- The rule on one number doesn't cover `.`, so a split on it turns `1200.50` into 1200 and 50.
- In the new cells of a `stuck` row, any character but a space, a tab or a no-break space (U+00A0) asks
  for a correction, even an invisible one.

## What's proved, and what's tested
`stet prove --list-claims` lists the claims. They don't rule out a panic or a hang, unless one says so.
That each command makes the right request, and prints the right answer, is only tested.

**Conversions** (src/values.stet, src/plans.stet)
- Each converted value has its column's type, and a retype never blanks a value. Text that becomes a
  number has the value that its sign, digits and point spell. Text and dashed dates are kept to the
  letter, and between whole numbers and money every cent is kept. An added column holds what its fill means.
  That a date never becomes a number, or a number a date, is only tested.
- A split's parts make up all of its source's text, and each column holds what its own part means.
- Blanks and retypes to text always convert, and so does a number that's written as `list` would print
  it in the new column. Money converts to a whole number exactly if it has no cents, and back if it
  fits. A split is only stuck on the wrong number of parts, one that doesn't fit, or the rule on one number.
- A split on `,` or `-` never makes a number out of a value that a put would accept whole as one.
- A whole number is accepted exactly if it's written plainly or with commas in threes. For money, the
  proof passes over commas and `$`, so where those may stand is only tested: that `12,50` is refused,
  and that `$1,200.5` and `1200` are accepted. Which dashed dates are accepted is only tested too.
- Source text with a slash in it becomes a date exactly if there's an order and the text is a real day in
  that order, and it becomes that day. An order only affects slash dates. With no order, source text is
  read just as a put reads it.

**Requests, in memory** (src/register.stet). A register is *sound* if every record fits its columns, and
its new columns, once filled, hold the conversion of its latest edit and never a stale one, unless the rule
on one number has it stuck whatever they hold. Corrections are kept beside those, and each belongs to a
record and fits the new columns.
- A new register is sound, every request keeps it so, and none makes a sound one panic.
- At every stage, a put is accepted exactly if it has an id and its fields suit the visible columns,
  and a delete if the record exists. A put sets the fields that it names and no others, and a delete
  removes the record. Neither changes another record, and a refused request changes nothing.
- Beginning, advancing, backfilling, correcting, giving a date order and rolling back change no record
  and no visible column.
- A date order is accepted exactly during a retype to date or a split with a date. It also applies to the
  records that are already converted, and backfill loses no progress. A migration begins with no order,
  and only giving one changes that. An order has no effect on what a put or a correction accepts.
- After backfill, either the switch happens or it names exactly the records that won't convert and
  aren't corrected, each with its problem. It keeps every record, gives it its correction or else converts
  the value in the column that was named, and leaves the other columns as they were.
- No switch of a split on `,` or `-` makes other numbers out of one, except by a correction. That holds
  whichever version's rules did the backfill, so long as its values have their columns' types.
- Rollback is accepted exactly while a migration is under way, and the switch ends that.
- No register is made, and no plan begins, that would give two columns one name. Which other plans
  may begin is only tested.

**Reviews and corrections, in memory** (src/register.stet, src/proofs/register.stet, src/reviews.stet)
- The switch gives every record the values that a review works out for it just before. At every stage
  those are its correction, or else the conversion of what it holds now. Printing them is only tested.
- A correction is accepted exactly during a retype or a split, if its record exists and it gives each new
  column one value that fits, and names no other. It then holds what those values mean.
- No request leaves a correction on a record whose source value it changed.
- A correction stays as it is until it's replaced or uncorrected, its source value changes, its record is
  deleted or its migration ends. Only `correct` makes one, and a new migration has none.
- A loaded row that asks for a correction only gets one if its old cell is its record's source value.
  Otherwise it's listed as out of date. Reading the file, which rows ask, which of the others are named,
  which files are refused, and that no edit comes between checking the rows and saving them, are only tested.

**Runs** (src/runner.stet, src/proofs/runner.stet)
- From any stage, a run comes to an end: at the switch, ready for it with `--no-switch`, or
  naming the stuck records. That holds whatever is put, deleted or corrected between its steps, and
  whatever date orders are given, if those changes stop some time. It's proved of a loop in memory, and
  the command's own loop is only tested.
- A run or a step only makes requests while the migration with its number is under way, and so does a
  rollback that's given a number. Each switch and rollback is recorded, so no number passes to another
  migration. That `--migration` supplies the number, and that no other command comes between choosing the
  requests and saving them, are only tested.
- No command asks for a switch but `migrate step`, and `migrate run` without `--no-switch`.

**The log** (src/store.stet, src/frames.stet)
- If a file holds a snapshot, the commits since, and at most a torn end, reading it gives the register
  that the last writer had. So it's sound if the snapshot was. The same goes for an open store that
  catches up. This supposes that each writer started from what the one before it left, and had the
  same conversion rules as the reader.
- A commit adds the entries that it has just performed. It only succeeds once they're synced and
  `awards.end` has been saved durably after them, and only the store changes files.
- `awards.end` reads back as it was saved. A log that it names passes its check exactly if it reaches
  the acknowledged end. Zeros after the last whole transaction are read as a write that was cut short,
  and the log still has to pass that check.
- The proofs stop at the disk. That the lock keeps writers apart, that frames are added at the right
  offset and acknowledged at it, and that the file then holds what was written, are only tested.
- Compaction checks the old log first, and the snapshot that it makes is well formed. The rest of
  compaction is only tested.

**Checked on every read:** the log's checksums, its salt and length against `awards.end`, and that
file's own checksum. Saved conversions aren't worked out again, so a log that was forged with good
checksums is believed. So is one from a copy of the folder, if it's at least as long and neither has
been compacted since the copy was made.

**Only tested,** besides what's named above:
- That acknowledged edits last, and that a migration resumes or rolls back, under simulated kills,
  power cuts, disk faults and races (src/faults.tests), under runs of disk errors (src/store.tests),
  and under real kills (test/kills.py).
- That acknowledged corrections last through compaction, kills and power cuts, and that a load is saved
  whole or not at all (src/faults.tests, test/kills.py).
- That a change of date order is saved whole or not at all, and can race other commands (src/faults.tests).
- That a changed, zeroed, shortened, older or missing log is reported, and a changed `awards.end`.
- That a migration gives the same records and reviews as converting them all at once, against a plain
  model, in memory and through two stores that compact and restart (src/model.tests).
- That folders from earlier versions can still be read, with the records that they had, even after a split
  that cut a number (src/samples).
- The command line, what's printed, CSV, and a million records through every command (test/large.sh,
  test/large_review.sh, test/large_dates.sh, test/large_split.sh).
