# awards

`awards` keeps a grants office's award records in a folder, and changes their columns while people go on
reading and editing them. Such a change is a *migration*, which adds a column, splits one into several or
changes a column's type. Any command may be killed at any moment. Afterward the migration can be resumed
or rolled back, and every edit that was acknowledged is still there.

## Getting started
Build the program with `stet build -o tmp/awards`, and put the folder `tmp` on your PATH. Each example on
this page makes its own *register*, which is a folder of records, so you can run any of them in an empty
folder. This one turns a column of text into money, tries a split and rolls it back, and adds a column.

```sh
awards db init recipient:text amount:text awarded:date
awards db put A1 'recipient=Lee, Ann' 'amount=$1,200.50' awarded=2027-01-04
awards db put A2 'recipient=Roy, Bo' amount=TBD

awards db migrate retype amount:money
awards db migrate run      # exits with 4, and says that A2's "TBD" isn't an amount
awards db put A2 amount=800
awards db migrate run      # prints: switched

awards db migrate split recipient last:text first:text --on ', '
awards db migrate run --no-switch    # prints: ready to switch
awards db migrate rollback           # prints: rolled back

awards db migrate add state:text --fill open
awards db migrate run
awards db compact
awards db list             # prints: A2,"Roy, Bo",800.00,,open
```

A column holds `text`, an `integer`, `money` in dollars and cents, or a `date` that's written as
`2027-03-04`. Besides the commands above, `get` prints a record, `delete` removes one, `import` reads CSV
as `list` prints it, and `status` shows the columns and the migrations. Each command has `--help`, and any
number of them may run at once.

| Exit code | Meaning |
|-|-|
| 0 | Done. A change is on the disk, and so *acknowledged*. |
| 1 | Refused, and nothing changed. |
| 2 | The command line is wrong. |
| 3 | A file is damaged or couldn't be used, or output was lost. The change was made whole or not at all. |
| 4 | The switch is held off by the records that are named. |
| 141 | The reader of the output went away, as after `\| head`. Otherwise like 3. |

## Migrations
`migrate add`, `retype` or `split` begins a migration. `migrate run` takes it through the stages from
wherever it stands, and `migrate step` takes just one stage or batch. It ends with the *switch*, when the
new columns take over. Rollback is refused from then on, since a later edit may hold something that the old
layout has no place for.

| Stage | The new columns | Reads and writes use | Rollback |
|-|-|-|-|
| hidden | exist, unseen | the old layout | allowed |
| mirrored | are kept current by every write | the old layout | allowed |
| backfilling | are also filled in for older records, in batches | the old layout | allowed |
| switched | have taken over | the new layout | refused |

Nothing is rounded, trimmed or guessed. A value that doesn't convert holds off the switch until its
record is edited, corrected or deleted. `status` lists those that have been found so far, and
`migrate review --stuck` lists them all. Any column may be blank, and stays so.

| To | Converts | Doesn't |
|-|-|-|
| `text` | anything | |
| `integer` (64 bits) | `1200`, `-1,200`, money with no cents | `007`, `1,20`, `12.50` |
| `money` | `1200`, `1200.5`, `$1,200.50`, an integer that fits | `1.005`, `12,50`, `€5` |
| `date` | `2027-03-04`, and `3/4/2027` if an order is set | `3/4/2027` with no order, `3/4/27`, `2027-02-29` |
| a split | exactly one part for each new column, each of its column's type | more parts, or fewer, or one number (see below) |

### The rule on one number
If a split's separator is exactly `,` or `-`, and any new column is `integer` or `money`, a value that `put`
would accept whole as an integer or an amount is stuck, because it *reads as one number*. So `$1,200`,
`500,250` and `-50` are stuck, while `1200,800`, `10-20` and blanks convert. If you did mean two numbers,
correct the record. The rule also holds for a split that an earlier version began or backfilled.

The rule has limits, so review a split before you switch it.
- It doesn't cover `.` or any other separator. On `.`, `1200.50` gives 1200 and 50.
- It doesn't cover a split with no number among its new columns. Into two texts, `$1,200` gives `$1` and `200`.
- It doesn't see a number that `put` refuses, such as `12,50`, `€1,200` or one with a space around it.
- It doesn't see a number that's only part of a value. Into three columns, `Lee,1,200` gives `Lee`, 1 and 200.
- It doesn't undo a split that has already switched.

## Resuming safely
To resume a migration, run it again. By themselves, `migrate run`, `step` and `rollback` act on whichever
migration is latest. So if yours ended just before a kill, repeating the command could switch or roll back
one that a colleague has begun since. To be safe, give them your migration's number every time.

```sh
awards fees init amount:text
awards fees put A1 amount=800
awards fees migrate retype amount:money
awards fees status                       # prints: migration 1: retype amount to money (under way)
awards fees migrate run --migration 1    # If this is killed, repeat just this line.
awards fees migrate run --migration 1    # prints: already switched
```

A number that no migration has exits with 1, and anything but a positive whole number exits with 2. With or
without a number, these commands change nothing if their migration has ended.

| The migration | `run` or `step` | `rollback` |
|-|-|-|
| has switched | prints `already switched`, and exits with 0 | exits with 1 |
| was rolled back | exits with 1 | prints `rolled back`, and exits with 0 |

## Dates with slashes
At any stage of a retype to date, or of a split with a date among its new columns, you can say how the
source values write their slash dates. The order `mdy` puts the month first, and `dmy` puts the day first.

```sh
awards dated init awarded:text
awards dated put A1 awarded=3/4/2027
awards dated migrate retype awarded:date
awards dated migrate dates mdy
awards dated migrate review      # prints: A1,3/4/2027,2027-03-04,converts
awards dated migrate dates dmy
awards dated migrate review      # prints: A1,3/4/2027,2027-04-03,converts
```

The year has to have four digits, and the day has to exist in that order, so by `mdy`, `13/4/2027` is
stuck. Giving an order again replaces it at once for every record, even those that backfill has passed, and
keeps your corrections. `status` shows the order, which ends with its migration. A value that you type or
load for a date column still has to be written as `2027-03-04`, even in a correction.

## Reviewing and correcting
At any stage of a retype or a split, a *review* shows what the switch would give each record. If that's
wrong, or the record is stuck, you can supply your own values, which is a *correction*.

```sh
awards people init pi:text
awards people put A1 'pi=Ann Lee'
awards people put A2 'pi=Mary Jo Baker'
awards people put A3 'pi=Food Bank'
awards people migrate split pi first:text last:text --on ' '
awards people migrate review > review.csv    # Add --stuck for just the stuck rows.
cat review.csv
# prints: id,old:pi,new:first,new:last,result
# prints: A1,Ann Lee,Ann,Lee,converts
# prints: A2,Mary Jo Baker,,,stuck
# prints: A3,Food Bank,Food,Bank,converts

# You would usually make these two edits in a spreadsheet.
sed 's/,,,stuck/,Mary Jo,Baker,stuck/; s/Food,Bank,converts/,Food Bank,set/' review.csv > edited.csv
awards people migrate load edited.csv        # prints: corrected 2, passed over 1, out of date 0

# You can also make or drop one correction at a time.
awards people migrate correct A1 first=Anne last=Lee
awards people migrate uncorrect A1
awards people migrate run                    # prints: switched
```

Fill in the new cells of the `stuck` rows. To change any other row, **also change its result to `set`**,
or it's passed over. Rows may be left out or reordered. Leave the header and the old cells exactly as
they are, so have a spreadsheet open every column as text. A `stuck` row whose new cells hold nothing but
spaces, tabs or no-break spaces is passed over too. No value is trimmed.

`load` names a `converts` or `corrected` row whose old cell is current, but whose new cells aren't what a
review would show now. Another spelling of the same value isn't a difference, but a value that doesn't fit
is. The row is still passed over. So to restore your corrections after a rollback, mark their rows `set`.

A correction is for the source value that its record has when it's made. `load` skips and names a row
whose record has since gone or has another source value, and an edit that changes that value later drops
the correction and says so. NOTES.md has the finer rules.

## Files
The folder holds `awards.log`, which is a snapshot followed by checksummed transactions, and
`awards.end`, a checksummed note of which log that is and how much of it has been acknowledged.
src/frames.stet and src/store.stet describe them. The log grows until `compact` is run.

Each command reads the whole log into memory. A read or an edit takes about 0.03 s with 100,000
records, and 0.5 s and 460 MB with a million. A review of a million records takes about 1 s, and loading
a million corrections 2.5 s and 1.2 GB. Other commands wait while a load is checked and saved, and
while `migrate dates` converts again the records that were already converted. For a million, that takes
about 1.5 s and adds 20 MB to the log.

## Limits
- Back up by making a true copy of the folder while nothing is writing to it. Never use hard links, since
  a change to either folder would reach the other. A copy that's made during a write may be called damaged.
- Run `compact` after a switch, since each finished migration slows every command until then.
- A command that's suspended, as by Ctrl-Z, can hold up all the others, even those that only read.
- `import` can't detect a file that was cut short in its last cell, a second header among the rows, or an
  old sheet whose column name a split has since reused. It saves them as they are, if their values fit.
- A correction keeps its date when the date order changes, even if you took that date from a review.
- A split on `.` can cut an amount in two, since [the rule on one number](#the-rule-on-one-number) doesn't
  cover it.
- In the new cells of a `stuck` row, any character but a space, a tab or a no-break space (U+00A0) asks
  for a correction, even an invisible one.

## What's proved, and what's tested
What's proved holds for every input, while what's tested has only been tried on some. The proofs don't rule
out a panic or a hang, except where this page says so. They're about the engine, so it's only tested that
each command makes the right request of it, and prints the right answer.

`stet prove --list-claims` lists the claims, and `stet test --scripts` runs the tests.

### Conversions
These are proved in src/values.stet and src/plans.stet:
- Each converted value has its column's type, and a retype never blanks a value.
- Text that becomes a number has the value that its sign, digits and point spell. Text and dashed dates are
  kept to the letter. An added column holds what its fill means.
- Between whole numbers and money, every cent is kept. Money converts to a whole number exactly if it has
  no cents, and a whole number converts to money exactly if it fits.
- Blanks and retypes to text always convert. So does a number that's written as `list` would print it in
  the new column. A whole number is accepted exactly if it's written plainly or with commas in threes.
- A split's parts make up all of its source's text, and each column holds what its own part means.
- A split on `,` or `-` never makes a number out of a value that a put would accept whole as one. A split is
  only stuck on that rule, on the wrong number of parts, or on a part that doesn't fit.
- Source text with a slash in it becomes a date exactly if there's an order and the text is a real day in
  that order, and it becomes that day. An order affects nothing else. With no order, source text is read
  just as a put reads it.

These are only tested:
- A date never becomes a number, and a number never becomes a date.
- Commas and `$` may only stand in the usual places in an amount. So `12,50` is refused, while `$1,200.5`
  and `1200` are accepted.
- The right dashed dates are accepted.

### Edits and migrations
These are proved of a register in memory, in src/register.stet:
- A new register is *sound*, every request keeps it so, and none makes a sound one panic. In a sound
  register, every record fits its columns, and every correction belongs to a record and fits the new
  columns. Once a record's new columns are filled, they hold the conversion of its latest edit, unless the
  rule on one number has it stuck whatever they hold.
- At every stage, a put is accepted exactly if it has an id and its fields suit the visible columns. It sets
  the fields that it names and no others. A delete is accepted exactly if the record exists, and removes
  it. Neither changes another record.
- A refused request changes nothing. Apart from edits and the switch, no request changes a record or a
  visible column.
- After backfill, either the switch happens, or it names exactly the records that won't convert and aren't
  corrected, each with its problem.
- The switch keeps every record. It gives the record its correction, or else converts the value in the
  column that was named, and it leaves the other columns as they were.
- No switch of a split on `,` or `-` makes other numbers out of one, except by a correction. That holds
  whichever version's rules did the backfill, so long as its values have their columns' types.
- Rollback is accepted exactly while a migration is under way, and the switch ends that.
- A date order is accepted exactly during a retype to date or a split with a date. It also applies to the
  records that are already converted, and backfill loses no progress.
- A migration begins with no order, and only giving one changes that. An order has no effect on what a put
  or a correction accepts.
- No register is made, and no migration begins, that would give two columns one name.

Which other migrations may begin is only tested.

### Reviews and corrections
These are proved of a register in memory, in src/register.stet, src/proofs/register.stet and src/reviews.stet:
- At every stage, a review works out each record's correction, or else the conversion of what it holds now.
  The switch gives every record the values that a review works out just before it.
- A correction is accepted exactly if a retype or a split is under way, its record exists, and it gives each
  new column one value that fits and names no other column. It then holds what those values mean.
- No request leaves a correction on a record whose source value it changed.
- A correction stays as it is until it's replaced or uncorrected, its source value changes, its record is
  deleted or its migration ends. Only a request to correct makes one, and a new migration has none.
- A loaded row that asks for a correction only gets one if its old cell is its record's source value.
  Otherwise it's listed as out of date.

These are only tested:
- A review prints the values that it worked out.
- A load reads its file rightly, refuses a bad one, tells which rows ask for a correction, and names the
  right ones among the others.
- No edit comes between checking a load's rows and saving them.

### Runs
These are proved in src/runner.stet, src/proofs/runner.stet and src/main.stet:
- From any stage, a run in memory comes to an end. It switches, stops ready to switch with `--no-switch`, or
  names the stuck records. That holds whatever is put, deleted or corrected between its steps, and whatever
  date orders are given, so long as those changes stop some time.
- A run or a step only makes requests while the migration with its number is under way, and so does a
  rollback that's given a number. Each switch and rollback is recorded, so no number passes to another
  migration.
- No command asks for a switch but `migrate step`, and `migrate run` without `--no-switch`.

These are only tested:
- The command's own loop ends as the one in memory does, and `--migration` supplies the number.
- No other command comes between choosing a step's requests and saving them.

### The log
These are proved in src/store.stet and src/frames.stet:
- If a log holds a snapshot, the transactions since, and at most a torn end, reading it gives the register
  that the last writer had. So it's sound if the snapshot was. The same goes for a running command that
  catches up. This supposes that each writer started from what the one before it left, and had the same
  conversion rules as the reader.
- A write saves the changes that it has just made. It only succeeds once they're synced and `awards.end`
  has been saved durably after them. Only the store changes files.
- `awards.end` reads back as it was saved. A log that it names passes its check exactly if it reaches the
  acknowledged end. Zeros after the last whole transaction are read as a write that was cut short, and the
  log still has to pass that check.
- Compaction checks the old log first, and the snapshot that it makes is well formed.

Every read checks the log's checksums, its salt and length against `awards.end`, and that file's own
checksum. Saved conversions aren't worked out again, so a log that was forged with good checksums is
believed. So is one from a copy of the folder, if it's at least as long and neither has been compacted since
the copy was made.

The proofs stop at the disk, so these are only tested:
- The lock keeps writers apart, each transaction is added and acknowledged at the right offset, and the
  file then holds what was written. The rest of compaction works.
- Acknowledged edits last, and a migration resumes or rolls back, under simulated kills, power cuts, disk
  faults and races (src/faults.tests), runs of disk errors (src/store.tests) and real kills (test/kills.py).
- Acknowledged corrections last through compaction, kills and power cuts. A load or a change of date order
  is saved whole or not at all, and can race other commands (src/faults.tests, test/kills.py).
- A changed, zeroed, shortened, older or missing log is reported, and so is a changed `awards.end`.
- Folders from earlier versions open with the records that they had, even after a split that cut a number
  (src/old_folders.tests).

### The whole program
These are only tested:
- A migration gives the same records and reviews as a plain model that converts them all at once, both in
  memory and through two stores that compact and restart (src/model.tests).
- The command line and CSV are read rightly, and every command works on a million records (test/large*.sh).
- The examples on this page run as shown (test/readme.py).
