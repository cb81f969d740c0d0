# Notes

## Rules that must always hold
1. An edit or a correction that was acknowledged is never lost, whenever the process is killed or the
   power fails. A correction also survives backfill and compaction, until it's replaced or dropped.
2. Backfill never replaces my newer edit with a stale value.
3. No value changes its meaning in a migration, unless I correct it by hand. So a slash date doesn't
   convert unless I've given an order and it's a real day in that order, and a split on `,` or `-` never
   turns a value that reads as one number into other numbers.
4. If a value can't be converted, I'm told which record it's in, and the switch waits until it's fixed
   or corrected.
5. Until the switch, I can read and write in the old layout as if there were no migration.
6. A migration that was interrupted can always be resumed, or rolled back until the switch, and a
   rollback keeps every edit.
7. The switch gives every record exactly the values that a review just before it shows.
8. A correction is never applied to a source value other than the one it was made for.
9. A command that's given a migration's number never changes another migration.
10. A damaged file is reported, and is never passed off as fewer or different records.
11. A folder that an earlier version wrote opens with exactly the records that it had, even if it has
    switched a split that cut a number.

## Other rules
### Settled by the owner
- An edit that won't convert is accepted during a migration. Its record is named, and holds off the switch.
- An earlier version doesn't have to read a folder that this one has written, and may call it damaged.
- Separators that overlap don't hold off the switch. They're found from the left, so `1---2` on `--`
  gives `1` and `-2`.
- Neither `list` nor a review guards against spreadsheet formulas, so that they read back exactly.
- `import` takes any id, even one with a NUL in it, which no command line can name.
- The files don't have to stand up to someone who replaces them on purpose, so a log that's forged with
  good checksums may make commands panic.
- `migrate load` only refuses a review from an earlier migration if its header differs. Its rows are
  checked against the records and types as they are now.
- A loaded row replaces a correction that a colleague has made since the review.

### Records
- `put` and `import` add a record if its id is new, and otherwise set only the fields that they name.
  `NAME=` makes a field blank.
- An import is refused whole if a row is bad, an id appears twice, or its header names a column that isn't
  there, even with no rows. A good header alone imports 0 records.
- Ids and column names are compared exactly. No column may be called `id`, or have `:` or `=` in its name.
- `list` and a review print values exactly, with the same quoting, in byte order of id. `get` and `status`
  replace control characters.
- Counts are printed with commas, as in `corrected 1,530`.

### Migrations
- One migration runs at a time. One that's rolled back stops its `migrate run` with exit code 1.
- The N of `--migration` is written in digits alone, so `+1` and `1,000` exit with 2.
- `migrate run` stops after a step whose line can't be printed, and can be run again.
- Before the switch, new columns are only seen in a review, and only set by a correction. A retype or a
  split then takes its source's place, and an added column comes last.
- `--fill` goes to every record that exists at the switch. It isn't a default for later ones.
- A conversion keeps the value and not its spelling, so `$1,200.5` becomes `1200.50`.
- A split works on a value as `list` prints it.
- Where the rule on one number applies, it's the reason that's given, even for a value such as `75`, which
  also has the wrong number of parts.

### Slash dates
- `migrate dates` is refused unless a retype to date, or a split with a date, is under way. It prints
  nothing, even if records become stuck, and changes neither the stage nor the progress.
- A slash date is one or two digits, a slash, one or two digits, a slash and a four-digit year, with
  nothing around it. The digits are 0 to 9. In a split, each part that goes to a date column may be one.
- An order also holds for source values that are edited later, and can't be taken away. `status` shows it
  just after the progress.

### Reviews and corrections
- `migrate review`, `correct`, `uncorrect` and `load` are refused unless a retype or a split is under way.
- Any record may be corrected, and no command then says that it won't convert. A correction names each new
  column once and no other, its values are read as `put` reads them, and it replaces an earlier one.
  `uncorrect` is refused if there's none.
- An edit that gives the source value in another spelling, such as `$5` for the amount `5.00`, keeps the
  record's correction. A correction that was dropped doesn't come back if its source value does.
- A delete drops the record's correction, and a rollback drops them all, without naming any.
- A loaded row is out of date if its record is gone, or its old cell isn't exactly what `list` would print.
- A `converts` or `corrected` row that's out of date is passed over without being named. So is one whose
  new cells are all empty while its record is stuck, since that's what a review shows.
- A load is refused whole if its header isn't the review's, in the same order, a row is malformed or has
  no id, an id appears twice, a result is unknown, or a row asks for a value that doesn't fit, even if
  that row is out of date.

### Files
- Old and deleted values stay in the log until `compact`, which holds other commands up while it writes.
- A write compacts the log first if the one before it was cut short between saving and being
  acknowledged, or if `awards.end` was deleted. So it needs room for a second copy of the records.
- A damaged log is never repaired or written over. Restore the whole folder from a backup, or delete
  `awards.end` to accept a log that has lost its last transactions, or that came from elsewhere.
- Another log in place of the current one is only noticed once this version has written to the folder.
- A damaged `awards.end` stops every command too, and can be deleted. One that's left without its log
  means that the log was lost, so even `init` exits with 3 until it's deleted.
