# Notes

## Open questions
- Should the rule on one number cover the separator `.` too? It doesn't, so `1200.50` splits into 1200 and 50.
- Should other unseen characters in a `stuck` row be passed over? Only U+00A0 is taken for a no-break space,
  so a narrow one (U+202F), a zero-width space or a line break still asks for a correction.

## Rules that must always hold
1. An edit that was acknowledged is never lost, whenever the process is killed or the power fails.
2. Backfill never replaces my newer edit with a stale value.
3. No value changes its meaning in a migration, unless I correct it by hand. If one can't be converted,
   I'm told which record it's in, and the switch waits until it's fixed or corrected.
4. Until the switch, I can read and write in the old layout as if there were no migration.
5. A migration that was interrupted can always be resumed, or rolled back until the switch, and a
   rollback keeps every edit.
6. A damaged file is reported, and is never passed off as fewer or different records.
7. The switch gives every record exactly the values that a review just before it shows.
8. A correction is never applied to a source value other than the one it was made for.
9. An acknowledged correction survives backfill, compaction and kills, until it's replaced or dropped.
10. A slash date is never guessed at. Without an order, or if it isn't a real day in that order, it
    doesn't convert.
11. A migration that's given no order behaves exactly as it would if there were no `migrate dates`.
12. A split on `,` or `-` never turns a value that reads as one number into other numbers, unless I
    correct it by hand.
13. Existing folders still open with exactly the records they had, even where such a split has already
    switched.
14. A command that's given a migration's number never changes another migration.

## Other rules
### Settled by the owner
- Rollback is refused from the switch on, since a later edit may hold what the old layout has no place for.
- An edit that won't convert is accepted during a migration. Its record is named, and holds off the switch.
- Amounts are dollars and cents, as in $1,200.50. Dates are only read as 2027-03-04. The one exception
  is a migration's source values, once `migrate dates` has given their order.
- An earlier version doesn't have to read a folder that this one has written, and may call it damaged.
- Separators that overlap don't hold off the switch. They're found from the left, so `1---2` on `--`
  gives `1` and `-2`.
- `list` doesn't guard against spreadsheet formulas, so that its output imports again exactly.
- `import` takes any id, even one with a NUL in it, which no command line can name.
- The files don't have to stand up to someone who replaces them on purpose. A longer log from a copy of
  the same folder is believed. So is one that's forged with good checksums, or it makes commands panic.
- `migrate load` only refuses a review from an earlier migration if its header differs. So work on a
  review outlasts a rollback, and its rows are checked against the records and types as they are now.
- `migrate load` doesn't skip a record that a colleague has corrected since the review. Only a changed
  source value puts a row out of date, so the row replaces that correction.

### Reviews and corrections
- `migrate review`, `correct`, `uncorrect` and `load` work at every stage of a retype or a split, and
  are refused at any other time.
- A review is quoted and ordered as `list` is, so it doesn't guard against formulas either.
- Any record may be corrected. A correction names each new column once and no other, its values are
  read as `put` reads them, and it replaces an earlier one. `uncorrect` is refused if there's none.
- `migrate correct` is for the source value that the record has at that moment, whatever a review showed.
- A corrected record doesn't hold off the switch, and no command says that it won't convert.
- A `put` or `import` that changes the source value drops the correction for good, and names the record.
  The same value in another spelling, such as `$5` for the amount `5.00`, is no change.
- A delete drops the record's correction, and a rollback drops them all, without naming any.
- A loaded row asks for a correction if its result is `set`, or `stuck` with anything in a new cell but
  spaces, tabs and no-break spaces (U+00A0). It's out of date if its record is gone, or its old cell isn't
  what `list` would print now.
- A `converts` or `corrected` row that's out of date is passed over without being named. So is one whose
  new cells are all empty while its record is stuck, since that's what a review shows.
- A load is refused whole if its header isn't the review's, in the same order, a row is malformed or has
  no id, an id appears twice, a result is unknown, or an asking row has a value that doesn't fit, even
  if that row is out of date.
- A load's counts have commas like the others that are printed, as in `corrected 1,530`.

### Slash dates
- `migrate dates mdy` or `dmy` works at every stage of a retype to date, or of a split with a date among
  its new columns, and is refused at any other time. It prints nothing, even if records become stuck.
- A slash date is one or two digits, a slash, one or two digits, a slash and a four-digit year, with
  nothing around it. The digits are 0 to 9. In a split, each part that goes to a date column may be one.
- The latest order holds at once for every source value, including those that were already converted or
  are edited later. Giving it changes neither the stage nor the progress, and keeps every correction.
- A value that's typed or loaded for a date column, a correction included, is never read as a slash date.
- While an order is set, `status` shows it just after the progress. It can be replaced but not taken
  away, and it ends with its migration.

### The rest
- One migration runs at a time. One that's rolled back stops its `migrate run` with exit code 1.
- `migrate run` after the switch, and `migrate rollback` after a rollback, succeed and change nothing.
  Once another migration has begun, that takes `--migration N`.
- The N of `--migration` is written in digits alone, so `+1` and `1,000` exit with 2.
- `migrate run` stops after a step whose line can't be printed, and can be run again.
- `put` and `import` add a record if its id is new, and otherwise set only the fields that they name.
  `NAME=` makes a field blank.
- An import is refused whole if a row is bad, an id appears twice, or its header names a column that isn't
  there, even with no rows. A good header alone imports 0 records.
- Ids and column names are compared exactly. No column may be called `id`, or have `:` or `=` in its name.
- Before the switch, new columns are only seen in a review, and only set by a correction. A retype or a
  split then takes its source's place, and an added column comes last.
- `--fill` goes to every record that exists at the switch. It isn't a default for later ones.
- A conversion keeps the value and not its spelling, so `$1,200.5` becomes `1200.50`.
- A split works on a value as `list` prints it.
- Where the rule on one number applies, it's the reason that's given, even for a value such as `75`, which
  also has the wrong number of parts.
- `list` prints values exactly, in byte order of id. `get` and `status` replace control characters.
- Old and deleted values stay in the log until `compact`, which holds other commands up while it writes.
- A write compacts the log first if the one before it was cut short between saving and being
  acknowledged, or if `awards.end` was deleted. So it needs room for a second copy of the records.
- A damaged log is never repaired or written over. Restore the whole folder from a backup, or delete
  `awards.end` to accept a log that has lost its last transactions, or that came from elsewhere.
- Another log in place of the current one is only noticed once this version has written to the folder.
- A damaged `awards.end` stops every command too, and can be deleted. One that's left without its log
  means that the log was lost, so even `init` exits with 3 until it's deleted.
