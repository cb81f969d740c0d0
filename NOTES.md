# Notes

## Open questions
The spec leaves these to the builder. Each has an answer for now, which the owner may want to change.
- **When is rollback refused?** From the switch on. After it, an edit may hold what the old layout
  has no place for, so going back could lose it.
- **Should an edit that won't convert be refused during a migration?** It's accepted, since the
  office can't stop editing. Its record is named, and holds off the switch like any other.
- **Whose way of writing amounts and dates?** Amounts are dollars and cents, as in $1,200.50. Dates
  are only read as 2027-03-04, since 03/04/2027 could be either of two days.
- **Does an earlier version have to read a folder that this one has written?** It's taken not to. It
  reports this one's `awards.end` as damaged, and reads the log once that file is deleted.
- **Should a value whose separators overlap hold off the switch?** It doesn't. They're found from the
  left, so `1---2` on `--` gives `1` and `-2`, though `1-` and `2` would fit as well.
- **Should `list` guard against spreadsheet formulas?** It doesn't, so that its output imports again
  exactly. A spreadsheet may run a cell that begins with `=`.
- **Should an id that can't be typed be refused?** `import` takes any id. One with a NUL in it can be
  listed and imported again, but no command line can name it to `get` or `delete`.
- **Do the files have to stand up to someone who replaces them on purpose?** They're taken not to. A
  longer log from a copy of the same folder is believed, though it lacks the edits made here since. One
  that's forged with good checksums is believed too, or makes commands panic with exit code 101.

## Rules that must always hold
1. An edit that was acknowledged is never lost, whenever the process is killed or the power fails.
2. Backfill never replaces my newer edit with a stale value.
3. No value changes its meaning in a migration. If one can't be converted, I'm told which record it's
   in, and the switch waits until it's fixed.
4. Until the switch, I can read and write in the old layout as if there were no migration.
5. A migration that was interrupted can always be resumed, or rolled back until the switch, and a
   rollback keeps every edit.
6. A damaged file is reported, and is never passed off as fewer or different records.

## Other rules
- One migration runs at a time. One that's rolled back stops its `migrate run` with exit code 1.
- `migrate run` after the switch, and `migrate rollback` after a rollback, succeed and change nothing,
  so either can be repeated after a kill.
- `migrate run` stops after a step whose line can't be printed, and can be run again.
- `put` and `import` add a record if its id is new, and otherwise set only the fields that they name.
  `NAME=` makes a field blank.
- An import is refused whole if a row is bad or an id appears twice.
- Ids and column names are compared exactly. No column may be called `id`, or have `:` or `=` in its name.
- New columns can't be read or written before the switch. A retype or a split then takes its source's
  place, and an added column comes last.
- `--fill` goes to every record that exists at the switch. It isn't a default for later ones.
- A conversion keeps the value and not its spelling, so `$1,200.5` becomes `1200.50`.
- A split works on a value as `list` prints it.
- A stuck record is fixed in the old layout. If a name has too many parts for a split, reword it, or
  roll back and choose another separator.
- `list` prints values exactly, in byte order of id. `get` and `status` replace control characters.
- Old and deleted values stay in the log until `compact`, which holds other commands up while it writes.
- A write compacts the log first if the one before it was cut short between saving and being
  acknowledged, or if `awards.end` was deleted. So it needs room for a second copy of the records.
- A damaged log is never repaired or written over. Restore the whole folder from a backup, or delete
  `awards.end` to accept a log that has lost its last transactions, or that came from elsewhere.
- Another log in place of the current one is only noticed once this version has written to the folder.
- A damaged `awards.end` stops every command too, and can be deleted. One that's left without its log
  means that the log was lost, so even `init` exits with 3 until it's deleted.
