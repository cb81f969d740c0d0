# Notes

## Open questions
The spec leaves these to the builder. Each has an answer for now, which the owner may want to change.
- **When is rollback refused?** From the switch on. After it, an edit may hold what the old layout
  has no place for, so going back could lose it.
- **Should an edit that won't convert be refused during a migration?** It's accepted, since the
  office can't stop editing. Its record is named, and holds off the switch like any other.
- **Whose way of writing amounts and dates?** Amounts are dollars and cents, as in $1,200.50. Dates
  are only read as 2027-03-04, since 03/04/2027 could be either of two days.

## Rules that must always hold
1. An edit that was acknowledged is never lost, whenever the process is killed or the power fails.
2. Backfill never replaces my newer edit with a stale value.
3. No value changes its meaning in a migration. If one can't be converted, I'm told which record it's
   in, and the switch waits until it's fixed.
4. Until the switch, I can read and write in the old layout as if there were no migration.
5. A migration that was interrupted can always be resumed, or rolled back until the switch, and a
   rollback keeps every edit.
6. A damaged file is reported, and is never passed off as fewer or different records.
