# Reviews

## 2027-01-06, at a0a7f99
One small bug. No lost edit, wrong conversion or panic was found.

### Bug
**A folder that's named with `/.` at the end can't be used.** No data is harmed.
- Input: `awards db init v:text`, then `awards db/. status`. So too with `get` and `put`.
- Right answer: the status and exit code 0. It's the same, healthy folder, and `db/`, `db/./`, `db/sub/..`
  and, from inside it, `.` all work.
- What it did: exit code 3, which is for a damaged or unusable file, and `awards: "(an invalid path, such
  as one with a name that's empty, . or .., or contains a slash)": the path or the operation is invalid`.

### For the owner to decide
Each of these was seen. None breaks a written rule, but each could hurt a user.
1. **A correction keeps a date that was read in an order since replaced.** Split `3/4/2027;5` into a date
   and an amount under `mdy`. In the review, change just the amount and mark the row `set`. Give
   `migrate dates dmy`, and load it. The record gets 2027-03-04, where an uncorrected one would get
   2027-04-03, and nothing warns. Should such records be named?
2. **A CSV that's cut short in its last cell is imported.** `printf 'id,v\nA1,120000\nA2,340000\n' |
   head -c 11 | awards db import -` sets A1 to `120`, and exits with 0. Should a last row with no line end
   be warned of?
3. **An edited review row is only counted as passed over if it isn't marked `set`.** Changing `6.00` to
   `7.00` in a `corrected` row loads with exit code 0 and corrects nothing. Should the row be named?
4. **`status` shows no stuck record until backfill or a mirrored write has reached it.** With `13/4/2027`,
   just after `migrate retype d:date` and `migrate dates mdy`, it shows none, though `migrate review --stuck`
   does. Should it look at every record?
5. **A run follows its folder's name.** If another folder, whose own migration has the same number, is moved
   into its place during `migrate run`, the run switches that migration, past rollback. Is that within the
   settled rule on replaced files?
6. **Deleting `awards.end` accepts a shortened log without saying what's gone.** With one byte cut off,
   `list` then leaves out the last acknowledged record, and exits with 0. NOTES.md allows it.
7. **A copy that's made of hard links isn't a backup.** After `cp -al db copy`, a delete in one folder removes
   the record from both. Should README.md say how to back up?
8. **A date doesn't split into whole numbers if its month or day is below 10.** 2027-03-04 on `-` is stuck on
   `03`, by the rule that refuses `007`, so most records would need a correction.

### What was tried, on the built program
- 200 random sessions of edits, retypes, splits, date orders, corrections, loads, rollbacks and compactions,
  with each `list` and review compared with a separately written model. All agreed, through 248 switches.
- The edges of amounts, 64-bit numbers, leap days and slash dates. Ids and values with quotes, line breaks,
  control characters, byte-order marks and a review's own words. Malformed CSV, and `list` piped to `import`.
- Both files cut, changed and zeroed at every byte, in mid-migration. All 1,391 cases exited with 3.
- Three writers racing three processes that migrate, compact and roll back, with 3,786 kills. All 10,010
  acknowledged edits were kept. Two writers racing over a torn end, and a writer among twelve readers.
- A linked folder, a linked log, a backup restored during a run, closed and full streams, and a write that
  hit a file size limit. Power cuts weren't tried.
- A million stuck slash dates. A run beside three writers took 18 s, no put took a second, and a change of
  order took 1.5 s. Also 1,000 columns (2,000 rows import in 3.4 s), and a 20 MB value.

### What README.md calls proved
In a scratch copy, these two slips left all 155 claims proved, so README.md now calls both rules only
tested. The committed code has neither.
- A rollback that isn't added to the history, so that a run could go on to switch the next migration.
- A retype that turns every date into the whole number 0.
