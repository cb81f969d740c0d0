# Reviews

## 2027-01-06, at a0a7f99
One small bug. No lost edit, wrong conversion or panic was found.

### Bug
**A folder that's named with `/.` at the end can't be used.** No data is harmed.
- Input: `awards db init v:text`, then `awards db/. status`. So too with `get` and `put`.
- Right answer: the status and exit code 0. It's the same, healthy folder, and `db/`, `db/./`, `db/sub/..`
  and, from inside it, `.` all work.
- What it did: exit code 3, which is for a damaged or unusable file, and `awards: "(an invalid path, such
  as one with a name that's empty, . or .., or contains a slash)": the path or the operation is invalid`.

### For the owner to decide
Each of these was seen. None breaks a written rule, but each could hurt a user.
1. **A correction keeps a date that was read in an order since replaced.** Split `3/4/2027;5` into a date
   and an amount under `mdy`. In the review, change just the amount and mark the row `set`. Give
   `migrate dates dmy`, and load it. The record gets 2027-03-04, where an uncorrected one would get
   2027-04-03, and nothing warns. Should such records be named?
2. **A CSV that's cut short in its last cell is imported.** `printf 'id,v\nA1,120000\nA2,340000\n' |
   head -c 11 | awards db import -` sets A1 to `120`, and exits with 0. Should a last row with no line end
   be warned of?
3. **An edited review row is only counted as passed over if it isn't marked `set`.** Changing `6.00` to
   `7.00` in a `corrected` row loads with exit code 0 and corrects nothing. Should the row be named?
4. **`status` shows no stuck record until backfill or a mirrored write has reached it.** With `13/4/2027`,
   just after `migrate retype d:date` and `migrate dates mdy`, it shows none, though `migrate review --stuck`
   does. Should it look at every record?
5. **A run follows its folder's name.** If another folder, whose own migration has the same number, is moved
   into its place during `migrate run`, the run switches that migration, past rollback. Is that within the
   settled rule on replaced files?
6. **Deleting `awards.end` accepts a shortened log without saying what's gone.** With one byte cut off,
   `list` then leaves out the last acknowledged record, and exits with 0. NOTES.md allows it.
7. **A copy that's made of hard links isn't a backup.** After `cp -al db copy`, a delete in one folder removes
   the record from both. Should README.md say how to back up?
8. **A date doesn't split into whole numbers if its month or day is below 10.** 2027-03-04 on `-` is stuck on
   `03`, by the rule that refuses `007`, so most records would need a correction.

### What was tried, on the built program
- 200 random sessions of edits, retypes, splits, date orders, corrections, loads, rollbacks and compactions,
  with each `list` and review compared with a separately written model. All agreed, through 248 switches.
- The edges of amounts, 64-bit numbers, leap days and slash dates. Ids and values with quotes, line breaks,
  control characters, byte-order marks and a review's own words. Malformed CSV, and `list` piped to `import`.
- Both files cut, changed and zeroed at every byte, in mid-migration. All 1,391 cases exited with 3.
- Three writers racing three processes that migrate, compact and roll back, with 3,786 kills. All 10,010
  acknowledged edits were kept. Two writers racing over a torn end, and a writer among twelve readers.
- A linked folder, a linked log, a backup restored during a run, closed and full streams, and a write that
  hit a file size limit. Power cuts weren't tried.
- A million stuck slash dates. A run beside three writers took 18 s, no put took a second, and a change of
  order took 1.5 s. Also 1,000 columns (2,000 rows import in 3.4 s), and a 20 MB value.

### What README.md calls proved
In a scratch copy, these two slips left all 155 claims proved, so README.md now calls both rules only
tested. The committed code has neither.
- A rollback that isn't added to the history, so that a run could go on to switch the next migration.
- A retype that turns every date into the whole number 0.

## 2027-01-06, second review, at e629d92
No new bug. The one above, with `db/.`, is still there. This review looked where the first didn't, and
didn't go through what README.md calls proved.

### For the owner to decide
Each of these was seen, and none breaks a written rule. The numbers go on from the list above. Cases 9
to 13 can leave a wrong value or record, with exit code 0 and no warning.

9. **A split can cut a single number in two.** Split on `,` into two amounts, `$1,200` becomes 1.00 and
   200.00. Split on `-` into two whole numbers, as for `10-20`, `-50` becomes a blank and 50. Both switch.
   Should a value that reads as one number hold off such a split?
10. **A saved review doesn't bring corrections back after a rollback.** Correct `Food Bank` to a blank
    first name and the last name `Food Bank`. Save a review, roll back, begin the same split and load the
    review. The row says `corrected`, so it's passed over, and the switch gives `Food` and `Bank`. NOTES.md
    says that work on a review outlasts a rollback. Should such a row be loaded, or named?
11. **One stray space in a stuck row erases its value.** Loading `A1,Mary Jo Baker, ,,stuck` counts as a
    correction, and after the switch the name is a space and a blank. NOTES.md allows it. Should a row
    whose new cells are only spaces have to be marked `set`?
12. **A write that was meant for the old layout is accepted if a split reuses its source's name.** Save a
    `list`, split `name` into `name` and `last` on a space, switch, and import the saved file. `Ann Lee`
    now has the name `Ann Lee` and the last name `Lee`. Should a split have to use new names?
13. **Two CSV files that are joined import the second header as a record.** With only text columns,
    `cat 1.csv 2.csv | awards db import -` adds a record whose id is `id`. Should a row that repeats the
    header be refused?
14. **Repeating a killed `migrate run` can switch a colleague's migration.** The run is killed just after
    it saves its switch. A colleague begins the next migration, meaning to review it. The repeated run
    switches that one, past rollback, though NOTES.md says that a run can be repeated after a kill. Should
    `run`, `step` and `rollback` take a migration's number?
15. **A suspended run can stop everyone, readers too.** Stopped as by Ctrl-Z, a run held the lock in 9 of
    40 tries. A `get` was still waiting after 30 s. Its message doesn't say which process has the lock,
    and speaks of WASI. Should a command give up after a while?
16. **A backup that's copied during a write may be called damaged.** Copy `awards.log`, put a record, and
    copy `awards.end`. The copy exits with 3 until its `awards.end` is deleted. It takes a slow copy, since
    40 by `cp` during a run were all good. This goes with case 7.
17. **Each finished migration slows every command until `compact`.** With a million records, `get` took
    0.4 s at first, 1.2 s after one migration, and 6.7 s and 1 GB after eight. After `compact` it took
    0.6 s. README.md only gives 0.5 s. Should it say to compact after a switch?

### What was tried, on the built program
- Power cuts, modeled from the real system calls. In 324 pairs of a killed command and the one after it,
  all 3,175 states that the model could leave on the disk opened, kept what was acknowledged, and took
  another edit. No real power was cut.
- A kill or an error at each file system call of nine commands, about 6,900 cases. Each change was whole or
  absent, and exit code 0 always meant saved. Three cases hung, all with `poll` made to fail forever,
  which no disk does. A later write and `compact` left no stray file.
- 400 random sessions that began on one of four earlier versions, and went on with this one, 240 of them
  from mid-migration. Every output and exit code agreed with a session on this version alone.
- Every Unicode character through `put`, `import`, `list`, a review and a load. All were kept, except that
  a command line refuses the 128 private-use characters from U+10FE80 as "isn't UTF-8". `import` takes them.
- Ids and options that look like flags or commands, 23 odd folder names, a register inside another, and
  imports from links, named pipes and streams that don't block. Five signals during an import and a run.
- Four `init`s at once. With a million records, a writer beside four runs, `--pause 0` or repeated
  compactions. No edit was lost, and no put took 3 s.
- Very wide sheets. A million blank cells import in 0.8 s as 200 columns, 5 s as 2,000 and 22 s as 8,000.
- Not tried: a folder that several users share, or one on a network disk.
