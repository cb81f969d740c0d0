# awards

A storage engine for grant award records that adds, splits and retypes columns while people go on
reading and writing. Any command may be killed at any moment. Afterward a migration can be resumed or
rolled back, with every acknowledged edit intact.

Build it with `stet build -o tmp/awards`, and put that on your PATH. Then, in an empty folder:

```sh
awards db init recipient:text amount:text awarded:date
awards db put A1 'recipient=Lee, Ann' 'amount=$1,200.50' awarded=2027-01-04
awards db put A2 'recipient=Roy, Bo' amount=TBD

awards db migrate retype amount:money
awards db migrate run      # exits with 4: record A2 won't convert: "TBD" isn't an amount ...
awards db put A2 amount=800
awards db migrate run      # switched

awards db migrate split recipient last:text first:text --on ', '
awards db migrate run --no-switch
awards db migrate rollback

awards db migrate add state:text --fill open
awards db migrate run
awards db list
```

The other commands are `get`, `delete`, `import` (CSV, as `list` prints it), `status`, `compact` and
`migrate step`, and each has `--help`. Any number of commands may run at once.

| Exit code | Meaning |
|-|-|
| 0 | Done. A change is on the disk, and so *acknowledged*. |
| 1 | Refused, and nothing changed. |
| 2 | The command line is wrong. |
| 3 | A file is damaged or couldn't be used. The change was made whole or not at all. |
| 4 | The switch is held off by the records that are named. |

## Migrations
`migrate add`, `retype` or `split` begins one. `migrate run` takes it through the stages from wherever
it stands, so that's also how to resume. `migrate step` takes one stage or batch.

| Stage | The new columns | Reads and writes use | Rollback |
|-|-|-|-|
| hidden | exist, unseen | the old layout | allowed |
| mirrored | are kept current by every write | the old layout | allowed |
| backfilling | are also filled in for older records, in batches | the old layout | allowed |
| switched | have taken over | the new layout | refused |

Nothing is rounded, trimmed or guessed. A value that doesn't convert holds off the switch until its
record is edited or deleted, and `status` lists those records. Any column may be blank, and stays so.

| To | Converts | Doesn't |
|-|-|-|
| `text` | anything | |
| `integer` (64 bits) | `1200`, `-1,200`, money with no cents | `007`, `1,20`, `12.50` |
| `money` | `1200`, `1200.5`, `$1,200.50`, an integer that fits | `1.005`, `12,50`, `€5` |
| `date` | `2027-03-04` | `03/04/2027`, `2027-02-29` |
| a split | exactly one part for each new column, each of its column's type | more parts, or fewer |

## Files
The folder holds `awards.log`, which is a snapshot followed by checksummed transactions, and
`awards.end`, a checksummed note of how much of the log has been acknowledged. src/frames.stet and
src/store.stet describe them. The log grows until `compact` is run.

Each command reads the whole log into memory. A read or an edit takes about 0.03 s with 100,000
records, and 0.3 s and 450 MB with a million.

## What's proved, and what's tested
Proved, of the records in memory, for every request that returns:
- A record's new columns, once filled, always hold the conversion of its latest edit, never a stale one.
- Beginning, advancing, backfilling and rolling back change no record and no visible column. An edit
  changes no other record, and a refused request changes nothing.
- The switch only happens if every record converts, and isn't refused once backfill has converted them
  all. It keeps every record, and leaves their other columns as they were.
- Rollback is accepted exactly while a migration is under way, and the switch ends that.
- Each converted value has its column's type. A retype never blanks a value, and between whole numbers
  and money it keeps every cent. Text that's read as text or as a date is kept to the letter.
- A snapshot or a transaction decodes to what was encoded.

Only tested:
- Which texts are read as which numbers, how text is split, and that a put sets the fields it names.
- That a migration gives the same records as converting them all at once, against a plain model, and
  that replaying the log does too.
- That acknowledged edits last, and that a migration resumes or rolls back, under simulated kills,
  power cuts, disk faults and races (src/faults.tests), and under real kills (test/kills.py).
- That a changed, zeroed or shortened log is reported. Checksums and length are checked on every read.
- The command line, CSV, and a million records through every command (test/large.sh).
