// Lemmas on the register.
part of register

// A sound register accepts or refuses every request, and none of its panics can be reached. This is
// only here for its claim.
pub fn perform_never_panics(edit register: Register, request: Request) {
  proved require register.is_sound()
  claim never panics

  _ = register.perform(request)
}

// However far backfill has got, a review shows a record's correction, or else what becomes of the
// value that it holds now.
pub proof fn previews_are_current(register: Register, id: Str) {
  require register.drafts_are_current()

  claim if register.migration is some(migration) and register.records.get(id) is some(cells) {
    draft = migration.draft_for(cells)
    match migration.preview(id, cells) {
      :corrected(new) => register.correction_of(id) == new
      :converts(new) => register.correction_of(id) is none and draft == :converted(new)
      :stuck => register.problem_of(id) is not none
    }
  }
}

// It requires what `Register.switch` claims.
proof fn switch_keeps_kinds(was: Register, now: Register) {
  require now.migration is none and now.records.size == was.records.size
  require every id, _ in now.records { was.records.has(id) }
  require was.migration is some(migration)
    and migration.is_splice(now.columns, was.columns, migration.plan.new_columns())
    and every id, cells in was.records {
      migration.new_cells(id) is some(new)
        and now.records.get(id) is some(spliced)
        and migration.is_splice(spliced, cells, new)
    }

  claim if was.is_sound() { now.is_sound() }
}

// A register that's read from a file is equal to the one that was saved, but its Maps may be laid
// out differently. These two lemmas say that it makes no difference.
pub proof fn equal_registers_stay_equal(a: Register, b: Register, x: Entry, y: Entry) {
  require a == b, x == y

  claim if a.applied(x) is some(after_a) and b.applied(y) is some(after_b) { after_a == after_b }

  if a.applied(x) is some(after_a) and b.applied(y) is some(after_b) {
    prove every id: Text { a.records.get(id) == b.records.get(id) }
    prove every id: Text { a.migration?.drafts.get(id) == b.migration?.drafts.get(id) }
    prove every id: Text { a.correction_of(id) == b.correction_of(id) }
    if x is :switch {
      prove y is :switch

      // This step only makes the proof quicker.
      prove every id: Text {
        if a.migration is some(first) and b.migration is some(second) {
          first.new_cells(id) == second.new_cells(id)
        }
      }

      prove every id: Text { after_a.records.has(id) == after_b.records.has(id) }
      prove every id: Text { after_a.records.get(id) == after_b.records.get(id) }
      prove after_a.records == after_b.records
    } else {
      prove every id: Text { after_a.records.get(id) == after_b.records.get(id) } by { cases x }
      prove after_a.records.size == after_b.records.size by { cases x }
      prove after_a.records == after_b.records
      prove (after_a.migration is none) == (after_b.migration is none)
      if after_a.migration is some(first) and after_b.migration is some(second) {
        prove every id: Text { first.drafts.get(id) == second.drafts.get(id) } by { cases x }
        prove first.drafts.size == second.drafts.size by { cases x }
        prove first.drafts == second.drafts
        prove every id: Text { first.corrections.get(id) == second.corrections.get(id) } by {
          cases x
        }

        prove first.corrections.size == second.corrections.size by { cases x }
        prove first.corrections == second.corrections
        prove first == second
      }
    }
  }
}

pub proof fn equal_registers_are_alike(a: Register, b: Register) {
  require a == b

  claim if a.is_sound() { b.is_sound() }
}

// If a replay agreed with the writer before an entry, it agrees after it.
proof fn replay_keeps_up(
  start: Register,
  entries: [Entry],
  at: Int,
  before: Register,
  now: Register,
) {
  require 0 <= at < entries.size
  require before.applied(entries[at]) is some(applied) and identical(applied, now)

  claim every writer: Register, saved: List<Entry> {
    if writer == start
        and saved == entries
        and (if writer.after(saved[..at]) is some(earlier) { before == earlier })
        and writer.after(saved[..at + 1]) is some(after) {
      now == after
    }
  } by {
    if writer.after(saved[..at]) is some(earlier) {
      equal_registers_stay_equal(before, earlier, entries[at], saved[at])
    }
  }
}
