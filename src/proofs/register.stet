// Lemmas on the register.
part of register

// A sound register accepts or refuses every request, and none of its panics can be reached. This is
// only here for its claim.
pub fn perform_never_panics(edit register: Register, request: Request) {
  proved require register.is_sound()
  claim never panics

  _ = register.perform(request)
}

proof fn splice_fits(
  migration: Migration,
  now: [Value],
  cells: [Value],
  new: [Value],
  columns_now: [Column],
  columns: [Column],
  new_columns: [Column],
) {
  require migration.is_splice(now, cells, new),
    migration.is_splice(columns_now, columns, new_columns)
  require fits(cells, columns), fits(new, new_columns)

  claim fits(now, columns_now)
}

proof fn switch_keeps_kinds(was: Register, now: Register) {
  require now.migration is none and now.records.size == was.records.size
  require every id, _ in now.records { was.records.has(id) }
  require was.migration is some(migration)
    and migration.is_splice(now.columns, was.columns, migration.plan.new_columns())
    and every id, cells in was.records {
      migration.drafts.get(id) is some(:converted(new))
        and now.records.get(id) is some(spliced)
        and migration.is_splice(spliced, cells, new)
    }

  claim if was.is_sound() { now.is_sound() }

  if was.is_sound() and was.migration is some(migration) {
    prove every id, spliced in now.records { fits(spliced, now.columns) } by {
      if was.records.get(id) is some(cells) and migration.drafts.get(id) is some(:converted(new)) {
        splice_fits(
          migration,
          spliced,
          cells,
          new,
          now.columns,
          was.columns,
          migration.plan.new_columns(),
        )
      }
    }
  }
}
