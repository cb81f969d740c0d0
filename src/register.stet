// The award records and their layout, in memory.
//
// Every change has two halves. `decide` checks a Request and works out an Entry, and `apply`
// carries the Entry out. Entries are what's saved, so reading a file takes the same path as the
// edits did.
part proofs/register

import bytes { Bytes }
import ./columns as layout { Column }
import ./migrations { EndedMigration, Migration, MigrationSummary, Outcome, Stage }
import ./plans { Draft, Plan, Problem }
import ./refusals { Refusal, StuckRecord }
import ./values { DateOrder, Value }

// A record's values, in the order of the columns.
pub type Cells = List<Value>

pub type Register {
  pub readonly columns: List<Column>,
  pub readonly records: Map<Text, Cells>,
  pub readonly migration: Migration?,
  pub readonly history: List<EndedMigration>,
}

pub Register is Bytes { is_saved = true }

pub data Field { name: Text, text: Text }

pub type Request =
  | put(id: Text, fields: List<Field>)  // Adds the record if it's new.
  | delete(id: Text)
  | begin(Plan)
  | advance  // Moves the migration to its next stage.
  | backfill(id: Text)
  | switch  // The new columns take over, and there's no going back.
  | roll_back
  | correct(id: Text, fields: List<Field>)  // Sets the record's new columns by hand.
  | uncorrect(id: Text)
  | order_dates(DateOrder)  // Says how the source values write slash dates.

pub fn Request.begins_or_ends_migration(self) -> Bool { self is :begin(_) | :switch | :roll_back }

// That leaves edits, backfill, corrections and date orders.
pub spec fn Request.is_within_stage(self) -> Bool {
  not @begins_or_ends_migration() and self is not :advance
}

pub spec fn Request.is_edit(self) -> Bool { self is :put(_, _) | :delete(_) }

// Entries hold converted values, so a saved one means the same if the conversion rules change.
pub type Entry =
  | put(id: Text, cells: Cells, draft: Draft?)
  | delete(id: Text)
  | begin(Migration)
  | enter(Stage)
  | backfill(id: Text, draft: Draft)
  | switch
  | roll_back
  | correct(id: Text, cells: Cells)
  | uncorrect(id: Text)
  | order_dates(DateOrder, drafts: Map<Text, Draft>)  // These replace all of the drafts.

// No draft is stale: each is the conversion of what its record holds now. The exception is a number
// that an earlier version may have cut, whose record is stuck whatever its draft says.
pub spec fn Register.drafts_are_current(self) -> Bool {
  migration = @migration else return true
  (migration.stage is not :hidden or migration.drafts.is_empty())
    and every id, draft in migration.drafts {
      @records.get(id) is some(cells)
        and (draft == migration.draft_for(cells) or migration.one_number_problem(cells) is not none)
    }
}

// There's one value for each column, of that column's kind.
pub spec fn fits(cells: [Value], columns: [Column]) -> Bool {
  cells.size == columns.size and every at in 0..cells.size { cells[at].has_kind(columns[at].kind) }
}

pub spec fn draft_fits(draft: Draft, plan: Plan) -> Bool {
  if draft is :converted(cells) { fits(cells, plan.new_columns()) }
}

pub spec fn correction_fits(new: [Value], plan: Plan) -> Bool {
  plan is not :add(_, _) and fits(new, plan.new_columns())
}

// What's true of a new register, and stays true through every change.
pub spec fn Register.is_sound(self) -> Bool {
  @drafts_are_current()
    and (every _, cells in @records { fits(cells, @columns) })
    and if @migration is some(migration) {
      migration.suits(@columns)
        and (every _, draft in migration.drafts { draft_fits(draft, migration.plan) })
        and every id, new in migration.corrections {
          @records.has(id) and correction_fits(new, migration.plan)
        }
    }
}

// Each field names a column that no other field does, and has text that the column accepts. The
// migration isn't among the parameters, so it can't matter.
pub spec fn can_set(columns: [Column], fields: [Field]) -> Bool {
  every index, field in fields {
    layout.position(columns, field.name) is some(at)
      and columns[at].kind.read(field.text) is not none
      and every earlier in 0..index { fields[earlier].name != field.name }
  }
}

// The fields set every one of the columns.
pub spec fn can_set_all(columns: [Column], fields: [Field]) -> Bool {
  can_set(columns, fields) and every column in columns {
    any field in fields { field.name == column.name }
  }
}

// `now` holds what each field stands for. Its other cells are as they were, or blank if it's new.
pub spec fn is_edit(now: [Value], was: Cells?, columns: [Column], fields: [Field]) -> Bool {
  now.size == (was?.size else columns.size)
    and (every field in fields {
      layout.position(columns, field.name) is some(at)
        and now.get(at) is some(cell)
        and cell.is_meant_by(field.text)
    })
    and every at, cell in now {
      if every field in fields { columns.get(at)?.name != field.name } {
        if was is some(cells) { cell == cells[at] } else { cell is :empty }
      }
    }
}

// Backfill has nothing left to do.
pub spec fn Register.is_backfilled(self) -> Bool {
  @migration is some(migration)
    and migration.stage is :backfilling
    and every id, _ in @records { migration.drafts.has(id) }
}

pub spec fn Register.correction_of(self, id: Str) -> Cells? { (try @migration).corrections.get(id) }

// What the record holds now in the column that's being replaced.
pub spec fn Register.source_of(self, id: Str) -> Value? {
  (try @records.get(id)).get((try @migration).start)
}

// Why this record won't convert, going by what it holds now and not by its draft. One that has been
// corrected has no problem.
pub spec fn Register.problem_of(self, id: Str) -> Problem? {
  migration = try @migration
  if migration.corrections.has(id) { return none }
  cells = try @records.get(id)
  if migration.draft_for(cells) is :stuck(problem) { problem } else { none }
}

// Only the switch is left.
pub spec fn Register.is_ready(self) -> Bool {
  @is_backfilled() and every id, _ in @records { @problem_of(id) is none }
}

// The list has each record that won't convert, with its problem, and no other record.
pub spec fn Register.is_held_off_by(self, named: [StuckRecord]) -> Bool {
  named.size > 0
    and (every stuck in named { @problem_of(stuck.id) == stuck.problem })
    and every id, _ in @records {
      @problem_of(id) is none or any stuck in named { stuck.id == id }
    }
}

pub fn Register.new(columns: [Column]) -> Register {
  claim succeeds == layout.have_own_names(columns)
  claim if succeeds { result.is_sound() and result.columns == columns }

  if layout.repeated_name(columns) is some(name) { fail Refusal.name_taken(name) }
  Register { columns, records: Map(), migration: none, history: [] }
}

// Migrations are numbered from 1, in the order that they began. So the latest has this number.
pub fn Register.migration_count(self) -> Size { @history.size + Int(@migration is not none) }

// The one place that decides which migration a number stands for.
pub fn Register.find_migration(self, number: Size) -> MigrationSummary {
  if @history.get(number - 1) is some(ended) {
    return MigrationSummary { plan: ended.plan, standing: :ended(ended.outcome) }
  }

  if @migration is some(latest) and number == @migration_count() {
    return MigrationSummary { plan: latest.plan, standing: :under_way }
  }

  fail Refusal.no_migration("{number}")
}

// Claims go by these two and not by `find_migration`, so that they check it.
pub spec fn Register.is_under_way(self, number: Int) -> Bool {
  @migration is not none and number == @history.size + 1
}

pub spec fn Register.outcome_of(self, number: Size) -> Outcome? {
  @history.get(number - 1)?.outcome
}

// Whether backfill has yet to convert this record.
pub fn Register.needs_backfill(self, id: Str) -> Bool {
  @migration is some(migration) and @records.has(id) and not migration.drafts.has(id)
}

pub fn Register.is_corrected(self, id: Str) -> Bool {
  @migration is some(migration) and migration.corrections.has(id)
}

// Returns none unless the record has been found not to convert, and hasn't been corrected.
pub fn Register.stuck_record(self, id: Str) -> StuckRecord? {
  claim if @drafts_are_current() and not @needs_backfill(id) { result?.problem == @problem_of(id) }

  @as_stuck(id, try @records.get(id))
}

// The same, for a caller that already has the record's cells.
fn Register.as_stuck(self, id: Str, cells: [Value]) -> StuckRecord? {
  :stuck(problem) = (try @migration).verdict(id, cells) else return none
  StuckRecord { id, problem }
}

// In order of id.
pub fn Register.stuck_records(self) -> List<StuckRecord> {
  claim every stuck in result { @stuck_record(stuck.id) == stuck }
  claim every id, _ in @records {
    if @stuck_record(id) is some(stuck) { result.has(stuck) }
  }

  @records.filter_map((id, cells) => @as_stuck(id, cells)).sorted_by(stuck => stuck.id[..])
}

// Makes the change, and returns the entry to save for it. Its claims are grouped by subject.
pub fn Register.perform(edit self, request: Request) -> Entry {
  // Every request: it's all or nothing, it keeps the register sound, and applying the entry that it
  // returns has the same effect.
  claim if fails { identical(self, old self) }
  claim if (old self).drafts_are_current() { @drafts_are_current() }
  claim if (old self).is_sound() { @is_sound() }
  claim if succeeds and (old self).is_sound() {
    (old self).can_apply(result)
      and (old self).applied(result) is some(after)
      and identical(after, self)
  }

  // Edits: at every stage of a migration, one is accepted just as it would be without a migration.
  // It takes effect, and touches only its own record.
  claim if request is :put(id, fields) { succeeds == (id.size > 0 and can_set(@columns, fields)) }
  claim if request is :put(id, fields) and succeeds {
    @records.get(id) is some(now) and is_edit(now, (old @records).get(id), @columns, fields)
  }

  claim if request is :delete(id) { succeeds == (old @records).has(id) and not @records.has(id) }
  claim if request is :put(id, _) | :delete(id) {
    every other: Text {
      other == id or @records.get(other) == (old @records).get(other)
    }
  }

  // Stages: short of the switch, nothing that a migration does can be seen in the records.
  claim if request is not :switch { @columns == old @columns }
  claim if request is not :switch and not request.is_edit() { identical(@records, old @records) }

  // A migration can always take its next step, and nothing within a stage sets it back.
  claim if request is :advance and old @migration is some(was) {
    succeeds == (was.stage is not :backfilling)
      and @migration?.stage == if was.stage is :hidden { Stage.mirrored } else { Stage.backfilling }
  }

  claim if request is :backfill(id) and old @migration?.stage == :backfilling {
    succeeds == (old @records).has(id) and not @needs_backfill(id)
  }

  claim if request.is_within_stage() { @migration?.stage == old @migration?.stage }
  claim if request.is_within_stage() and @migration?.stage != :hidden {
    every id: Text {
      if @needs_backfill(id) { (old self).needs_backfill(id) }
    }
  }

  // The switch: after backfill, it's only refused by naming exactly the records that won't convert.
  claim if request is :switch and (old self).drafts_are_current() and (old self).is_ready() {
    succeeds
  }

  claim if request is :switch and (old self).is_backfilled() { succeeds or fails :held_off(_) }
  claim if (old self).drafts_are_current() and fails :held_off(named) { @is_held_off_by(named) }

  // It puts the new columns in their place.
  claim if request is :switch and succeeds {
    old @migration is some(migration)
      and migration.is_splice(@columns, old @columns, migration.plan.new_columns())
  }

  // It keeps every record, and puts the record's new values in the same place. Those are what a
  // review showed just before, they aren't stale, and they don't cut a number. Only the second of
  // the three needs current drafts, so the others hold whichever version's rules did the backfill.
  claim if request is :switch and succeeds {
    old @migration is some(migration)
      and @records.size == old @records.size
      and every id, cells in old @records {
        migration.new_cells(id) is some(new)
          and @records.get(id) is some(now)
          and migration.is_splice(now, cells, new)
          and migration.is_shown_in_review(id, cells, new)
          and (if (old self).drafts_are_current() { migration.is_up_to_date(id, cells, new) })
          and (if fits(new, migration.plan.new_columns()) {
            not migration.cuts_number_unasked(id, cells, new)
          })
      }
  }

  // Endings: a migration that's under way can always be rolled back, and one that has switched
  // can't.
  claim if request is :roll_back {
    succeeds == (old @migration is not none) and @migration is none
  }

  claim if request is :switch and succeeds { @migration is none }

  // A migration keeps its number, since the history only grows by the one that has just ended.
  claim if request is :switch | :roll_back and succeeds {
    outcome = if request is :switch { Outcome.switched } else { Outcome.rolled_back }
    old @migration is some(ended)
      and @history == old @history + [EndedMigration { plan: ended.plan, outcome }]
  } else {
    @history == old @history and (if old @migration is some(was) { @migration?.plan == was.plan })
  }

  // Corrections: at every stage, any record can be corrected, and it gets the values that were
  // given.
  claim if request is :correct(id, fields) {
    succeeds
      == (@migration is some(migration)
        and @records.has(id)
        and migration.plan is not :add(_, _)
        and can_set_all(migration.plan.new_columns(), fields))
  }

  claim if request is :correct(id, fields) and succeeds {
    @migration is some(migration)
      and @correction_of(id) is some(new)
      and is_edit(new, none, migration.plan.new_columns(), fields)
  }

  claim if request is :uncorrect(id) and (old self).is_sound() {
    succeeds == ((old self).correction_of(id) is not none) and @correction_of(id) is none
  }

  // No correction is ever left on a record whose source value has just changed.
  claim every id: Text {
    if @correction_of(id) is not none { @source_of(id) == (old self).source_of(id) }
  }

  // These are the only ways for a correction to come, change or go.
  claim if succeeds {
    every id: Text {
      is_kept = @correction_of(id) == (old self).correction_of(id)
      match request {
        :correct(named, _) | :uncorrect(named) => is_kept or named == id
        :delete(named) => if named == id { @correction_of(id) is none } else { is_kept }
        :put(_, _) =>
          is_kept or (@correction_of(id) is none and @source_of(id) != (old self).source_of(id))
        :switch | :roll_back | :begin(_) => @correction_of(id) is none
        :advance | :backfill(_) | :order_dates(_) => is_kept
      }
    }
  }

  // Date orders: one is accepted at every stage of a migration that makes dates of its source, and
  // in no other migration.
  claim if request is :order_dates(order) {
    succeeds
        == (@migration is some(migration) and match migration.plan {
          :add(_, _) => false
          :retype(column) => column.kind is :date
          :split(_, _, into) => any column in into { column.kind is :date }
        })
      and if succeeds { @migration?.date_order == order }
  }

  // A migration begins with no order, and nothing else gives it one or changes it.
  claim if request is :begin(_) and succeeds { @migration?.date_order is none }
  claim if request is not :order_dates(_)
      and @migration is some(now)
      and old @migration is some(was) {
    now.date_order == was.date_order
  }

  entry = @decide(request)
  @apply(entry)
  entry
}

// The entry was made for the register as it is now, and not for an earlier state of it.
spec fn Register.is_fresh(self, entry: Entry) -> Bool {
  migration = @migration
    else return entry is :put(_, _, none) | :delete(_)
      or (entry is :begin(new) and new.drafts.is_empty() and new.corrections.is_empty())

  match entry {
    :put(_, _, none) => migration.stage is :hidden
    :put(_, cells, some(draft)) => {
      migration.stage is not :hidden and draft == migration.draft_for(cells)
    }
    :backfill(id, draft) => {
      migration.stage is not :hidden
        and @records.get(id) is some(cells)
        and draft == migration.draft_for(cells)
    }
    :enter(stage) => stage is not :hidden
    :begin(_) => false
    :switch => every id, _ in @records { migration.new_cells(id) is not none }
    :correct(id, _) => @records.has(id)
    :order_dates(order, drafts) => @are_redrafted(drafts, order)
    :delete(_) | :roll_back | :uncorrect(_) => true
  }
}

// They're for the records that have a draft now, and are what those convert to in this order.
spec fn Register.are_redrafted(self, drafts: Map<Text, Draft>, order: DateOrder) -> Bool {
  migration = @migration else return false
  drafts.size == migration.drafts.size
    and (every id, _ in migration.drafts { drafts.has(id) })
    and every id, draft in drafts {
      migration.drafts.has(id)
        and @records.get(id) is some(cells)
        and draft == Migration { ..migration, date_order: order }.draft_for(cells)
    }
}

// The entry is fresh, and what it holds fits the old columns and the new.
spec fn Register.can_apply(self, entry: Entry) -> Bool {
  @is_fresh(entry)
    and (if entry is :put(_, cells, _) { fits(cells, @columns) })
    and (if entry is :begin(migration) { migration.suits(@columns) })
    and (if entry is :correct(_, new) and @migration is some(migration) {
      correction_fits(new, migration.plan)
    })
    and (if entry is :order_dates(_, drafts) and @migration is some(migration) {
      every _, draft in drafts { draft_fits(draft, migration.plan) }
    })
    and if entry is :put(_, _, some(draft)) | :backfill(_, draft)
        and @migration is some(migration) {
          draft_fits(draft, migration.plan)
        }
}

fn Register.decide(self, request: Request) -> Entry {
  claim if succeeds { @is_fresh(result) }
  claim if succeeds and @is_sound() { @can_apply(result) }

  match request {
    :put(id, fields) => {
      if id.is_empty() { fail Refusal.blank_id }
      cells = edited(@columns, @records.get(id), id, fields)
      :put(id, cells, @mirrored_draft(cells))
    }
    :delete(id) => {
      if not @records.has(id) { fail Refusal.no_record(id) }
      :delete(id)
    }
    :begin(plan) => {
      if @migration is not none { fail Refusal.already_migrating }
      :begin(Migration(plan, @columns))
    }
    :advance => match @under_way().stage {
      :hidden => :enter(:mirrored)
      :mirrored => :enter(:backfilling)
      :backfilling => fail Refusal.out_of_order
    }
    // The request only names the record, so there's no earlier reading of it that could be stale.
    :backfill(id) => {
      migration = @under_way()
      if migration.stage is not :backfilling { fail Refusal.out_of_order }
      cells = @records.get(id) else fail Refusal.no_record(id)
      :backfill(id, migration.draft_for(cells))
    }
    :switch => {
      @check_ready()
      :switch
    }
    :roll_back => {
      if @migration is none { fail Refusal.not_migrating }
      :roll_back
    }
    :correct(id, fields) => {
      new_columns = @under_review().plan.new_columns()
      if not @records.has(id) { fail Refusal.no_record(id) }
      :correct(id, read_correction(new_columns, id, fields))
    }
    :uncorrect(id) => {
      if not @under_review().corrections.has(id) { fail Refusal.no_correction(id) }
      :uncorrect(id)
    }
    :order_dates(order) => {
      migration = @under_way()
      if not migration.plan.takes_date_order() { fail Refusal.takes_no_date_order }
      :order_dates(order, @redrafted(migration, order))
    }
  }
}

// A new order would leave the drafts stale. They're made again and not dropped, so that backfill
// never loses ground under a runner that has already listed what's left.
inline fn Register.redrafted(self, migration: Migration, order: DateOrder) -> Map<Text, Draft> {
  var drafts = Map<Text, Draft>()
  for id, _ in migration.drafts {
    drafts[id] = migration.plan.convert(@records[id][migration.start], order)
  }

  drafts
}

fn Register.under_way(self) -> read Migration { @migration else fail Refusal.not_migrating }

// The retype or the split that's under way. An added column has no source values to review.
pub fn Register.under_review(self) -> read Migration {
  migration = @under_way()
  if migration.plan is :add(_, _) { fail Refusal.not_reviewable }
  migration
}

// Fails unless backfill is done, and every record has converted or been corrected.
pub fn Register.check_ready(self) {
  claim @is_backfilled() == (succeeds or fails :held_off(_))
  claim if @drafts_are_current() and succeeds { @is_ready() }
  claim if @drafts_are_current() and fails :held_off(named) { @is_held_off_by(named) }

  migration = @under_way()
  if migration.stage is not :backfilling { fail Refusal.out_of_order }
  if @records.any((id, _) => not migration.drafts.has(id)) { fail Refusal.out_of_order }
  stuck = @stuck_records()
  if not stuck.is_empty() { fail Refusal.held_off(stuck) }
}

// What a write of these cells puts in the new columns, once writes are mirrored.
fn Register.mirrored_draft(self, cells: [Value]) -> Draft? {
  migration = try @migration
  if migration.stage is :hidden { none } else { migration.draft_for(cells) }
}

// Returns a record's cells with these fields set. The others are as they were, or else blank.
fn edited(columns: [Column], was: read Cells?, id: Str, fields: [Field]) -> Cells {
  claim succeeds == can_set(columns, fields)
  claim if succeeds { is_edit(result, was, columns, fields) }
  claim if succeeds and (if was is some(cells) { fits(cells, columns) }) { fits(result, columns) }

  var cells = was else List.filled(columns.size, Value.empty)
  for index, field in fields {
    invariant can_set(columns, fields[..index])
    invariant is_edit(cells, was, columns, fields[..index])

    at = layout.position(columns, field.name) else fail Refusal.no_column(field.name)
    if fields[..index].any(earlier => earlier.name == field.name) {
      fail Refusal.set_twice(field.name)
    }

    column = columns[at]
    cells[at] = column.kind.read(field.text) else fail Refusal.misfit(id, column, field.text)
  }

  cells
}

// The fields have to name each new column once, and no other.
pub fn read_correction(new_columns: [Column], id: Str, fields: [Field]) -> Cells {
  claim succeeds == can_set_all(new_columns, fields)
  claim if succeeds {
    fits(result, new_columns) and is_edit(result, none, new_columns, fields)
  }

  for field in fields {
    if layout.position(new_columns, field.name) is none { fail Refusal.not_new(field.name) }
  }

  for column in new_columns {
    if not fields.any(field => field.name == column.name) { fail Refusal.left_out(column.name) }
  }

  edited(new_columns, none, id, fields)
}

// The entry has to be one that `perform` returned for a register in this same state.
fn Register.apply(edit self, take entry: Entry) {
  claim if (old self).drafts_are_current() and (old self).is_fresh(old entry) {
    @drafts_are_current()
  }

  claim if (old self).is_sound() and (old self).can_apply(old entry) { @is_sound() }

  match take entry {
    :put(id, cells, draft) => {
      if draft is some(mirrored) { @migrating().drafts[id] = mirrored }
      if @would_change_corrected_source(id, cells) { _ = @migrating().corrections.swap_remove(id) }
      @records[id] = cells
    }
    :delete(id) => {
      if edit @migration is some(migration) {
        _ = migration.drafts.swap_remove(id)
        _ = migration.corrections.swap_remove(id)
      }

      _ = @records.swap_remove(id)
    }
    :begin(migration) => @migration = migration
    :enter(stage) => @migrating().stage = stage
    :backfill(id, draft) => @migrating().drafts[id] = draft
    :switch => {
      spec was = self
      @switch()
      proof switch_keeps_kinds(was, self)
    }
    :roll_back => @end_migration(:rolled_back)
    :correct(id, cells) => @migrating().corrections[id] = cells
    :uncorrect(id) => _ = @migrating().corrections.swap_remove(id)
    :order_dates(order, drafts) => {
      @migrating().date_order = order
      @migrating().drafts = drafts
    }
  }
}

// A correction is only good for the source value that it was made for.
fn Register.would_change_corrected_source(self, id: Str, cells: [Value]) -> Bool {
  migration = @migration else return false
  migration.corrections.has(id) and @records[id][migration.start] != cells[migration.start]
}

// `apply` in a form that a claim can call. To a proof, the result is none if it would panic.
fn Register.applied(self, entry: Entry) -> Register? {
  var after = copy self
  after.apply(entry)
  after
}

// What a writer had after it started from this register and made these entries. It's none if one
// of them was stale or didn't fit.
pub spec fn Register.after(self, entries: [Entry]) -> Register? {
  claim if @is_sound() and result is some(after) { after.is_sound() }

  entry = entries.last() else return self
  before = try @after(entries[..entries.size - 1])
  if before.can_apply(entry) { before.applied(entry) } else { none }
}

// Performs the requests in order, and returns the entries to save. If one is refused, the earlier
// ones stay done.
pub fn Register.perform_each(edit self, requests: [Request]) -> List<Entry> {
  claim if (old self).is_sound() { @is_sound() }
  claim if succeeds and (old self).is_sound() {
    result.size == requests.size
      and (old self).after(result) is some(after)
      and identical(after, self)
  }

  var entries = List<Entry>()
  for request in requests {
    invariant if (old self).is_sound() {
      @is_sound() and (old self).after(entries) is some(after) and identical(after, self)
    }

    entries.push(@perform(request))
  }

  entries
}

// Repeats what a writer did. Both the register and the entries have been read from a file, so
// they're equal to the writer's and not the very same.
pub fn Register.replay(edit self, take entries: List<Entry>) {
  claim every writer: Register, saved: List<Entry> {
    if writer == old self and saved == old entries and writer.after(saved) is some(after) {
      self == after
    }
  }

  for at, entry in take entries {
    invariant every writer: Register, saved: List<Entry> {
      if writer == old self and saved == old entries and writer.after(saved[..at]) is some(after) {
        self == after
      }
    }

    spec before = self
    @apply(entry)
    proof replay_keeps_up(old self, old entries, at, before, self)
  }
}

inline fn Register.switch(edit self) {
  claim @migration is none and @records.size == old @records.size
  claim every id, _ in @records { (old @records).has(id) }
  claim old @migration is some(migration)
    and @history == old @history + [EndedMigration { plan: migration.plan, outcome: :switched }]
  claim old @migration is some(migration)
    and migration.is_splice(@columns, old @columns, migration.plan.new_columns())
  claim old @migration is some(migration) and every id, cells in old @records {
    migration.new_cells(id) is some(new)
      and @records.get(id) is some(now)
      and migration.is_splice(now, cells, new)
  }

  migration = @migration else panic("a switch is only made during a migration")
  for id, edit cells in @records {
    new = migration.new_cells(id) else panic("a switch waits for every record")
    cells = migration.spliced(cells, new)
  }

  @columns = migration.spliced(@columns, migration.plan.new_columns())
  @end_migration(:switched)
}

fn Register.migrating(self) -> edit Migration {
  @migration else panic("this entry is only made during a migration")
}

inline fn Register.end_migration(edit self, outcome: Outcome) {
  @history.push(EndedMigration { plan: @migrating().plan, outcome })
  @migration = none
}
