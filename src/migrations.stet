// A migration that's under way.
import ./columns as layout { Column }
import ./plans { Draft, Plan, Problem }
import ./refusals { Refusal }
import ./values { DateOrder, Value }

pub table Stage | meaning: Str {
  hidden        | "the new columns exist, unseen"
  mirrored      | "every write keeps the new columns current"
  backfilling   | "older records are being converted"
}

// The new columns will take the place of those in `start..end`. Until then their values are kept
// apart from the records, in `drafts` by id, so neither backfill nor rollback can harm an edit.
// Values that were set by hand are apart from both, so backfill can't harm those either.
pub data Migration {
  plan: Plan,
  start: Size,
  end: Size,
  stage: Stage,
  drafts: Map<Text, Draft>,
  corrections: Map<Text, List<Value>> = Map(),
  date_order: DateOrder? = none,
}

pub table Outcome | label: Str {
  switched        | "switched"
  rolled_back     | "rolled back"
}

pub data EndedMigration { plan: Plan, outcome: Outcome }

pub type Standing = under_way | ended(Outcome)

pub fn Standing.label(self) -> Str {
  match self {
    :under_way => "under way"
    :ended(outcome) => outcome.label
  }
}

// What a register can tell of any of its migrations, past or present.
pub data MigrationSummary { plan: read Plan, standing: Standing }

// What's known of a record's new values. It's pending until it has a draft or a correction.
pub type Verdict = converts([Value]) | corrected([Value]) | stuck(Problem) | pending

// What the switch would give a record, as things stand.
pub type Preview = converts(List<Value>) | corrected(List<Value>) | stuck

// It replaces the column that the plan names and no other, or else adds to the end.
pub spec fn Migration.suits(self, columns: [Column]) -> Bool {
  match @plan {
    :add(_, _) => @start == columns.size and @end == columns.size
    :retype(column) => columns.get(@start)?.name == column.name and @end == @start + 1
    :split(source, _, _) => columns.get(@start)?.name == source and @end == @start + 1
  }
}

// Checks that the plan suits these columns.
pub fn Migration.new(plan: Plan, columns: [Column]) -> Migration {
  claim if succeeds { result.plan == plan and result.suits(columns) }
  claim if succeeds {
    layout.have_own_names(columns[..result.start] + plan.new_columns() + columns[result.end..])
  }

  var start = columns.size, end = columns.size
  if plan.source() is some(name) {
    start = layout.position(columns, name) else fail Refusal.no_column(name)
    end = start + 1
  }

  match plan {
    :add(column, fill) => if column.kind.read(fill) is none { fail Refusal.bad_fill(column, fill) }
    :retype(column) => if columns[start] == column { fail Refusal.same_kind(column) }
    :split(_, _, into) => if into.size < 2 { fail Refusal.too_few_parts }
  }

  migration = Migration { plan, start, end, stage: :hidden, drafts: Map() }
  if layout.repeated_name(migration.spliced(columns, plan.new_columns())) is some(name) {
    fail Refusal.name_taken(name)
  }

  migration
}

// `now` is `row` with `new` in place of the replaced columns, and the rest as they were.
pub spec fn Migration.is_splice<T: Exact + Equal>(self, now: [T], row: [T], new: [T]) -> Bool {
  @start <= row.size and @end <= row.size and now == row[..@start] + new + row[@end..]
}

// Returns a row of columns or cells as it will be after the switch.
pub fn Migration.spliced<T: Copy>(self, row: [T], new: [T]) -> List<T> {
  row[..@start] + new + row[@end..]
}

// The one place that decides whether a record holds off the switch.
//
// An earlier version may have saved a draft that cuts a number, so the rule on one number is asked
// again here, and overrules the draft. The draft itself is left as it is, since the log may go on
// to a switch that used it.
pub fn Migration.verdict(self, id: Str, cells: [Value]) -> Verdict {
  if @corrections.get(id) is some(new) { return :corrected(new) }
  draft = @drafts.get(id) else return :pending
  if @one_number_problem(cells) is some(problem) { return :stuck(problem) }
  match draft {
    :converted(new) => :converts(new)
    :stuck(problem) => :stuck(problem)
  }
}

pub fn Migration.one_number_problem(self, cells: [Value]) -> Problem? {
  @plan.one_number_problem(try cells.get(@start))
}

// The verdict, with a pending record converted as backfill would do it.
pub fn Migration.preview(self, id: Str, cells: [Value]) -> Preview {
  match @verdict(id, cells) {
    :converts(new) => :converts(new)
    :corrected(new) => :corrected(new)
    :stuck(_) => :stuck
    :pending => if @draft_for(cells) is :converted(new) { :converts(new) } else { :stuck }
  }
}

// The values that a switch gives the record: its correction, or else its draft if that converted.
//
// This returns even a draft that `verdict` overrules. It has to, since a switch that an earlier
// version saved is replayed with the drafts that it used. A new switch never uses such a draft,
// because `Register.check_ready` holds it off while any verdict is stuck.
pub fn Migration.new_cells(self, id: Str) -> [Value]? {
  if @corrections.get(id) is some(new) { return new }
  if @drafts.get(id) is some(:converted(new)) { new } else { none }
}

// `new` is what a review shows for the record, which isn't stuck.
pub spec fn Migration.is_shown_in_review(self, id: Str, cells: [Value], new: [Value]) -> Bool {
  @preview(id, cells) is :converts(shown) | :corrected(shown) and shown == new
}

// `new` is the record's correction, or else the conversion of what it holds now.
pub spec fn Migration.is_up_to_date(self, id: Str, cells: [Value], new: [Value]) -> Bool {
  if @corrections.get(id) is some(correction) { return correction == new }
  @draft_for(cells) is :converted(converted) and converted == new
}

// `new` makes other numbers out of the record's one number, and nobody corrected it to that.
pub spec fn Migration.cuts_number_unasked(self, id: Str, cells: [Value], new: [Value]) -> Bool {
  not @corrections.has(id) and cells.get(@start) is some(value) and @plan.has_cut_number(value, new)
}

// Converts a record's cells. An added column starts past the last cell, and so has no source.
pub fn Migration.draft_for(self, cells: [Value]) -> Draft {
  // The register's claims go by this function, so this is what ties them to the record's own value.
  claim if @start < cells.size { result == @plan.convert(cells[@start], @date_order) }

  @plan.convert(cells.get(@start) else :empty, @date_order)
}
