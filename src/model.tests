// Compares the register with a plain model, which keeps only text and converts every record at the
// moment of the switch, as an office would if it could close for the day.
import bytes
import system { FakeDisk }
import ./columns { Column }
import ./plans { Plan }
import ./refusals { Refusal }
import ./register { Entry, Field, Register, Request }
import ./reviews
import ./store
import ./values { DateOrder, Kind }

type Id = one | two | three

table Word | text: Str {
  blank    | ""
  seven    | "7"
  eight    | "8"
  cents    | "7.50"
  pair     | "7 x"
  triple   | "x x x"
  grouped  | "7,800"
  listed   | "7,8"
  dashed   | "2027-03-04"
  slashed  | "3/4/2027"
  late     | "13/4/2027"
  dated    | "3/4/2027 x"
}

table Cut | separator: Str | first_kind: Kind {
  number  | " "            | :integer
  date    | " "            | :date
  comma   | ","            | :integer
}

// Every plan is about the column "a".
type Change = add | retype(Kind) | split(Cut)

type Step =
  | put(Id, is_source: Bool, Word)
  | delete(Id)
  | begin(Change)
  | advance
  | backfill(Id)
  | switch
  | roll_back
  | correct(Id, Word, names_rest: Bool)
  | uncorrect(Id)
  | order_dates(DateOrder)

fn plan_for(change: Change) -> Plan {
  match change {
    :add => :add(Column { name: "added", kind: :money }, "8")
    :retype(kind) => :retype(Column { name: "a", kind })
    :split(cut) => {
      first = Column { name: "a", kind: cut.first_kind }
      :split("a", cut.separator, [first, Column { name: "rest", kind: :text }])
    }
  }
}

fn request_for(step: Step) -> Request {
  match step {
    :put(id, is_source, word) => {
      :put(id.name, [Field { name: if is_source { "a" } else { "b" }, text: word.text }])
    }
    :delete(id) => :delete(id.name)
    :begin(change) => :begin(plan_for(change))
    :advance => :advance
    :backfill(id) => :backfill(id.name)
    :switch => :switch
    :roll_back => :roll_back
    :correct(id, word, names_rest) => {
      rest: List<Field> = if names_rest { [Field { name: "rest", text: "by hand" }] } else { [] }
      :correct(id.name, rest + [Field { name: "a", text: word.text }])
    }
    :uncorrect(id) => :uncorrect(id.name)
    :order_dates(order) => :order_dates(order)
  }
}

// How a column of this kind would show the text, for the texts that can come up here.
fn fitted(kind: Kind, text: Str) -> Text? {
  if text == "" or kind is :text { return text }
  match (kind, text) {
    (:integer, "7" | "8") | (:money, "7.00" | "7.50" | "8.00") => text
    (:integer, "7,800" | "7800") => "7800"
    (:money, "7,800" | "7800" | "7800.00") => "7800.00"
    (:money, "7" | "8") => "{text}.00"
    (:date, "2027-03-04" | "2027-04-03" | "2027-04-13") => text
    else => none
  }
}

// The same for a source value, which may be a slash date.
fn fitted_source(kind: Kind, text: Str, order: DateOrder?) -> Text? {
  match (kind, text, order) {
    (:date, "3/4/2027", some(:mdy)) => "2027-03-04"
    (:date, "3/4/2027", some(:dmy)) => "2027-04-03"
    (:date, "13/4/2027", some(:dmy)) => "2027-04-13"
    else => fitted(kind, text)
  }
}

type Row = Map<Text, Text>

data Model {
  kinds: Map<Text, Kind> = Map.of_pairs([("a", Kind.text), ("b", Kind.text)]),
  rows: Map<Text, Row> = Map(),
  change: Change? = none,
  advances: Int = 0,
  visited: Set<Text> = Set(),           // by backfill or by a mirrored write
  corrections: Map<Text, Row> = Map(),  // with just the new columns
  order: DateOrder? = none,
}

// Returns whether the step is allowed.
fn Model.follow(edit self, step: Step) -> Bool {
  match step {
    :put(id, is_source, word) => {
      name = if is_source { "a" } else { "b" }
      text = fitted(@kinds[name], word.text) else return false
      if is_source and @rows.get(id.name)?.get("a") != text {
        _ = @corrections.swap_remove(id.name)
      }

      @rows.get_or_insert(id.name, Map.of(@kinds.keys(), column => (column, "")))[name] = text
      if @change is not none and @advances >= 1 { @visited.add(id.name) }
    }
    :delete(id) => {
      _ = @corrections.swap_remove(id.name)
      return @rows.swap_remove(id.name) is not none
    }
    :begin(change) => {
      if @change is not none or not @allows(change) { return false }
      (@change, @advances, @visited, @corrections, @order) = (change, 0, Set(), Map(), none)
    }
    :advance => {
      if @change is none or @advances == 2 { return false }
      @advances += 1
    }
    :backfill(id) => {
      if @change is none or @advances < 2 or not @rows.has(id.name) { return false }
      @visited.add(id.name)
    }
    :switch => return @switch()
    :roll_back => return @change.take() is not none
    :correct(id, word, names_rest) => {
      kind = match (@change, names_rest) {
        (some(:retype(new)), false) => new
        (some(:split(cut)), true) => cut.first_kind
        else => return false
      }

      if not @rows.has(id.name) { return false }
      var row = Row.of_pairs([("a", fitted(kind, word.text) else return false)])
      if names_rest { row["rest"] = "by hand" }
      @corrections[id.name] = row
    }
    :uncorrect(id) => return @change is not none and @corrections.swap_remove(id.name) is not none
    :order_dates(order) => {
      if @change is not some(:retype(:date) | :split(:date)) { return false }
      @order = order
    }
  }

  true
}

// The row as the switch would leave it, or none if it's stuck.
fn Model.switched_row(self, id: Str, change: Change) -> Row? {
  var row = copy @rows[id]
  correction = @corrections.get(id) else return converted(row, @kinds["a"], change, @order)
  for name, text in correction { row[name] = text }
  row
}

fn quoted(text: Str) -> Text {
  if text.has(',') { "\"{text}\"" } else { text }
}

fn Model.review(self) -> Text? {
  change = try @change
  if change is :add { return none }
  names: List<Text> = if change is :split(_) { ["a", "rest"] } else { ["a"] }
  var text = "id,old:a,{names.map(name => "new:{name}").join(",")},result\n"
  for id in @rows.keys().sorted() {
    row = @switched_row(id, change)
    result = if row is none {
      "stuck"
    } else if @corrections.has(id) {
      "corrected"
    } else {
      "converts"
    }

    new = names.map(name => quoted(row?.get(name) else ""))
    text.add("{id},{quoted(@rows[id]["a"])},{new.join(",")},{result}\n")
  }

  text
}

fn Model.allows(self, change: Change) -> Bool {
  match change {
    :add => not @kinds.has("added")
    :retype(kind) => @kinds["a"] != kind
    :split(_) => not @kinds.has("rest")
  }
}

fn Model.switch(edit self) -> Bool {
  change = @change else return false
  if @advances < 2 or @rows.any((id, _) => not @visited.has(id)) { return false }
  var rows = Map<Text, Row>()
  for id, _ in @rows { rows[id] = @switched_row(id, change) else return false }

  match change {
    :add => @kinds["added"] = :money
    :retype(kind) => @kinds["a"] = kind
    :split(cut) => (@kinds["a"], @kinds["rest"]) = (cut.first_kind, :text)
  }

  (@rows, @change) = (rows, none)
  true
}

fn converted(take row: Row, was: Kind, change: Change, order: DateOrder?) -> Row? {
  text = copy row["a"]
  match change {
    :add => row["added"] = "8.00"
    :retype(:integer) if was is :money => row["a"] = try fitted(:integer, text.trim_suffix(".00"))
    :retype(kind) => row["a"] = try fitted_source(kind, text, order)
    :split(_) if text == "" => row["rest"] = ""
    :split(:number) if text == "7 x" => (row["a"], row["rest"]) = ("7", "x")
    // "7,800" has two parts that fit as well, but it reads as one number.
    :split(:comma) if text == "7,8" => (row["a"], row["rest"]) = ("7", "8")
    :split(:date) if text == "3/4/2027 x" => {
      (row["a"], row["rest"]) = (try fitted_source(:date, "3/4/2027", order), "x")
    }
    :split(_) => return none
  }

  row
}

fn rows_of(register: Register) -> Map<Text, Row> {
  var rows = Map<Text, Row>()
  for id, cells in register.records {
    expect cells.size == register.columns.size
    var row = Map<Text, Text>()
    for at, column in register.columns { row[column.name] = cells[at].spelling() }
    rows[id] = row
  }

  rows
}

fn review_of(register: Register) -> Text? {
  some(reviews.review(register, only_stuck: false)) catch Refusal(_) { none }
}

// Random steps seldom get a migration to its end, so `finish` tries all that it takes,
// `correct` all that a correction does, and `reorder` gives an order to a record that has a draft.
type Move =
  | step(Step)
  | finish(Change)
  | correct(Id, source: Word, Change, Word)
  | reorder(Id, is_split: Bool, DateOrder)

fn steps_of(move: Move) -> List<Step> {
  match move {
    :step(step) => [step]
    :finish(change) => {
      opening: List<Step> = [:begin(change), :advance, :advance]
      opening + Id.all.map(id => Step.backfill(id)) + [:switch]
    }
    :correct(id, source, change, word) => {
      [:put(id, true, source), :begin(change), :correct(id, word, change is :split(_))]
    }
    :reorder(id, is_split, order) => {
      change: Change = if is_split { :split(:date) } else { :retype(:date) }
      source: Word = if is_split { :dated } else { :slashed }
      [:begin(change), :advance, :put(id, true, source), :order_dates(order)]
    }
  }
}

test "the register agrees with the model, and so does a replay of its entries" (moves: List<Move>) {
  var register = Register([Column { name: "a", kind: :text }, Column { name: "b", kind: :text }])
  var replayed = copy register, model = Model {}
  for step in moves.flat_map(move => steps_of(move)) {
    entry: Entry? = some(register.perform(request_for(step))) catch _ { none }
    expect (entry is not none) == model.follow(step)
    expect rows_of(register) == model.rows
    expect review_of(register) == model.review()
    expect register.columns.size == model.kinds.size
    expect register.columns.all(column => model.kinds.get(column.name) == column.kind)

    if entry is some(saved) { replayed.replay([saved]) }
    expect bytes.try_decode<Register>(bytes.encode(replayed)) == register
  }
}

// Each turn is taken by one of two stores, which stay open and so have to catch up with each other.
type Turn = move(is_first: Bool, Move) | compact(is_first: Bool) | reopen(is_first: Bool)

type Turns = List<Turn> where it.size <= 24

test "so does what two stores save, through compactions and restarts" (turns: Turns)
    with Fs, Disk, FileInfo, FileControl = FakeDisk.new() {
  columns = [Column { name: "a", kind: :text }, Column { name: "b", kind: :text }]
  store.create("db", Register(columns))
  var stores = [store.open("db"), store.open("db")], model = Model {}
  for turn in turns {
    match turn {
      :move(is_first, move) => for step in steps_of(move) {
        edit writer = stores[Int(is_first)]
        if model.follow(step) {
          writer.commit(_ => [request_for(step)])
          expect store.read("db") == writer.register()
        } else {
          expect writer.commit(_ => [request_for(step)]) fails Refusal(_)
        }
      }
      :compact(is_first) => stores[Int(is_first)].compact()
      :reopen(is_first) => stores[Int(is_first)] = store.open("db")
    }

    saved = store.read("db")
    expect (rows_of(saved), review_of(saved)) == (model.rows, model.review())
  }
}
