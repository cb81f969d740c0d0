import system { FakeDisk }
import ./columns { Column }

with Fs, Disk, FileInfo, FileControl = FakeDisk.new()

fn new_store() -> Store {
  create("db", Register([Column { name: "amount", kind: :money }]))
  open("db")
}

fn Store.put(edit self, id: Str) { @commit(_ => [:put(id, [])]) }

fn saved_ids() -> List<Text> { read("db").records.keys() }

fn log_bytes() -> List<u8> { io.read(log_path("db")) }

test "two stores see each other's commits" {
  var first = new_store(), second = open("db")
  first.put("A1")
  second.put("A2")
  first.put("A3")
  expect first.register().records.keys() == ["A1", "A2", "A3"]
  expect saved_ids() == ["A1", "A2", "A3"]
}

test "a transaction with a refused request leaves no trace, even in its own store" {
  var store = new_store()
  expect store.commit(_ => [:put("A1", []), :delete("A9")]) fails
  store.put("A2")
  expect store.register().records.keys() == ["A2"]
  expect saved_ids() == ["A2"]
}

test "a torn transaction is ignored, and the next writer cuts it off" {
  var store = new_store()
  store.put("A1")
  (size, end) = (log_bytes().size, io.read(end_path("db")))
  store.put("A2")
  io.save(log_path("db"), log_bytes()[..size + each(1..24)])
  io.save(end_path("db"), end)
  expect saved_ids() == ["A1"]
  store.put("A3")
  expect saved_ids() == ["A1", "A3"]
}

test "a transaction that a power cut left as zeros is ignored, whatever the log's salt" {
  // With this salt, sixteen zeros at byte 4096 have the checksums of an empty frame.
  salt: u32 = 0xf39818b6 ^ 4096
  header = frames.file_header(salt)
  snapshot = bytes.encode(Register([Column { name: "amount", kind: :money }]))
  file = header + frames.encode(snapshot, frames.first_position(header))
  Fs.files["db/awards.log"] = file
  acknowledge("db", Position { salt, offset: file.size })
  var store = open("db")
  store.put("A1")
  expect store.replica.end.salt == salt
  io.save(log_path("db"), log_bytes() + List.filled(8192, u8(0)))
  expect saved_ids() == ["A1"]
  store.put("A2")
  expect saved_ids() == ["A1", "A2"]
}

test "an edit isn't acknowledged on top of a transaction that a failed sync lost" {
  var store = new_store()
  store.put("A1")

  // The sync after the write fails, and so does the cut that would take the write back.
  Fs.failing_changes = [2, 0]
  expect store.put("A2".repeat(5000)) fails io.Error { .. }
  expect Fs.has_lost_writes()
  var next = open("db")
  next.put("A3")
  Disk.restart(0)
  expect saved_ids().has("A3")
}

// A large transaction reaches new blocks, which a failed sync loses in another way.
type Work = small_put | large_put | empty_commit | compact

// Returns whether the work was acknowledged.
fn Store.attempt(edit self, work: Work, id: Str) -> Bool {
  {
    match work {
      :small_put => @put(id)
      :large_put => @commit(_ => [:put(id, []), :put(id.repeat(5000), [])])
      :empty_commit => @commit(_ => [])
      :compact => @compact()
    }
  } catch io.Error { .. } {
    return false
  }

  true
}

test "whatever is acknowledged after a run of disk errors lasts through a power cut" {
  var failing = new_store(), next = open("db")
  failing.put("A1")
  Fs.failing_changes = [each(0..16)][..] + List.filled(each(0..3), 0)
  _ = failing.attempt(each(Work.all), "A2")
  Fs.failing_changes = []
  expect next.attempt(each(Work.all), "A3")
  acknowledged = copy next.register()
  Disk.restart(each(0..2))
  expect read("db") == acknowledged and acknowledged.records.has("A1")
}

type Damage = flipped | cut_off | zeroed_to_the_end

test "damage anywhere in the log is reported, and nothing is written over it" {
  var store = new_store()
  for id in ["A1", "A2"] { store.put(id) }
  (intact, damage) = (log_bytes(), each(Damage.all))
  for at in 0..intact.size {
    var file = copy intact
    if damage is :flipped { file[at] ^= 0x10 } else { file.truncate(at) }
    if damage is :zeroed_to_the_end { file.grow_to(intact.size, 0) }
    if file == intact { continue }
    io.save(log_path("db"), file)
    expect read("db") fails Damaged { .. }
    expect open("db") fails Damaged { .. }
    expect store.put("A3") fails Damaged { .. }
    expect store.compact() fails Damaged { .. }
    expect log_bytes() == file
  }
}

type Event = put | compact
type History = List<Event> where it.size <= 8

test "no earlier log, and no other register's, is passed off as the records" (history: History) {
  create("other", Register([Column { name: "title", kind: :text }]))
  var store = new_store(), logs: List<List<u8>> = [io.read(log_path("other")), log_bytes()]
  for at, event in history + [:put] + history {
    if event is :put { store.put("A{at}") } else { store.compact() }
    logs.push(log_bytes())
  }

  latest = read("db")
  for log in logs {
    io.save(log_path("db"), log)
    if log == logs[logs.size - 1] {
      expect read("db") == latest
    } else {
      expect read("db") fails
      expect open("db") fails
      expect store.put("B") fails
      expect store.compact() fails
      expect log_bytes() == log
    }
  }
}

test "a damaged awards.end is reported, and the log can be read without it" {
  var store = new_store()
  store.put("A1")
  io.save(end_path("db"), "")
  expect read("db") fails FolderError.damaged_end
  io.remove(end_path("db"))
  expect saved_ids() == ["A1"]
}

test "any flipped bit or lost byte in awards.end is blamed on that file" {
  var store = new_store()
  store.put("A1")
  intact = io.read(end_path("db"))
  for at in 0..intact.size {
    io.save(end_path("db"), intact[..at])
    expect read("db") fails FolderError.damaged_end
    for bit in 0..8 {
      var file = copy intact
      file[at] ^= u8(1) << bit
      io.save(end_path("db"), file)
      expect read("db") fails FolderError.damaged_end
    }
  }
}

test "an awards.end from before it had a checksum still guards the log" {
  var store = new_store()
  store.put("A1")
  io.save(end_path("db"), bytes.encode(store.replica.end))
  expect saved_ids() == ["A1"]
  io.save(log_path("db"), log_bytes()[..log_bytes().size - 1])
  expect read("db") fails Damaged { .. }
}

test "compactions that are cut short, one after another, leave every record readable" {
  var store = new_store()
  store.put("A1")
  for _ in 0..2 {
    Fs.failing_changes = [each(0..20)]
    store.compact() catch _ {}
    Fs.failing_changes = []
  }

  Disk.restart(each(0..4))
  expect saved_ids() == ["A1"]
}

test "a register is neither made by accident nor made twice" {
  io.make_folders("db")
  expect open("db") fails FolderError.no_register
  expect read("elsewhere") fails FolderError.no_register
  _ = new_store()
  expect new_store() fails FolderError.already_exists
}

test "compacting keeps other stores' commits, and they carry on afterward" {
  var first = new_store(), second = open("db")
  for _ in 0..20 { second.put("A1") }
  before = log_bytes().size
  first.compact()
  expect log_bytes().size < before / 4
  second.put("A2")
  first.put("A3")
  expect saved_ids() == ["A1", "A2", "A3"]
}
