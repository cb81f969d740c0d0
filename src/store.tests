import system { FakeDisk }
import ./columns { Column }

with Fs, Disk, FileInfo, FileControl = FakeDisk.new()

fn new_store() -> Store {
  create("db", Register([Column { name: "amount", kind: :money }]))
  open("db")
}

fn Store.put(edit self, id: Str) { @commit(_ => [:put(id, [])]) }

fn saved_ids() -> List<Text> { read("db").records.keys() }

fn log_bytes() -> List<u8> { io.read(log_path("db")) }

test "two stores see each other's commits" {
  var first = new_store(), second = open("db")
  first.put("A1")
  second.put("A2")
  first.put("A3")
  expect first.register().records.keys() == ["A1", "A2", "A3"]
  expect saved_ids() == ["A1", "A2", "A3"]
}

test "a transaction with a refused request leaves no trace, even in its own store" {
  var store = new_store()
  expect store.commit(_ => [:put("A1", []), :delete("A9")]) fails
  store.put("A2")
  expect store.register().records.keys() == ["A2"]
  expect saved_ids() == ["A2"]
}

test "a torn transaction is ignored, and the next writer cuts it off" {
  var store = new_store()
  store.put("A1")
  before = log_bytes().size
  store.put("A2")
  io.save(log_path("db"), log_bytes()[..before + each(1..24)])
  expect saved_ids() == ["A1"]
  store.put("A3")
  expect saved_ids() == ["A1", "A3"]
}

test "a changed byte anywhere is reported, or else loses nothing" {
  var store = new_store()
  for id in ["A1", "A2"] { store.put(id) }
  intact = log_bytes()
  last_seal = intact.size - 16
  for at in 0..intact.size {
    var file = copy intact
    file[at] ^= 0x10
    io.save(log_path("db"), file)
    if at < last_seal {
      expect read("db") fails Damaged { .. }
      expect store.put("A3") fails Damaged { .. }
      expect log_bytes() == file
    } else {
      expect saved_ids() == ["A1", "A2"]
    }
  }
}

test "a register is neither made by accident nor made twice" {
  io.make_folders("db")
  expect open("db") fails FolderError.no_register
  expect read("elsewhere") fails FolderError.no_register
  _ = new_store()
  expect new_store() fails FolderError.already_exists
}

test "compacting keeps other stores' commits, and they carry on afterward" {
  var first = new_store(), second = open("db")
  for _ in 0..20 { second.put("A1") }
  before = log_bytes().size
  first.compact()
  expect log_bytes().size < before / 4
  second.put("A2")
  first.put("A3")
  expect saved_ids() == ["A1", "A2", "A3"]
}
