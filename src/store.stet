// Keeps a register in a folder, which any number of processes may use at once.
//
// The folder has one file of frames. The first frame is a snapshot of the register, and each later
// one is either a transaction or an empty seal. A seal follows each transaction before that is
// acknowledged, so that damage to the last one isn't mistaken for a torn write.
//
// Processes take turns by a lock on the folder, which ends with its process. They hold it to copy
// the file's bytes or to add a transaction, and decode the bulk of the file without it.
import bytes { Bytes }
import io
import ./frames { Damaged, Position }
import ./register { Entry, Register, Request }

data Transaction { entries: List<Entry> }

Transaction is Bytes { is_saved = true }

claim every saved: Transaction { bytes.try_decode<Transaction>(bytes.encode(saved)) == saved }
claim every saved: Register { bytes.try_decode<Register>(bytes.encode(saved)) == saved }

pub type FolderError = no_register | already_exists

fn log_path(folder: Path) -> Path { "{folder}/awards.log" }

// The register that a file holds, as far as `end`.
type Replica { register: Register, end: Position }

fn Replica.of_file(file: [u8]) -> Replica {
  start = frames.first_position(file)
  scan = frames.scan(file[start.offset..], start)
  snapshot = scan.frames.first() else fail Damaged { offset: start.offset }
  register = bytes.try_decode<Register>(snapshot.payload) else fail Damaged { offset: start.offset }
  var replica = Replica { register, end: scan.end }
  replica.replay(scan.frames[1..])
  replica
}

// Takes in the bytes that follow `end`.
fn Replica.catch_up(edit self, tail: [u8]) {
  scan = frames.scan(tail, @end)
  @replay(scan.frames)
  @end = scan.end
}

fn Replica.replay(edit self, later: [frames.Frame]) {
  for frame in later {
    is_seal = frame.payload.is_empty()
    if is_seal { continue }
    transaction = bytes.try_decode<Transaction>(frame.payload)
      else fail Damaged { offset: frame.offset }
    for entry in take transaction.entries { @register.apply(entry) }
  }
}

// Returns a whole file that holds just this register.
fn snapshot_file(register: Register) -> List<u8> {
  salt = Random.bytes(4).le32(0) else panic("four bytes make a u32")
  header = frames.file_header(salt)
  header + frames.encode(bytes.encode(register), Position { salt, offset: header.size })
}

pub fn create(folder: Path, register: Register) {
  io.make_folders(folder)
  _lock = io.lock("{folder}/")
  if io.exists(log_path(folder)) { fail FolderError.already_exists }
  io.save(log_path(folder), snapshot_file(register))
}

// Opening the log to append would create it, so every way in looks first.
fn take_turn(folder: Path, shared: Bool = false) -> io.Lock {
  if not io.exists(log_path(folder)) { fail FolderError.no_register }
  io.lock("{folder}/", shared: shared)
}

// Returns the register as it was at one moment.
pub fn read(folder: Path) -> Register {
  turn = take_turn(folder, shared: true)
  file = io.read(log_path(folder))
  _ = take turn
  Replica.of_file(file).register
}

// A register that's open for writing. It only holds other processes up during a call.
pub type Store { folder: Path, replica: Replica, bookmark: io.Bookmark? }

pub fn open(folder: Path) -> Store {
  turn = take_turn(folder)
  log = io.open_appender(log_path(folder))
  file = log.file.read_all()
  bookmark = log.into_bookmark()
  _ = take turn
  Store { folder, replica: Replica.of_file(file), bookmark }
}

// The register as this store's last turn left it.
pub fn Store.register(self) -> read Register { @replica.register }

// Shows `choose` the latest register, and performs all of the requests that it returns, or none.
// Nobody else can write in between. When this returns, the register that results is on the disk.
pub fn Store.commit<E>(edit self, choose: fn(Register) -> List<Request> fails E) {
  _turn = take_turn(@folder)
  var log = @open_log()
  var entries = List<Entry>()
  for request in choose(@replica.register) { entries.push(@replica.register.perform(request)) }

  // A writer that was killed may have left a torn frame, or a whole one that it hadn't synced.
  log.cut_to(@replica.end.offset)
  log.sync()
  if not entries.is_empty() {
    add_frame(edit log, edit @replica.end, bytes.encode(Transaction { entries }))
    add_frame(edit log, edit @replica.end, [])
  }

  @bookmark = log.into_bookmark()
}

// Replaces the log with a snapshot, which drops old edits and the columns that have been replaced.
pub fn Store.compact(edit self) {
  _turn = take_turn(@folder)
  _ = @open_log()
  io.save(log_path(@folder), snapshot_file(@replica.register))
}

// Brings the replica up to date, during a turn. It uses up the bookmark, so unless the turn ends
// well and leaves another, the next one reads the whole file and discards a half-changed replica.
fn Store.open_log(edit self) -> io.Appender {
  log = io.open_appender(log_path(@folder), @bookmark.take())
  match log.change {
    :same => {}
    :grown(_) => @replica.catch_up(log.file.reader(at: @replica.end.offset).read_all())
    :other => @replica = Replica.of_file(log.file.read_all())
  }

  log
}

fn add_frame(edit log: io.Appender, edit end: Position, payload: [u8]) {
  frame = frames.encode(payload, end)
  log.add(frame)
  log.sync()
  end = end.after(frame.size)
}
