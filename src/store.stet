// Keeps a register in a folder, which any number of processes may use at once.
//
// awards.log is a file of frames. The first is a snapshot of the register, and each later one is a
// transaction. awards.end says which log it is and how far it has been acknowledged, so that one
// that has lost its end isn't mistaken for one with a torn write, nor an older one for the latest.
//
// Processes take turns by a lock on the folder, which ends with its process. They hold it to copy
// the file's bytes or to add a transaction, and decode the bulk of the file without it.
import bytes { Bytes }
import io
import ./acknowledgments { Acknowledged }
import ./frames { Damaged, Position }
import ./register { Entry, Register, Request, equal_registers_are_alike }

data Transaction { entries: List<Entry> }

Transaction is Bytes { is_saved = true }

claim every saved: Transaction { bytes.try_decode<Transaction>(bytes.encode(saved)) == saved }
claim every saved: Register { bytes.try_decode<Register>(bytes.encode(saved)) == saved }

pub type FolderError = no_register | already_exists | damaged_end | lost_log | wrong_log

fn log_path(folder: Path) -> Path { "{folder}/awards.log" }
fn end_path(folder: Path) -> Path { "{folder}/awards.end" }

fn save_acknowledged(folder: Path, acknowledged: Acknowledged) {
  claim before io.save(_, file, durable) { durable and Acknowledged.of_file(file) == acknowledged }
  claim if succeeds { io.save returned _ }

  io.save(end_path(folder), acknowledged.file())
}

// From now on, only this log will do, and only if it reaches `end`.
fn acknowledge(folder: Path, end: Position) {
  claim before save_acknowledged(_, saved) { saved.ends == [end] and not saved.allows_other_logs }
  claim if succeeds { save_acknowledged returned _ }

  save_acknowledged(folder, Acknowledged.up_to(end))
}

fn read_acknowledged(folder: Path) -> Acknowledged {
  file = io.read(end_path(folder)) catch io.Error { reason: :missing, .. } {
    return Acknowledged.nothing()
  }

  Acknowledged.of_file(file) else fail FolderError.damaged_end
}

// The register that a file holds, as far as `end`.
type Replica { register: Register, end: Position }

// A transaction, with the register that its writer started from.
spec data Commit { from: Register, transaction: Transaction }

// What the last writer had, if each one started from what the one before it left.
spec fn after_commits(start: Register, commits: [Commit]) -> Register? {
  claim if start.is_sound() and result is some(after) { after.is_sound() }

  commit = commits.last() else return start
  before = try after_commits(start, commits[..commits.size - 1])
  if commit.from == before { commit.from.after(commit.transaction.entries) } else { none }
}

spec fn spell_commits(payloads: [List<u8>], commits: [Commit]) -> Bool {
  payloads.size == commits.size
    and every at in 0..commits.size { bytes.spells(payloads[at], commits[at].transaction) }
}

spec fn holds_commits(later: [frames.Frame], commits: [Commit]) -> Bool {
  later.size == commits.size
    and every at in 0..commits.size { bytes.spells(later[at].payload, commits[at].transaction) }
}

fn Replica.of_file(file: [u8]) -> Replica {
  // If the file holds a snapshot and the commits since, and at most a torn end, this is the
  // register that the last writer had. So it's sound if the snapshot was.
  claim every first: Register, commits: List<Commit>, saved: List<List<u8>> {
    if frames.first_position(file) returns begin
        and frames.has_only_frames(file[begin.offset..], begin, saved)
        and saved.size > 0
        and bytes.spells(saved[0], first)
        and spell_commits(saved[1..], commits)
        and after_commits(first, commits) is some(latest) {
      succeeds and result.register == latest and if first.is_sound() { result.register.is_sound() }
    }
  }

  start = frames.first_position(file)
  scan = frames.scan(file[start.offset..], start)
  snapshot = scan.frames.first() else fail Damaged { offset: start.offset }
  register = bytes.try_decode<Register>(snapshot.payload) else fail Damaged { offset: start.offset }
  var replica = Replica { register, end: scan.end }
  replica.replay(scan.frames[1..])

  // This step only makes the proof quicker.
  prove every first: Register, commits: List<Commit> {
    if first.is_sound() and after_commits(first, commits) == replica.register {
      replica.register.is_sound()
    }
  } by {
    if after_commits(first, commits) is some(latest) and latest == replica.register {
      equal_registers_are_alike(latest, replica.register)
    }
  }

  replica
}

// Takes in the bytes that follow `end`.
fn Replica.catch_up(edit self, tail: [u8]) {
  // A store that stays open gets the register that the last writer had too.
  claim every commits: List<Commit>, saved: List<List<u8>> {
    if frames.has_only_frames(tail, old @end, saved)
        and spell_commits(saved, commits)
        and after_commits(old @register, commits) is some(latest) {
      succeeds and @register == latest and if (old @register).is_sound() { @register.is_sound() }
    }
  }

  scan = frames.scan(tail, @end)
  @replay(scan.frames)
  @end = scan.end
  prove every commits: List<Commit> {
    if (old @register).is_sound() and after_commits(old @register, commits) == @register {
      @register.is_sound()
    }
  } by {
    if after_commits(old @register, commits) is some(latest) and latest == @register {
      equal_registers_are_alike(latest, @register)
    }
  }
}

fn Replica.check_reaches(self, acknowledged: Acknowledged) {
  // A log that awards.end names is accepted exactly if it has all that was acknowledged.
  claim if any end in acknowledged.ends { end.salt == @end.salt } {
    succeeds == any end in acknowledged.ends { end.salt == @end.salt and end.offset <= @end.offset }
  } else {
    succeeds == acknowledged.allows_other_logs
  }

  if acknowledged.ends.any(end => end.salt == @end.salt and end.offset <= @end.offset) { return }
  if acknowledged.ends.any(end => end.salt == @end.salt) { fail Damaged { offset: @end.offset } }
  if not acknowledged.allows_other_logs { fail FolderError.wrong_log }
}

fn Replica.replay(edit self, later: [frames.Frame]) {
  // If the frames hold what the writers committed, this ends with the register that they had.
  claim every writer: Register, commits: List<Commit> {
    if writer == old @register
        and holds_commits(later, commits)
        and after_commits(writer, commits) is some(latest) {
      succeeds and @register == latest
    }
  }

  for at, frame in later {
    invariant every writer: Register, commits: List<Commit> {
      if writer == old @register
          and holds_commits(later, commits)
          and after_commits(writer, commits[..at]) is some(latest) {
        @register == latest
      }
    }

    transaction = bytes.try_decode<Transaction>(frame.payload)
      else fail Damaged { offset: frame.offset }
    spec before = @register
    spec entries = transaction.entries
    @register.replay(take transaction.entries)
    prove every writer: Register, commits: List<Commit> {
      if writer == old @register
          and holds_commits(later, commits)
          and after_commits(writer, commits[..at + 1]) is some(latest) {
        @register == latest
      }
    } by {
      prove identical(commits[..at + 1][..at], commits[..at])
      prove after_commits(writer, commits[..at]) is some(earlier)
        and commits[at].from == earlier
        and earlier == before
      prove commits[at].from == before
      prove commits[at].transaction.entries == entries
    }
  }
}

fn new_salt() -> u32 { Random.bytes(4).le32(0) else panic("four bytes make a u32") }

// Returns a whole file that holds just this register.
fn snapshot_file(register: Register, salt: u32) -> List<u8> {
  // It's a file of the form that `Replica.of_file` reads back.
  claim frames.first_position(result) returns begin and any saved: List<u8> {
    bytes.spells(saved, register) and frames.has_only_frames(result[begin.offset..], begin, [saved])
  }

  header = frames.file_header(salt)
  start = Position { salt, offset: header.size }
  payload = bytes.encode(register)
  file = header + frames.encode(payload, start)
  prove frames.has_frame(file[start.offset..], start, 0, payload)
  prove frames.has_only_frames(file[start.offset..], start, [payload])
  file
}

// awards.end is only ever made after the log, so if it's there first, a missing log has been lost.
fn has_register(folder: Path) -> Bool {
  has_end = io.exists(end_path(folder))
  has_log = io.exists(log_path(folder))
  if has_end and not has_log { fail FolderError.lost_log }
  has_log
}

pub fn create(folder: Path, register: Register) {
  io.make_folders(folder)
  _lock = io.lock("{folder}/")
  if has_register(folder) { fail FolderError.already_exists }
  salt = new_salt()
  file = snapshot_file(register, salt)
  io.save(log_path(folder), file)
  acknowledge(folder, Position { salt, offset: file.size })
}

// Opening the log to append would create it, so every way in looks first.
fn take_turn(folder: Path, shared: Bool = false) -> io.Lock {
  if not has_register(folder) { fail FolderError.no_register }
  io.lock("{folder}/", shared: shared)
}

// Returns the register as it was at one moment.
pub fn read(folder: Path) -> Register {
  claim if succeeds { Replica.check_reaches returned _ }

  turn = take_turn(folder, shared: true)
  file = io.read(log_path(folder))
  acknowledged = read_acknowledged(folder)
  _ = take turn
  replica = Replica.of_file(file)
  replica.check_reaches(acknowledged)
  replica.register
}

// A register that's open for writing. It only holds other processes up during a call.
pub type Store { folder: Path, replica: Replica, bookmark: io.Bookmark? }

pub fn open(folder: Path) -> Store {
  claim if succeeds { Replica.check_reaches returned _ }

  turn = take_turn(folder)
  log = io.open_appender(log_path(folder))
  file = log.file.read_all()
  acknowledged = read_acknowledged(folder)
  bookmark = log.into_bookmark()
  _ = take turn
  replica = Replica.of_file(file)
  replica.check_reaches(acknowledged)
  Store { folder, replica, bookmark }
}

// The register as this store's last turn left it.
pub fn Store.register(self) -> read Register { @replica.register }

// Shows `choose` the latest register, and performs all of the requests that it returns, or none.
// Nobody else can write in between. When this returns, the register that results is on the disk.
pub fn Store.commit<E>(edit self, choose: fn(Register) -> List<Request> fails E) {
  // What's saved is the entries that were just performed.
  claim before io.Appender.add(_, frame) {
    last Register.perform_each returned entries
      and last frames.encode(payload, _) returned encoded
      and bytes.spells(payload, Transaction { entries })
      and frame == encoded
  }

  // It's synced before it's acknowledged, and no failure to save it is passed over.
  claim before acknowledge(_, _) {
    io.Appender.sync returned _
      and after io.Appender.add(_, _) returned _ { io.Appender.sync returned _ }
  }

  claim if succeeds {
    acknowledge returned _ and io.Appender.add never failed and io.Appender.sync never failed
  }

  claim if succeeds {
    last Register.perform_each returned entries
      and (entries.is_empty() or io.Appender.add returned _)
  }

  // Nothing is cut off the log or saved over it until it has been read and found whole.
  claim before io.save(_, _, _) { take_turn returned _ and Replica.check_reaches returned _ }
  claim before io.Appender.cut_to(_, _) {
    take_turn returned _ and Replica.check_reaches returned _
  }

  _turn = take_turn(@folder)
  acknowledged = read_acknowledged(@folder)
  var log = @open_log(acknowledged)

  // A transaction that wasn't acknowledged may be one whose sync failed. That reads back until the
  // power fails, but no later sync saves it, so nothing may be added after it.
  if not acknowledged.ends.has(@replica.end) {
    @replace_log(acknowledged)
    log = io.open_appender(log_path(@folder))
  }

  entries = @replica.register.perform_each(choose(@replica.register))

  // A writer that was killed may have left a torn frame, or a new log whose name it hadn't synced.
  log.cut_to(@replica.end.offset)
  log.sync()
  if not entries.is_empty() {
    frame = frames.encode(bytes.encode(Transaction { entries }), @replica.end)
    log.add(frame)
    log.sync()
    @replica.end = @replica.end.after(frame.size)
  }

  acknowledge(@folder, @replica.end)
  @bookmark = log.into_bookmark()
}

// As `commit`, for a caller that has something to report afterward. `choose` returns a finding
// along with its requests, and this returns that finding once they're saved.
pub fn Store.commit_returning<T: Owned, E>(
  edit self,
  choose: fn(Register) -> (List<Request>, T) fails E,
) -> T {
  // `commit` only takes requests from its closure, so the finding leaves by this variable.
  var kept: T? = none
  @commit(register => {
    (requests, finding) = choose(register)
    kept = some(finding)
    requests
  })

  kept else panic("a commit that succeeds has chosen its requests")
}

// Replaces the log with a snapshot, which drops old edits and the columns that have been replaced.
pub fn Store.compact(edit self) {
  claim before io.save(_, _, _) { take_turn returned _ and Replica.check_reaches returned _ }

  _turn = take_turn(@folder)
  acknowledged = read_acknowledged(@folder)
  _ = @open_log(acknowledged)
  @replace_log(acknowledged)
}

// Saves the replica as a new log, during a turn in which it has been brought up to date.
fn Store.replace_log(edit self, acknowledged: Acknowledged) {
  salt = new_salt()
  file = snapshot_file(@replica.register, salt)
  end = Position { salt, offset: file.size }

  // A crash may leave either log, so awards.end allows both until the new one is in place.
  save_acknowledged(@folder, acknowledged.or_up_to(end))
  io.save(log_path(@folder), file)
  save_acknowledged(@folder, Acknowledged.up_to(end))
  @replica.end = end
}

// Brings the replica up to date, during a turn. It uses up the bookmark, so unless the turn ends
// well and leaves another, the next one reads the whole file and discards a half-changed replica.
fn Store.open_log(edit self, acknowledged: Acknowledged) -> io.Appender {
  log = io.open_appender(log_path(@folder), @bookmark.take())
  match log.change {
    :same => {}
    :grown(_) => @replica.catch_up(log.file.reader(at: @replica.end.offset).read_all())
    :other => @replica = Replica.of_file(log.file.read_all())
  }

  @replica.check_reaches(acknowledged)
  log
}
