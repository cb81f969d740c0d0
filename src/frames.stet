// Divides a file into checksummed frames, so that a write that was cut short can be told from
// damage.
//
//     file  = "awards1\n", salt (4 bytes), frame, frame, ...
//     frame = payload size (8), payload checksum (4), header checksum (4), payload
//
// Numbers are little-endian, and checksums are CRC-32C. A header's checksum also covers the file's
// random salt and the frame's offset. So a frame only counts where it was written, and not if it
// turns up in a payload, or among the old bytes that a power cut can leave at the end of a file.
//
// A payload is never empty. An empty one has a size and a checksum of 0, so a long run of zeros,
// which a power cut can leave too, would have a fair chance of holding such a frame.
import bytes { Bytes }
import crc

const magic = "awards1\n"
const file_header_size = 12
const frame_header_size = 16

// Where a frame starts: in which file, and how far into it.
pub data Position { salt: u32, offset: Size }

pub Position is Bytes { is_saved = true }

pub data Damaged { offset: Size }

pub fn Position.after(self, size: Size) -> Position { Position { ..self, offset: @offset + size } }

pub fn file_header(salt: u32) -> List<u8> { concat([magic, salt.le_bytes()]) }

pub fn first_position(file: [u8]) -> Position {
  if not file.starts_with(magic) { fail Damaged { offset: 0 } }
  salt = file.le32(magic.size) else fail Damaged { offset: magic.size }
  Position { salt, offset: file_header_size }
}

// A whole frame with this payload is `from` bytes into `data`, which starts at `start`.
pub spec fn has_frame(data: [u8], start: Position, from: Int, payload: [u8]) -> Bool {
  0 <= from
    and payload.size > 0
    and from + frame_header_size + payload.size <= data.size
    and data.le64(from) == payload.size
    and data.le32(from + 8) == crc.crc32c_of(0, payload)
    and u64.of(start.offset + from) is some(offset)
    and data.le32(from + 12)
      == crc.crc32c_of(crc.crc32c_of(start.salt, offset.le_bytes()), data[from..from + 12])
    and data[from + frame_header_size..from + frame_header_size + payload.size] == payload
}

pub spec fn size_of(payloads: [List<u8>]) -> Int {
  payloads.sum(payload => frame_header_size + payload.size)
}

// `data` begins with a frame for each payload, one after another. Anything may follow them.
pub spec fn has_frames(data: [u8], start: Position, payloads: [List<u8>]) -> Bool {
  every at, payload in payloads { has_frame(data, start, size_of(payloads[..at]), payload) }
}

// What follows them, if anything, has no whole frame in it.
pub spec fn has_only_frames(data: [u8], start: Position, payloads: [List<u8>]) -> Bool {
  has_frames(data, start, payloads) and every from in size_of(payloads)..data.size {
    every payload: List<u8> { not has_frame(data, start, from, payload) }
  }
}

// A writer that adds a frame at the end leaves the earlier ones as they were.
pub proof fn adding_keeps_frames(
  data: [u8],
  start: Position,
  saved: [List<u8>],
  frame: [u8],
  end: Position,
  payload: [u8],
) {
  require has_frames(data, start, saved), data.size == size_of(saved)
  require end.salt == start.salt, end.offset == start.offset + data.size
  require has_frame(frame, end, 0, payload), frame.size == frame_header_size + payload.size

  claim has_only_frames(data + frame, start, saved + [payload])
}

proof fn zeros_hold_no_frame(data: [u8], start: Position) {
  claim every saved: List<List<u8>> {
    if has_frames(data, start, saved) and every at in size_of(saved)..data.size { data[at] == 0 } {
      has_only_frames(data, start, saved)
    }
  }
}

pub fn encode(payload: [u8], at: Position) -> List<u8> {
  require payload.size > 0
  claim result.size == frame_header_size + payload.size and has_frame(result, at, 0, payload)

  var frame = List<u8>()
  frame.put_le64(u64(payload.size))
  frame.put_le32(crc.crc32c(0, payload))
  frame.put_le32(header_checksum(frame, at))
  frame.extend(payload)
  frame
}

fn header_checksum(size_and_checksum: [u8], at: Position) -> u32 {
  crc.crc32c(crc.crc32c(at.salt, u64(at.offset).le_bytes()), size_and_checksum)
}

// Returns the payload of the frame that `data` begins with, if it's whole.
pub fn decode(data: [u8], at: Position) -> [u8]? {
  claim if result is some(payload) { has_frame(data, at, 0, payload) }
  claim every payload: List<u8> {
    if has_frame(data, at, 0, payload) { result == payload }
  }

  size = try data.le64(0)
  if data.size < frame_header_size { return none }
  if size == 0 or size > u64(data.size - frame_header_size) { return none }
  if data.le32(12) != header_checksum(data[..12], at) { return none }
  payload = data[frame_header_size..frame_header_size + Int(size)]
  if data.le32(8) == crc.crc32c(0, payload) { payload } else { none }
}

pub data Frame { offset: Size, payload: [u8] }
pub data Scan { frames: List<Frame>, end: Position }

// Finds the whole frames in `data`, which is a file's contents from `start` to its end.
//
// A writer syncs the file before it adds a frame, so a crash can tear only the last one. If a whole
// frame comes anywhere after a broken one, the broken one was damaged later.
pub fn scan(data: [u8], start: Position) -> Scan {
  // Whatever comes after some whole frames, they're all found, or else damage is reported.
  claim every saved: List<List<u8>> {
    if has_frames(data, start, saved) and succeeds {
      saved.size <= result.frames.size
        and every at, payload in saved { result.frames[at].payload == payload }
    }
  }

  // If nothing comes after them but a torn end, it finds just those.
  claim every saved: List<List<u8>> {
    if has_only_frames(data, start, saved) {
      succeeds
        and result.frames.size == saved.size
        and result.end.offset == start.offset + size_of(saved)
    }
  }

  // The zeros that a power cut leaves in place of a write are a torn end, however many there are.
  claim every saved: List<List<u8>> {
    if has_frames(data, start, saved) and every at in size_of(saved)..data.size { data[at] == 0 } {
      succeeds and result.frames.size == saved.size
    }
  }

  proof zeros_hold_no_frame(data, start)
  var frames = List<Frame>(), used = 0
  while decode(data[used..], start.after(used)) is some(payload) {
    invariant every saved: List<List<u8>> {
      if has_frames(data, start, saved) {
        (every at in 0..min(frames.size, saved.size) { frames[at].payload == saved[at] })
          and if frames.size <= saved.size {
            used == size_of(saved[..frames.size])
          } else {
            used > size_of(saved)
          }
      }
    }

    invariant every saved: List<List<u8>> {
      if has_frames(data, start, saved) and frames.size < saved.size {
        has_frame(data[used..], start.after(used), 0, saved[frames.size])
      }
    }

    invariant every saved: List<List<u8>> {
      if has_only_frames(data, start, saved) { frames.size <= saved.size }
    }

    prove has_frame(data, start, used, payload)
    prove every saved: List<List<u8>> {
      if has_only_frames(data, start, saved) { used < size_of(saved) }
    }

    frames.push(Frame { offset: start.offset + used, payload })
    used += frame_header_size + payload.size
  }

  end = start.after(used)
  for later in used + 1..data.size {
    prove if decode(data[later..], start.after(later)) is some(stray) {
      has_frame(data, start, later, stray)
    }

    if decode(data[later..], start.after(later)) is not none { fail Damaged { offset: end.offset } }
  }

  Scan { frames, end }
}
