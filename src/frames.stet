// Divides a file into checksummed frames, so that a write that was cut short can be told from
// damage.
//
//     file  = "awards1\n", salt (4 bytes), frame, frame, ...
//     frame = payload size (8), payload checksum (4), header checksum (4), payload
//
// Numbers are little-endian, and checksums are CRC-32C. A header's checksum also covers the file's
// random salt and the frame's offset. So a frame only counts where it was written, and not if it
// turns up in a payload, or among the old bytes that a power cut can leave at the end of a file.
import bytes { Bytes }
import crc

const magic = "awards1\n"
const file_header_size = 12
const frame_header_size = 16

// Where a frame starts: in which file, and how far into it.
pub data Position { salt: u32, offset: Size }

pub Position is Bytes { is_saved = true }

pub data Damaged { offset: Size }

pub fn Position.after(self, size: Size) -> Position { Position { ..self, offset: @offset + size } }

pub fn file_header(salt: u32) -> List<u8> { concat([magic, salt.le_bytes()]) }

pub fn first_position(file: [u8]) -> Position {
  if not file.starts_with(magic) { fail Damaged { offset: 0 } }
  salt = file.le32(magic.size) else fail Damaged { offset: magic.size }
  Position { salt, offset: file_header_size }
}

pub fn encode(payload: [u8], at: Position) -> List<u8> {
  var frame = List<u8>()
  frame.put_le64(u64(payload.size))
  frame.put_le32(crc.crc32c(0, payload))
  frame.put_le32(header_checksum(frame, at))
  frame.extend(payload)
  frame
}

fn header_checksum(size_and_checksum: [u8], at: Position) -> u32 {
  crc.crc32c(crc.crc32c(at.salt, u64(at.offset).le_bytes()), size_and_checksum)
}

// Returns the payload of the frame that `data` begins with, if it's whole.
pub fn decode(data: [u8], at: Position) -> [u8]? {
  size = try data.le64(0)
  if data.size < frame_header_size or size > u64(data.size - frame_header_size) { return none }
  if data.le32(12) != header_checksum(data[..12], at) { return none }
  payload = data[frame_header_size..frame_header_size + Int(size)]
  if data.le32(8) == crc.crc32c(0, payload) { payload } else { none }
}

pub data Frame { offset: Size, payload: [u8] }
pub data Scan { frames: List<Frame>, end: Position }

// Finds the whole frames in `data`, which is a file's contents from `start` to its end.
//
// A writer syncs the file before it adds a frame, so a crash can tear only the last one. If a whole
// frame comes anywhere after a broken one, the broken one was damaged later.
pub fn scan(data: [u8], start: Position) -> Scan {
  var frames = List<Frame>(), used = 0
  while decode(data[used..], start.after(used)) is some(payload) {
    frames.push(Frame { offset: start.offset + used, payload })
    used += frame_header_size + payload.size
  }

  end = start.after(used)
  for later in used + 1..data.size {
    if decode(data[later..], start.after(later)) is not none { fail Damaged { offset: end.offset } }
  }

  Scan { frames, end }
}
