// What awards.end holds: which file the log is, and how far it has been acknowledged.
import bytes { Bytes }
import ./frames { Position }

// The log has the salt of one of the `ends`, and reaches at least that far. There's only more than
// one while a compaction is replacing the log, or after one was cut short.
//
// If it `allows_other_logs`, nothing is known about a log with another salt. That's when there's no
// awards.end, or one from an earlier version, whose compactions left it as it was.
pub data Acknowledged { ends: List<Position>, allows_other_logs: Bool }

pub Acknowledged is Bytes { is_saved = true }

pub fn Acknowledged.nothing() -> Acknowledged { Acknowledged { ends: [], allows_other_logs: true } }

pub fn Acknowledged.up_to(end: Position) -> Acknowledged {
  Acknowledged { ends: [end], allows_other_logs: false }
}

// Allows a log that's about to take the place of the current one.
pub fn Acknowledged.or_up_to(self, end: Position) -> Acknowledged {
  Acknowledged { ..self, ends: @ends + [end] }
}

// The file is one frame with nothing before it.
const file_start = Position { salt: 0, offset: 0 }

pub fn Acknowledged.file(self) -> List<u8> {
  claim Acknowledged.of_file(result) == self

  frames.encode(bytes.encode(self), file_start)
}

// Returns none if the file is damaged.
pub fn Acknowledged.of_file(file: [u8]) -> Acknowledged? {
  payload = frames.decode(file, file_start)
  if payload is some(saved) and bytes.try_decode<Acknowledged>(saved) is some(acknowledged) {
    return acknowledged
  }

  // Earlier versions saved one position, and the first had no frame around it.
  end = try bytes.try_decode<Position>(payload else file)
  Acknowledged { ends: [end], allows_other_logs: true }
}
