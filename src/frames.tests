const start = Position { salt: 7, offset: 12 }

type Payload = List<u8> where it.size > 0

fn framed(payloads: [List<u8>]) -> List<u8> {
  var file = List<u8>()
  for payload in payloads { file.extend(encode(payload, start.after(file.size))) }
  file
}

fn payloads_in(file: [u8]) -> List<List<u8>> {
  scan(file, start).frames.map(frame => copy frame.payload)
}

test "frames read back" (payloads: List<Payload>) {
  file = framed(payloads)
  expect payloads_in(file) == payloads
  expect scan(file, start).end == start.after(file.size)
}

test "a torn last frame is left out" (first: Payload, second: List<u8>, cut: u16, zeros: Bool) {
  var file = framed([first, second + [1]])
  (whole, size) = (framed([first]).size, file.size)
  file.truncate(whole + Int(cut) % (size - whole))
  if zeros { file.grow_to(size, 0) }
  expect payloads_in(file) == [first]
  expect scan(file, start).end == start.after(whole)
}

test "any flipped bit before the last frame is damage" {
  var file = framed([copy "one".bytes, [0]])
  file[each(0..19)] ^= u8(1) << each(0..8)
  expect scan(file, start) fails Damaged { offset: 12 }
}

test "a frame doesn't count in another file, or at another offset" {
  elsewhere = each(Position { ..start, salt: 8 }, start.after(1))
  expect payloads_in(encode("one", elsewhere)).is_empty()
}

test "a file has to begin with the header" {
  expect first_position(file_header(7)) == start
  expect first_position(file_header(7)[..each(0..12)]) fails Damaged { .. }
  expect first_position("id,amount\nA1,5\n") fails Damaged { offset: 0 }
}
