// A journey as the bytes of its file: a title, a checksum, and then all of its state.
import bytes
import crc
import ./journey { Journey }

pub const title = "Bear on Thin Ice journey\n"

pub fn encode(journey: Journey) -> List<u8> {
  state = bytes.encode(journey)
  concat([title, crc.crc32(0, state).be_bytes(), state])
}

// Returns none unless this is a whole saved journey.
pub fn decode(contents: [u8]) -> Journey? {
  rest = try contents.strip_prefix(title)
  checksum = try rest.be32(0)
  state = rest[4..]
  if crc.crc32(0, state) != checksum { return none }
  bytes.try_decode<Journey>(state)
}

// All of a journey is saved, down to each cell, crack and paw.
pub proof fn reads_back(journey: Journey) {
  claim decode(encode(journey)) is some(back) and identical(back, journey)
}
