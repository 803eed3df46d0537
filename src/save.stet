// What's kept of a season between runs, and the bytes that it's kept as: a checksum, and then the
// record. Decoding tests every type's claims, so it never gives a state that breaks the rules.
import bytes { Bytes }
import crc
import ./bubbles { Bubble }
import ./lamp { Sight }
import ./season { Season }

pub data Saved {
  season: Season,
  sight: Sight,
  faces_left: Bool,
  bubbles: List<Bubble> = [],
  beats: u32 = 0,
}

pub Saved is Bytes { is_saved = true }

const checksum_size = 4

pub fn encode(saved: Saved) -> List<u8> {
  claim decode(result) == saved

  record = bytes.encode(saved)
  var contents = List<u8>()
  contents.put_le32(crc.crc32(0, record))
  contents.extend(record)
  contents
}

// Returns none if the contents are damaged.
pub fn decode(contents: [u8]) -> Saved? {
  checksum = try contents.le32(0)
  record = contents[checksum_size..]
  if crc.crc32(0, record) != checksum { return none }
  bytes.try_decode<Saved>(record)
}
