// All that's needed to carry a run on, and the bytes that it's saved as.
import bytes { Bytes }
import crc
import ./supervisor { Supervisor }
import ./survivors/traces { Traces }
import ./terms { Terms }

// `boot` names the boot in which the supervisor's clocks were read, and the traces left.
pub data Record { terms: Terms, boot: Text, supervisor: Supervisor, traces: Traces = Traces.new() }

Record is Bytes { is_saved = true }

// A record's bytes begin with this, and end with a checksum of what's between.
pub const heading = "lidwatch record\n"

pub fn Record.encode(self) -> List<u8> {
  body = bytes.encode(self)
  concat([heading, body, crc.crc32(0, body).be_bytes()])
}

// Returns none unless `saved` is one whole record.
pub fn decode(saved: [u8]) -> Record? {
  rest = try saved.strip_prefix(heading)
  body = try rest.slice(0, rest.size - 4)
  if rest.be32(body.size) != crc.crc32(0, body) { return none }
  bytes.try_decode<Record>(body)
}

// Nothing is lost or changed on the way.
claim every saved: Record { decode(saved.encode()) == saved }
