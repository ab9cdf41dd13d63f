// A version's id, and how it's written.
import codec

pub type VersionId = u64

// Ids only go up, so none is used twice. They also keep up with the clock, so that a server that's
// restored from a backup doesn't give out the ids of the versions that it lost.
pub fn next(last: VersionId, now: Moment) -> VersionId {
  claim result > last

  max(last + 1, u64(max(now.ms(), 0)) * ids_per_ms)
}

const ids_per_ms = 4_096

expect next(0, Moment.epoch() + 1ms) == 4_096
expect next(4_096, Moment.epoch() + each(1ms, 0ms, -1h)) == 4_097

pub fn written(id: VersionId) -> Text { id.hex(16) }

// Returns none unless the text is 16 characters from 0 to 9 and a to f.
pub fn parse(text: Str) -> VersionId? {
  if text.size != 16 or not text.bytes.all(c => c is '0'..='9' | 'a'..='f') { return none }

  (try codec.from_hex(text)).be64(0)
}

expect parse("00000000000001af") == 0x1af and parse("f".repeat(16)) == u64.max_value()
expect parse(each("", "2", "00000000000001AF", "+0000000000001af", "000000000000001af")) is none

test "an id reads back as it was written" (id: VersionId) { expect parse(written(id)) == id }
