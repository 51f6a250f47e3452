// A file of frames, which is replaced whole and then appended to. Numbers are little-endian.
//
//     file   "PGL1" (4), salt (4), frames
//     frame  size of the payload (8), CRC-32C of the payload (4), seal (4), payload
//
// The seal is a checksum of the salt, the frame's offset and the 12 bytes before it. So neither an
// earlier log's leftovers on the disk nor a record that looks like a frame can pass for one.
import crc
import io

const magic = "PGL1"
const file_header_size = 8
const frame_header_size = 16

pub unique type LogFile { appender: io.Appender, salt: u32, pub readonly first_size: Size }

// Replaces the log with one that has a single frame. A crash leaves the old log or the new one.
pub fn LogFile.replace(path: Path, payload: [u8]) -> LogFile {
  salt = u32(Random.below(1 << 32))
  contents = beginning(salt, payload)
  io.save(path, contents)
  LogFile { appender: io.open_appender(path), salt, first_size: contents.size }
}

// Each frame is synced before the next is written, so only the last can ever be torn.
pub fn LogFile.append(edit self, payload: [u8]) {
  claim if succeeds {
    io.Appender.add returned _ and @appender.synced_size == @appender.size
  }

  @appender.add(frame(@salt, @appender.size, payload))
  @appender.sync()
}

pub fn LogFile.size(self) -> Size { @appender.size }

pub data Contents { payloads: List<[u8]>, has_torn_end: Bool }

// Returns none if the log has damage that a crash can't explain.
pub fn parse(log: [u8]) -> Contents? {
  claim never panics

  if not log.starts_with(magic) { return none }

  salt = try log.le32(magic.size)
  var payloads = List<[u8]>(), end: Size = file_header_size
  while payload_at(log, salt, end) is some(payload) {
    payloads.push(payload)
    end += frame_header_size + payload.size
  }

  if payloads.is_empty() { return none }

  // A later frame shows that the bad one had been synced.
  for later in end + 1..log.size {
    if payload_at(log, salt, later) is not none { return none }
  }

  Contents { payloads, has_torn_end: end < log.size }
}

fn beginning(salt: u32, payload: [u8]) -> List<u8> {
  concat([magic, salt.le_bytes(), frame(salt, file_header_size, payload)])
}

fn frame(salt: u32, offset: Size, payload: [u8]) -> List<u8> {
  fields = concat([u64(payload.size).le_bytes(), crc.crc32c(0, payload).le_bytes()])
  concat([fields, seal(salt, offset, fields).le_bytes(), payload])
}

fn seal(salt: u32, offset: Size, fields: [u8]) -> u32 {
  crc.crc32c(crc.crc32c(salt, u64(offset).le_bytes()), fields)
}

fn payload_at(log: [u8], salt: u32, offset: Size) -> [u8]? {
  header = try log.slice(offset, offset + frame_header_size)
  if header.load_le32(12) != seal(salt, offset, header[..12]) { return none }

  start = offset + frame_header_size
  payload = try log.slice(start, start + try Size.of(header.load_le64(0)))
  if header.load_le32(8) != crc.crc32c(0, payload) { return none }

  payload
}
