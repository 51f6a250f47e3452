// A file of frames, which is replaced whole and then appended to. Numbers are little-endian.
//
//     file   "PGL1" (4), salt (4), frames
//     frame  size of the payload (8), CRC-32C of the payload (4), seal (4), payload
//
// The seal is a checksum of the salt, the frame's offset and the 12 bytes before it. So neither an
// earlier log's leftovers on the disk nor a record that looks like a frame can pass for one. A
// payload is never empty, since zeros would pass for an empty frame wherever its seal is 0.
import crc
import io

const magic = "PGL1"
const file_header_size = 8
const frame_header_size = 16

// `contents` is all that has been written to the file, and `payloads` is what it was written for.
pub unique type LogFile {
  appender: io.Appender,
  pub readonly salt: u32,
  pub readonly first_size: Size,
  pub readonly size: Size,
  pub readonly contents: ProofOnly<List<u8>>,
  pub readonly payloads: ProofOnly<List<List<u8>>>,
}
  claim @payloads.size > 0 and @size == @contents.size == end_of(@payloads)
  claim every log: List<u8> {
    if @contents.is_prefix_of(log) { has_frames(log, @salt, @payloads) }
  }

// Replaces the log with one that has a single frame. A crash leaves the old log or the new one. The
// salt has to be random.
pub fn LogFile.replace(folder: io.Folder, name: Str, salt: u32, payload: [u8]) -> LogFile {
  require not payload.is_empty()
  claim if succeeds { result.salt == salt }
  claim if succeeds {
    result.payloads == [payload] and any io.Folder.save(_, to, saved, _, is_durable) returned _ {
      is_durable and to == name and saved == result.contents
    }
  }

  contents = beginning(salt, payload)
  folder.save(name, contents)
  LogFile {
    appender: folder.open_appender(name),
    salt,
    first_size: contents.size,
    size: contents.size,
    contents: proof_only(contents),
    payloads: proof_only([payload]),
  }
}

pub fn LogFile.size_with(self, payload: [u8]) -> Size { @size + frame_header_size + payload.size }

// Each frame is synced before the next is written, so only the last can ever be torn.
pub fn LogFile.append(edit self, payload: [u8]) {
  require not payload.is_empty()
  claim if succeeds {
    io.Appender.add returned _ and @appender.synced_size == @appender.size
  }

  claim if succeeds { @size == (old self).size_with(payload) }
  claim @payloads == if succeeds { old @payloads + [payload] } else { old @payloads }
  claim if succeeds {
    @appender.added == old @appender.added + @contents[old @size..]
  }

  framed = frame(@salt, @size, payload)
  @appender.add(framed)
  @appender.sync()

  prove every log: List<u8> {
    if (@contents + framed).is_prefix_of(log) { has_frames(log, @salt, @payloads + [payload]) }
  }

  @size += framed.size
  (@contents, @payloads) = (proof_only(@contents + framed), proof_only(@payloads + [payload]))
}

// `end` is where the last whole frame ends.
pub data Contents { payloads: List<[u8]>, salt: u32, end: Size, has_torn_end: Bool }

// Returns none if the log has damage that a crash can't explain.
pub fn parse(log: [u8]) -> Contents? {
  claim never panics

  // A log reads back as it was written.
  claim every written: LogFile {
    if log == written.contents {
      result is some(found) and found.payloads == written.payloads and not found.has_torn_end
    }
  }

  // Whatever a crash leaves after the last whole frame, no earlier frame is silently dropped.
  claim every written: LogFile {
    if written.contents.is_prefix_of(log) and result is some(found) {
      written.payloads.is_prefix_of(found.payloads)
    }
  }

  // A power cut may leave zeros in place of the last write. They never get the log refused.
  claim every written: LogFile {
    if written.is_zero_padded_to(log) {
      result is some(found) and found.payloads == written.payloads
    }
  }

  if not log.starts_with(magic) { return none }

  salt = try log.le32(magic.size)
  var payloads = List<[u8]>(), end: Size = file_header_size
  while payload_at(log, salt, end) is some(payload) {
    invariant end == end_of(payloads) and end <= log.size
    invariant every written: LogFile {
      if written.contents.is_prefix_of(log) {
        payloads.is_prefix_of(written.payloads) or written.payloads.is_prefix_of(payloads)
      }
    }

    invariant every written: LogFile {
      if written.is_zero_padded_to(log) { payloads.is_prefix_of(written.payloads) }
    }

    payloads.push(payload)
    end += frame_header_size + payload.size
  }

  prove every written: LogFile {
    if written.contents.is_prefix_of(log) {
      written.payloads.is_prefix_of(payloads)
        and if log == written.contents { payloads == written.payloads and end == log.size }
    }
  } by {
    reads_every_frame(log, written, payloads)
  }

  prove every written: LogFile {
    if written.is_zero_padded_to(log) { payloads == written.payloads and end == written.size }
  }

  if payloads.is_empty() { return none }

  // A later frame shows that the bad one had been synced.
  for later in end + 1..log.size {
    if payload_at(log, salt, later) is not none { return none }
  }

  Contents { payloads, salt, end, has_torn_end: end < log.size }
}

fn beginning(salt: u32, payload: [u8]) -> List<u8> {
  require not payload.is_empty()
  claim result.size == end_of([payload])
  claim every log: List<u8> {
    if result.is_prefix_of(log) { has_frames(log, salt, [payload]) }
  }

  concat([magic, salt.le_bytes(), frame(salt, file_header_size, payload)])
}

fn frame(salt: u32, offset: Size, payload: [u8]) -> List<u8> {
  require not payload.is_empty()
  claim result.size == frame_header_size + payload.size
  claim every log: List<u8> {
    if appears_at(log, result, offset) { has_frame(log, salt, offset, payload) }
  }

  fields = concat([u64(payload.size).le_bytes(), crc.crc32c(0, payload).le_bytes()])
  concat([fields, seal(salt, offset, fields).le_bytes(), payload])
}

fn seal(salt: u32, offset: Size, fields: [u8]) -> u32 {
  crc.crc32c(crc.crc32c(salt, u64(offset).le_bytes()), fields)
}

fn payload_at(log: [u8], salt: u32, offset: Size) -> [u8]? {
  claim if result is not none {
    any at in offset..log.size { log[at] != 0 }
  }

  header = try log.slice(offset, offset + frame_header_size)
  if header.load_le32(12) != seal(salt, offset, header[..12]) { return none }

  start = offset + frame_header_size
  payload = try log.slice(start, start + try Size.of(header.load_le64(0)))
  if payload.is_empty() or header.load_le32(8) != crc.crc32c(0, payload) { return none }

  payload
}

spec fn LogFile.is_zero_padded_to(self, log: [u8]) -> Bool {
  @contents.is_prefix_of(log) and every at in @size..log.size { log[at] == 0 }
}

spec fn end_of(payloads: [[u8]]) -> Int {
  file_header_size + payloads.sum(payload => frame_header_size + payload.size)
}

spec fn has_frame(log: [u8], salt: u32, offset: Int, payload: [u8]) -> Bool {
  0 <= offset <= log.size <= 1 << 48 and payload_at(log, salt, offset) == payload
}

spec fn has_frames(log: [u8], salt: u32, payloads: [[u8]]) -> Bool {
  log.starts_with(magic)
    and log.le32(magic.size) == salt
    and every at, payload in payloads { has_frame(log, salt, end_of(payloads[..at]), payload) }
}

proof fn reads_every_frame(log: [u8], written: LogFile, found: [[u8]]) {
  require written.contents.is_prefix_of(log) and end_of(found) <= log.size <= 1 << 48
  require found.is_prefix_of(written.payloads) or written.payloads.is_prefix_of(found)
  require payload_at(log, written.salt, end_of(found)) is none
  claim written.payloads.is_prefix_of(found)
  claim if log == written.contents { found == written.payloads and end_of(found) == log.size }
}
