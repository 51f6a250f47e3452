import system { FakeDisk }
import ./log_mark

with Fs, Disk, FileInfo, FileControl = FakeDisk.new()

fn new_log() -> LogFile {
  log_mark.replace_log(io.Folder.open_to_edit("."), "log", "first")
}

// Returns a log of three frames, and the offset at which the last one starts.
fn sample_log() -> (List<u8>, Size) {
  var log = new_log()
  log.append("second")
  last_start = log.size
  log.append("third")
  (io.read("log"), last_start)
}

fn texts(log: [u8]) -> List<Text>? {
  parse(log).map(contents => contents.payloads.map(payload => payload.utf8_lossy()))
}

test "frames read back in order" {
  (log, _) = sample_log()
  expect texts(log) is some(found) and found == ["first", "second", "third"]
  expect parse(log)?.has_torn_end == false
}

test "a last frame that's cut short is dropped" {
  (log, last_start) = sample_log()
  for size in last_start + 1..log.size {
    expect texts(log[..size]) is some(found) and found == ["first", "second"]
    expect parse(log[..size])?.has_torn_end == true
  }
}

test "a changed byte is a torn end in the last frame, and damage anywhere else" {
  (log, last_start) = sample_log()
  for at in 0..log.size {
    var changed = copy log
    changed[at] ^= 0x40
    expect texts(changed)?.size == if at < last_start { none } else { some(2) }
  }
}

test "the first frame can't be torn, since it's saved whole" {
  log = beginning(1, "first")
  for size in 0..log.size { expect parse(log[..size]) is none }
}

test "an earlier log's frames don't pass for this one's" {
  start = beginning(1, "first")
  expect texts(start + frame(1, start.size, "next"))?.size == 2
  expect texts(start + frame(2, start.size, "next"))?.size == 1
}

test "a replaced log's leftovers on the disk aren't read as the new log's frames" {
  (earlier, _) = sample_log()
  _ = new_log()
  start = io.read("log")
  expect texts(concat([start, earlier[start.size..]]))?.size == 1
}

test "a frame only counts at the offset that it was written for" {
  (log, last_start) = sample_log()
  expect texts(concat([log, log[last_start..]]))?.size == 3
}

// Each salt has one offset in 2^32 at which a header of zeros has the right seal. This one's is
// 1,000.
test "zeros that a power cut left don't pass for a frame" {
  salt: u32 = 0xf3981b5e
  expect seal(salt, 1000, [u8(0); 12]) == 0

  log = beginning(salt, "first") + List.filled(4096, u8(0))
  expect texts(log)?.size == 1
}
