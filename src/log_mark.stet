// How much of a log the pages' files rely on. Damage to a log's end looks like a crash, so this is
// kept in a file of its own. Numbers are little-endian.
//
//     mark  CRC-32C of the rest (4), the log's salt (4), size (8)
import crc

const encoded_size = 16

// No page has any part of a commit that the log with this salt has after its first `size` bytes.
pub data Mark { salt: u32, size: Size }

pub proof fn mark_reads_back(mark: Mark) { claim Mark.decode(mark.encode()) == mark }

pub fn Mark.encode(self) -> List<u8> {
  fields = concat([@salt.le_bytes(), u64(@size).le_bytes()])
  concat([crc.crc32c(0, fields).le_bytes(), fields])
}

// Returns none if the mark is damaged.
pub fn Mark.decode(saved: [u8]) -> Mark? {
  claim never panics

  if saved.size != encoded_size or saved.load_le32(0) != crc.crc32c(0, saved[4..]) { return none }

  Mark { salt: saved.load_le32(4), size: try Size.of(saved.load_le64(8)) }
}
