// The log's mark, which keeps damage to the log's end from leaving half of a commit.
//
// A crash can leave the log's last write unreadable, and that end is dropped. Damage looks just the
// same, but it may reach a commit that one page already has its part of. So a file of its own says
// how much of the log the pages rely on:
//
// 1. `Marker.follow` sees each write to the log, and so knows where each commit ends.
// 2. Before a page is saved with a commit, `Marker.cover` moves the mark up to that end.
//    `Store.save_page` sees to that, and is the only way to save a page.
// 3. A log that can't be read as far as its mark is refused (`has_lost_marked_commit`).
// 4. A new log's first write is saved whole and never dropped, so `replace_log` removes the mark.
//
// Older versions wrote no mark. `has_lost_unmarked_commit` notices some of their losses.
//
// The file's numbers are little-endian.
//
//     log.mark  CRC-32C of the rest (4), the log's salt (4), size (8)
import crc
import io
import ./event_log { Replay }
import ./history { Address, Edit, Event }
import ./log_file { LogFile }
import ./page { Page }
import ./shared_page { ClientName }

const mark_name = "log.mark"
const encoded_size = 16

// No page has any part of a commit that the log with this salt has after its first `size` bytes.
pub data Mark { salt: u32, size: Size }

pub type SavedMark = absent | damaged | whole(Mark)

// `drafted` has the records that each client's next commit will cover, and `commit_ends` says where
// the write that last committed each record ends.
pub type Marker {
  marked_size: Size = 0,
  drafted: Map<ClientName, List<Address>> = Map(),
  commit_ends: Map<Address, Size> = Map(),
}

// The log's first write has these events, and needs no mark.
pub fn Marker.new(events: [Event]) -> Marker {
  var marker = Marker {}
  marker.follow(events, end: 0)
  marker
}

// The log's next write has these events.
pub fn Marker.follow(edit self, events: [Event], end: Size) {
  for event in events {
    match event {
      :sent(entry) => @drafted.get_or_insert(entry.client, []).push(entry.change.address)
      :committed(client) => if @drafted.swap_remove(client) is some(addresses) {
        for address in addresses { @commit_ends[address] = end }
      }
      :aborted(client) => @drafted.swap_remove(client)
      :abandoned(_) | :unmerged(_) | :listed(_) | :unlisted(_) | :numbered(_) => {}
    }
  }
}

// Moves the mark just far enough to cover these records' last commits.
pub fn Marker.cover(edit self, folder: io.Folder, salt: u32, addresses: [Address]) {
  claim @marked_size >= old @marked_size
  claim if succeeds {
    every address in addresses { (@commit_ends.get(address) else 0) <= @marked_size }
  }

  claim @marked_size == old @marked_size
    or any io.Folder.save(_, to, saved, _, is_durable) returned _ {
      is_durable and to == mark_name and saved == Mark { salt, size: @marked_size }.encode()
    }

  size = addresses.map(address => @commit_ends.get(address) else 0).max() else 0
  if size <= @marked_size { return }

  folder.save(mark_name, Mark { salt, size }.encode())
  @marked_size = size
}

// Returns whether a page may have part of a commit that can't be read from the log. A page is only
// saved once its commit is synced, so no crash explains that.
pub fn has_lost_marked_commit(saved: SavedMark, found: Replay) -> Bool {
  match saved {
    :absent => false
    :damaged => found.has_torn_end  // It could have been anywhere.
    :whole(mark) => mark.salt == found.salt and mark.size > found.end
  }
}

// Returns whether a page has what the log only has as a draft, whose commit the log must have lost.
pub fn has_lost_unmarked_commit(stored: Page, draft: Edit) -> Bool {
  stored.get(draft.address.slot).version >= draft.record.version
}

// Replaces the log with one that has just this first write, and no mark.
pub fn replace_log(folder: io.Folder, name: Str, payload: [u8]) -> LogFile {
  require not payload.is_empty()
  claim if succeeds { result.payloads == [payload] }

  // The old log needs its mark until it's gone.
  claim before io.Folder.remove(_, _, _) { LogFile.replace returned _ }

  // So a crash may leave that mark beside the new log, which it mustn't pass for.
  claim if succeeds and last read_mark returned :whole(mark) { result.salt != mark.salt }

  saved = read_mark(folder)
  drawn = u32(Random.below(1 << 32))
  salt = if saved is :whole(mark) and mark.salt == drawn { drawn +% 1 } else { drawn }
  file = LogFile.replace(folder, name, salt, payload)
  if saved is not :absent { folder.remove(mark_name) }

  file
}

pub fn read_mark(folder: io.Folder) -> SavedMark {
  saved = folder.read(mark_name) catch io.Error { reason: :missing, .. } { return :absent }
  :whole(Mark.decode(saved) else return :damaged)
}

pub proof fn mark_reads_back(mark: Mark) { claim Mark.decode(mark.encode()) == mark }

fn Mark.encode(self) -> List<u8> {
  fields = concat([@salt.le_bytes(), u64(@size).le_bytes()])
  concat([crc.crc32c(0, fields).le_bytes(), fields])
}

// Returns none if the mark is damaged.
fn Mark.decode(saved: [u8]) -> Mark? {
  claim never panics

  if saved.size != encoded_size or saved.load_le32(0) != crc.crc32c(0, saved[4..]) { return none }

  Mark { salt: saved.load_le32(4), size: try Size.of(saved.load_le64(8)) }
}
