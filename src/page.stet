// A slotted page. Its directory says where in its heap each slot's record lies, so two copies can
// hold the same records at quite different offsets.
part page_image

pub const slot_count = 64
pub const capacity = 3312  // This is what the header and the directory leave for the heap.

pub type PageNumber = distinct u32
pub type Slot = Int where 0 <= it < slot_count
pub type Version = Int where it >= 0
pub type ByteCount = Int where 0 <= it <= capacity
pub type Value = List<u8> where it.size <= capacity

// A slot's version counts its commits. A deleted record has no value but keeps its version, so that
// it can be told from a slot that an old copy saw empty.
pub data Record { version: Version = 0, value: Value? = none }

pub fn Record.size(self) -> ByteCount {
  if @value is some(value) { value.size } else { 0 }
}

pub data Extent { offset: ByteCount, size: ByteCount }
data DirectoryEntry { version: Version = 0, extent: Extent? = none }

fn DirectoryEntry.size(self) -> ByteCount {
  if @extent is some(extent) { extent.size } else { 0 }
}

fn DirectoryEntry.end(self) -> Int {
  if @extent is some(extent) { extent.offset + extent.size } else { 0 }
}

// The heap ends after the record that was written last. Replaced records leave holes in it.
pub type Page {
  directory: [DirectoryEntry; slot_count] = [DirectoryEntry {}; slot_count],
  heap: List<u8> = [],
}
  claim @heap.size <= capacity
  claim @directory.sum(entry => Int(entry.size())) <= @heap.size
  claim every entry in @directory { entry.end() <= @heap.size }

pub type NoRoom {}

pub fn Page.empty() -> Page {
  claim every slot: Slot { result.get(slot) == Record {} }

  Page {}
}

// Lays out a record for each slot, in the order of the slots.
pub fn Page.of(records: [Record]) -> Page {
  proved require records.size == slot_count
  proved require records.sum(record => Int(record.size())) <= capacity
  claim every slot: Slot { result.get(slot) == records[slot] }
  claim result.used_bytes() <= records.sum(record => Int(record.size()))

  var page = Page {}
  for slot, record in records {
    invariant page.heap.size == records[..slot].sum(each => Int(each.size()))
    invariant every done in 0..slot { page.get(done) == records[done] }
    invariant every later in slot..slot_count { page.directory[later] == DirectoryEntry {} }

    page.append(slot, record)
  }

  page
}

pub fn Page.get(self, slot: Slot) -> Record {
  entry = @directory[slot]
  extent = entry.extent else return Record { version: entry.version }
  Record { version: entry.version, value: copy @heap[extent.offset..extent.offset + extent.size] }
}

// Returns each slot's record, in the order of the slots.
pub fn Page.records(self) -> List<Record> {
  claim result.size == slot_count and every slot: Slot { result[slot] == @get(slot) }
  claim result.sum(record => Int(record.size())) == @used_bytes() <= capacity

  var records = List<Record>()
  for slot in 0..slot_count {
    invariant records.sum(record => Int(record.size()))
      == @directory[..slot].sum(entry => Int(entry.size()))

    records.push(@get(slot))
  }

  records
}

pub fn Page.extent(self, slot: Slot) -> Extent? { @directory[slot].extent }

pub fn Page.used_bytes(self) -> Int { @directory.sum(entry => Int(entry.size())) }

// Replaces a slot's record, and closes the heap's holes if it needs them.
pub fn Page.put(edit self, slot: Slot, record: Record) {
  claim fails == (old @used_bytes() - (old self).get(slot).size() + record.size() > capacity)
  claim if fails { identical(self, old self) } else { @get(slot) == record }
  claim if succeeds {
    @used_bytes() == old @used_bytes() - (old self).get(slot).size() + record.size()
  }

  claim every other: Slot { other == slot or @get(other) == (old self).get(other) }

  if @used_bytes() - @directory[slot].size() + record.size() > capacity { fail NoRoom {} }

  @directory[slot] = DirectoryEntry {}
  if @heap.size + record.size() > capacity { @rearrange([]) }
  @append(slot, record)
}

// Packs the records together: those in `leading` first, and then the others by slot.
pub fn Page.rearrange(edit self, leading: [Slot]) {
  claim every slot: Slot { @get(slot) == (old self).get(slot) }
  claim @heap.size == @used_bytes() == old @used_bytes()

  var packed = Page {}
  for slot in leading { packed.copy_slot(self, slot) }

  for slot in 0..slot_count {
    invariant every done in 0..slot { packed.get(done) == @get(done) }

    packed.copy_slot(self, slot)
  }

  proof total_is_monotonic(@directory, packed.directory)
  proof total_is_monotonic(packed.directory, @directory)
  self = packed
}

// Copies a slot's record from `source`, unless it has been copied already.
fn Page.copy_slot(edit self, source: Page, slot: Slot) {
  proved require @is_packed_part_of(source)
  claim @is_packed_part_of(source) and @get(slot) == source.get(slot)
  claim every other: Slot { other == slot or @get(other) == (old self).get(other) }

  if @directory[slot] != DirectoryEntry {} { return }

  proof total_is_monotonic(@directory.with_item_at(slot, source.directory[slot]), source.directory)
  @append(slot, source.get(slot))
}

fn Page.append(edit self, slot: Slot, record: Record) {
  proved require @directory[slot] == DirectoryEntry {} and @heap.size + record.size() <= capacity
  claim @get(slot) == record
  claim every other: Slot { other == slot or @get(other) == (old self).get(other) }
  claim every other: Slot { other == slot or @directory[other] == old @directory[other] }
  claim @heap.size == old @heap.size + record.size()
  claim @used_bytes() == old @used_bytes() + record.size()

  extent = record.value.map(value => Extent { offset: @heap.size, size: value.size })
  @directory[slot] = DirectoryEntry { version: record.version, extent }
  if record.value is some(value) { @heap.extend(value) }
}

spec fn Page.is_packed_part_of(self, source: Page) -> Bool {
  @heap.size == @used_bytes() and every slot in 0..slot_count {
    @directory[slot] == DirectoryEntry {} or @get(slot) == source.get(slot)
  }
}

proof fn total_is_monotonic(smaller: [DirectoryEntry], larger: [DirectoryEntry]) {
  require smaller.size == larger.size
  require every at in 0..smaller.size { smaller[at].size() <= larger[at].size() }
  claim smaller.sum(entry => Int(entry.size())) <= larger.sum(entry => Int(entry.size()))

  last = smaller.size - 1
  if last >= 0 { total_is_monotonic(smaller[..last], larger[..last]) }
}
