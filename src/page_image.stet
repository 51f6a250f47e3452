// A page as 4,096 bytes, which is how it travels and how it's stored. Numbers are little-endian.
//
//     header     CRC-32C of the rest (4), "PGM1" (4), page number (4), size of the heap (4)
//     directory  for each slot: version (8), offset (2, or 0xffff for no value), size (2)
//     heap       the records, padded with zeros
part of page

import crc

pub const image_size = 4096
const magic = "PGM1"
const header_size = 16
const entry_size = 12
const heap_start = header_size + slot_count * entry_size
const no_value: u16 = 0xffff

pub type Image = List<u8>

// An image decodes to the page that was encoded, with the same records at the same offsets.
pub proof fn image_reads_back(page: Page, number: PageNumber) {
  claim Page.decode(page.encode(number), number) == page
}

// An image can't pass for another page's.
pub proof fn image_has_one_number(page: Page, number: PageNumber, other: PageNumber) {
  claim if other != number { Page.decode(page.encode(number), other) is none }
}

pub fn Page.encode(self, number: PageNumber) -> Image {
  claim result.size == image_size
  claim @has_image(result, number)

  var image = List.filled(image_size, u8(0))
  image[4..8].copy_from(magic)
  image.store_le32(8, u32(number))
  image.store_le32(12, u32(@heap.size))
  for slot, entry in @directory {
    invariant every done in 0..slot { has_entry(image, done, @directory[done]) }

    at = header_size + slot * entry_size
    image.store_le64(at, u64(entry.version))
    image.store_le16(
      at + 8,
      if entry.extent is some(extent) { u16(extent.offset) } else { no_value },
    )
    image.store_le16(at + 10, u16(entry.size()))
  }

  image[heap_start..heap_start + @heap.size].copy_from(@heap)
  image.store_le32(0, crc.crc32c(0, image[4..]))
  image
}

// Returns none if the image is damaged, or is another page's.
pub fn Page.decode(image: [u8], number: PageNumber) -> Page? {
  claim never panics
  claim if result is not none {
    image.size == image_size and image.load_le32(8) == u32(number)
  }

  claim every page: Page {
    if page.has_image(image, number) { result == page }
  }

  if image.size != image_size or image.load_le32(0) != crc.crc32c(0, image[4..]) { return none }
  if image[4..8] != magic.bytes or image.load_le32(8) != u32(number) { return none }

  heap_size = try ByteCount.of(image.load_le32(12))
  var directory = [DirectoryEntry {}; slot_count]
  for slot in 0..slot_count {
    at = header_size + slot * entry_size
    directory[slot] = try decode_entry(image[at..at + entry_size])
  }

  if directory.any(entry => entry.end() > heap_size) { return none }
  if directory.sum(entry => Int(entry.size())) > heap_size { return none }

  Page { directory, heap: copy image[heap_start..heap_start + heap_size] }
}

fn decode_entry(bytes: [u8]) -> DirectoryEntry? {
  require bytes.size == entry_size

  version = try Version.of(bytes.load_le64(0))
  if bytes.load_le16(8) == no_value { return DirectoryEntry { version } }

  offset = try ByteCount.of(bytes.load_le16(8))
  size = try ByteCount.of(bytes.load_le16(10))
  DirectoryEntry { version, extent: Extent { offset, size } }
}

pub spec fn Page.has_image(self, image: [u8], number: PageNumber) -> Bool {
  image.size == image_size
    and image.load_le32(0) == crc.crc32c(0, image[4..])
    and has_header(image, number, @heap.size)
    and image[heap_start..heap_start + @heap.size] == @heap
    and every slot in 0..slot_count { has_entry(image, slot, @directory[slot]) }
}

spec fn has_header(image: [u8], number: PageNumber, heap_size: Int) -> Bool {
  require image.size == image_size

  image[4..8] == magic.bytes
    and image.load_le32(8) == u32(number)
    and image.load_le32(12) == heap_size
}

spec fn has_entry(image: [u8], slot: Slot, entry: DirectoryEntry) -> Bool {
  require image.size == image_size

  at = header_size + slot * entry_size
  image.load_le64(at) == entry.version
    and image.load_le16(at + 8)
      == (if entry.extent is some(extent) { extent.offset } else { Int(no_value) })
    and image.load_le16(at + 10) == entry.size()
}
