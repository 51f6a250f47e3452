import ./tests/helpers/samples { record }

test "rearranging moves records, and closes the holes between them" {
  var page = Page.empty()
  page.put(0, record(1, "first"))
  page.put(5, record(1, "second"))
  page.put(0, record(2, "third"))
  expect page.extent(0) == Extent { offset: 11, size: 5 }

  page.rearrange([5, 9, 5])
  expect page.extent(5) == Extent { offset: 0, size: 6 }
  expect page.extent(0) == Extent { offset: 6, size: 5 }
  expect page.get(0) == record(2, "third") and page.get(5) == record(1, "second")
}

test "a page can be filled to its last byte, and no further" {
  var page = Page.empty()
  page.put(0, record(1, "a".repeat(3000)))
  page.put(0, record(2, "b".repeat(3300)))
  page.put(63, record(1, "c".repeat(12)))
  expect page.put(1, record(1, "d")) fails NoRoom {}

  page.put(1, record(1, ""))
  expect page.get(1) == record(1, "") and page.get(2) == Record {}
}

type FewSlots = Int where 0 <= it < 5
type Step = put(FewSlots, Version, ByteCount?, u8) | rearrange(List<FewSlots>)

test "a page agrees with a plain list of records, and reads back from its image" (
  steps: List<Step>,
) {
  var page = Page.empty(), model = List.filled(slot_count, Record {})
  for step in steps {
    match step {
      :put(slot, version, size, byte) => {
        var changed = copy model
        changed[slot] = Record { version, value: size.map(count => List.filled(count, byte)) }
        if changed.sum(each => Int(each.size())) <= 3312 {
          page.put(slot, changed[slot])
          model = changed
        } else {
          expect page.put(slot, changed[slot]) fails NoRoom {}
        }
      }
      :rearrange(leading) => page.rearrange(leading.map(slot => Slot(slot)))
    }

    for slot, expected in model { expect page.get(slot) == expected }
    expect Page.decode(page.encode(PageNumber(1)), PageNumber(1)) == page
  }
}

expect heap_start + capacity == image_size

fn sample_page() -> Page {
  var page = Page.empty()
  page.put(63, record(Int.max_value(), "last"))
  page.put(0, record(1, "first"))
  page.put(1, record(2, ""))
  page.put(2, Record { version: 3 })
  page
}

test "an image is only accepted as the page that it was made from" {
  image = sample_page().encode(PageNumber(7))
  expect Page.decode(image, PageNumber(7)) == sample_page()
  expect Page.decode(image, PageNumber(8)) is none
  expect Page.decode(image[..4095], PageNumber(7)) is none
}

test "a change to any byte of an image is noticed" {
  image = sample_page().encode(PageNumber(7))
  for at in 0..image.size {
    var damaged = copy image
    damaged[at] ^= 1
    expect Page.decode(damaged, PageNumber(7)) is none
  }
}

test "a directory that points outside the heap is refused, even with a good checksum" {
  var image = sample_page().encode(PageNumber(7))
  image.store_le16(header_size + 8, 5)
  image.store_le32(0, crc.crc32c(0, image[4..]))
  expect Page.decode(image, PageNumber(7)) is none
}

test "records that overlap to overfill the heap are refused, even with a good checksum" {
  var image = sample_page().encode(PageNumber(7))
  image.store_le16(header_size + 8, 0)
  image.store_le16(header_size + 10, 9)
  image.store_le32(0, crc.crc32c(0, image[4..]))
  expect Page.decode(image, PageNumber(7)) is none
}
