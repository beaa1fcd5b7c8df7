// A single page: its size, its number, and the checksum that ends it.
import crc
import io
import ../damage { Damaged }

pub const min_page_size = 64
pub const max_page_size = 65_536
pub const checksum_size = 4

pub type PageSize = Int where min_page_size <= it <= max_page_size, "has to be from 64 to 65536"
pub type PageId = Size

// Page 0 is the header, so its number can also end a list of pages.
pub const no_page: PageId = 0

// The page's number is part of its checksum, to catch a good page in the wrong place.
fn checksum(id: PageId, contents: [u8]) -> u32 {
  crc.crc32c(crc.crc32c(0, u64(id).le_bytes()), contents)
}

// Returns a whole page: the contents, then zeros, and then the checksum.
pub fn with_checksum(take contents: List<u8>, size: PageSize, id: PageId) -> List<u8> {
  require contents.size <= size - checksum_size

  contents.reserve_exact(size - contents.size)
  contents.grow_to(size - checksum_size, 0)
  contents.put_le32(checksum(id, contents))
  contents
}

pub fn is_sound(page: [u8], size: PageSize, id: PageId) -> Bool {
  end = size - checksum_size
  page.size == size and page.load_le32(end) == checksum(id, page[..end])
}

// Returns the page without its checksum.
pub fn verified(take page: List<u8>, size: PageSize, id: PageId) -> List<u8> {
  if not is_sound(page, size, id) { fail bad_checksum(id) }
  page.truncate(size - checksum_size)
  page
}

pub fn read_page(file: io.File, size: PageSize, id: PageId) -> List<u8> {
  page = file.read_exact(id * size, size) else fail ends_before(id)
  verified(page, size, id)
}

// Passes on each page after the header, with its checksum, which hasn't been tested. `newer` has
// pages by their offsets, which take the place of the file's.
pub fn each_page<E>(
  file: read io.File?,
  newer: Map<Size, List<u8>>,
  size: PageSize,
  count: Size,
  visit: fn(PageId, [u8]) fails E | Damaged,
) {
  per_read = max_page_size / size
  var buffer = List.filled(per_read * size, u8(0)), filled = 0
  for id in 1..count {
    at = (id - 1) % per_read * size
    if at == 0 and file is some(saved) { filled = saved.read_at(id * size, edit buffer) }
    page = if newer.get(id * size) is some(replacement) {
      replacement[..]
    } else {
      buffer[..filled].slice(at, at + size) else fail ends_before(id)
    }

    visit(id, page)
  }
}

pub fn ends_before(id: PageId) -> Damaged { Damaged { problem: "the file ends before page {id}" } }
pub fn bad_checksum(id: PageId) -> Damaged { Damaged { problem: "page {id} fails its checksum" } }
