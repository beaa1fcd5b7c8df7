// A fingerprint stands for all the pages after the header, by adding up a share from each. It tells
// one commit's pages from another's, which their checksums can't.
import io
import splitmix
import ./page { PageSize, checksum_size, each_page, ends_before }

pub type Fingerprint = u64

// A checksum is scrambled first, or like changes to two pages could cancel out.
pub fn share_of(page_end: [u8]) -> Fingerprint {
  splitmix.mix(page_end.load_le32(page_end.size - checksum_size))
}

// The share of the page that the file has at this offset.
pub fn saved_share(file: io.File, size: PageSize, offset: Size) -> Fingerprint {
  page_end = file.read_exact(offset + size - checksum_size, checksum_size)
    else fail ends_before(offset / size)

  share_of(page_end)
}

// Reads the whole file. `newer` has pages by their offsets, which take the place of the file's.
pub fn of_all_pages(
  file: read io.File?,
  newer: Map<Size, List<u8>>,
  size: PageSize,
  count: Size,
) -> Fingerprint {
  var sum: Fingerprint = 0
  each_page(file, newer, size, count, (_, page) => sum = sum +% share_of(page))
  sum
}
