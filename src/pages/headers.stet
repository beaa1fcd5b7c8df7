// The format of page 0, which describes the file.
import io
import ../damage { Damaged }
import ../journal
import ./fingerprints { Fingerprint }
import ./page { PageId, PageSize, read_page, verified }

const magic = "recoll01"
const encoded_size = 44

// A header from before there were fingerprints has none, and the next writer gives that file one.
pub data Header {
  page_size: PageSize,
  page_count: Size,
  first_free: PageId,
  fingerprint: Fingerprint? = none,
  previous: Fingerprint? = none,  // The one from before the commit that wrote this header.
}

pub fn Header.file_size(self) -> Size { @page_count * @page_size }

pub fn encode(header: Header) -> List<u8> {
  var page = copy magic.bytes
  page.put_le32(u32(header.page_size))
  page.put_le64(u64(header.page_count))
  page.put_le64(u64(header.first_free))
  page.put_le64(header.fingerprint else 0)
  page.put_le64(header.previous else 0)
  page
}

pub fn decode(page: [u8]) -> Header? {
  if not page.starts_with(magic) { return none }
  page_size = try PageSize.of(try page.le32(8))
  page_count = try Size.of(try page.le64(12))
  if page_count == 0 or Size.of(i128(page_count) * page_size) is none { return none }
  first_free = try PageId.of(try page.le64(20))
  fingerprint = unless_zero(try page.le64(28))
  Header {
    page_size,
    page_count,
    first_free,
    fingerprint,
    previous: unless_zero(try page.le64(36)),
  }
}

fn unless_zero(saved: u64) -> Fingerprint? {
  if saved == 0 { none } else { saved }
}

fn not_an_index() -> Damaged { Damaged { problem: "the header isn't an index's" } }

// The bytes where the header should be, which a crash may have torn.
pub fn raw_bytes(file: io.File) -> List<u8>? { file.read_exact(0, encoded_size) }

// The rest of the file needn't agree with it, since a commit may be half made.
pub fn in_file(file: io.File) -> Header {
  start = raw_bytes(file) else fail Damaged { problem: "the file ends in its header" }
  header = decode(start) else fail not_an_index()
  _ = read_page(file, header.page_size, 0)
  header
}

// For a file with no unfinished commit, which has to be just the size that its header gives.
pub fn in_file_of_right_size(file: io.File) -> Header {
  header = in_file(file)
  if file.size() != header.file_size() {
    fail Damaged { problem: "the file isn't the size that its header gives" }
  }

  header
}

// Every commit writes the header.
pub fn in_journal(change: journal.Change) -> Header {
  page = change.writes.get(0) else fail Damaged { problem: "the journal has no header" }
  header = decode(page) else fail not_an_index()
  _ = verified(page, header.page_size, 0)
  header
}
