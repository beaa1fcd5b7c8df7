// Values of any size, each kept in a list of pages and named by the first. Most take one page, and
// the lists mean that names, values and rules need no limit.
import bytes { Anywhere, Bytes }
import ./damage { Damaged }
import ./pages { Pages, link_size }
import ./pages/page { PageId, no_page }

// After its link, a page says in two bytes how much of the record it has.
const prefix_size = link_size + 2

// The most that a record can hold and still take one page.
pub fn room_in_page(file: Pages) -> Size { file.capacity() - prefix_size }

pub fn load<T: Bytes<Anywhere> + Owned>(file: Pages, id: PageId) -> T {
  var saved = List<u8>()
  read_into(file, id, edit saved)
  bytes.try_decode<T>(saved) else fail unreadable(id)
}

// Adds the record's bytes to `saved`. After a failure, it has those from before the bad page.
pub fn read_into(file: Pages, id: PageId, edit saved: List<u8>) {
  file.follow(id, (each, page) => {
    used = Int(page.load_le16(link_size))
    if used == 0 { fail unreadable(each) }  // It's free, and leads to all the other free pages.
    saved.extend(page.slice(prefix_size, prefix_size + used) else fail unreadable(each))
  })
}

fn unreadable(id: PageId) -> Damaged {
  Damaged { problem: "page {id} doesn't hold what it should" }
}

// Replaces the record at `id`, which may also be a page that was just allocated.
pub fn save<T: Bytes<Anywhere>>(edit file: Pages, id: PageId, value: T) {
  saved = bytes.encode(value)
  pieces = saved.chunks(room_in_page(file)).list()
  var ids = file.chain(id)
  while ids.size < pieces.size { ids.push(file.allocate()) }
  for spare in ids.split_off(pieces.size) { file.release(spare) }

  for index, piece in pieces {
    var page = pages.page_linked_to(ids.get(index + 1) else no_page)
    page.put_le16(u16(piece.size))
    page.extend(piece)
    file.write(ids[index], page)
  }
}

pub fn remove(edit file: Pages, id: PageId) {
  for each in file.chain(id) { file.release(each) }
}
