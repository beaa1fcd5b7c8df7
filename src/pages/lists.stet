// Lists of linked pages. Each record is one, and so are the free pages.
part of pages

// A page in a list of pages starts with the number of the next.
pub const link_size = 8

pub fn page_linked_to(next: PageId) -> List<u8> { copy u64(next).le_bytes()[..] }

pub fn link_in(page: [u8]) -> PageId {
  PageId.of(page.load_le64(0)) else fail Damaged { problem: "a link to a page is out of range" }
}

// Passes on each page of the list that starts at `first`.
pub fn Pages.follow<E>(self, first: PageId, visit: fn(PageId, [u8]) fails E | Damaged) {
  var id = first
  for _ in 0..@count() {
    if id == no_page { return }
    page = @read(id)
    visit(id, page)
    id = link_in(page)
  }

  fail Damaged { problem: "the pages after page {first} are linked in a circle" }
}

pub fn Pages.chain(self, first: PageId) -> List<PageId> {
  var ids = List<PageId>()
  @follow(first, (id, _) => ids.push(id))
  ids
}

// Returns a page that's all zeros.
pub fn Pages.allocate(edit self) -> PageId {
  var id = @header.first_free
  if id == no_page {
    id = @header.page_count
    @header.page_count += 1
  } else {
    @header.first_free = link_in(@read(id))
  }

  @write(id, [])
  id
}

pub fn Pages.release(edit self, id: PageId) {
  @write(id, page_linked_to(@header.first_free))
  @header.first_free = id
}

pub fn Pages.free_pages(self) -> List<PageId> { @chain(@header.first_free) }
