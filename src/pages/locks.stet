// Lets one writer in at a time, keeps readers out while it commits, and notices what locks can't
// stop. A writer is overtaken in one of two ways, and has to look for both after it has waited:
//
// - Its folder or its `pages` is replaced, as by `mv`. Its own file then looks as it did, and only
//   the path can tell, which is what `refuse_if_replaced` asks.
// - Its own file gets other contents, from `cp` or from a second writer, who gets in if someone
//   removes `writer.lock`. The path then leads where it did, and only the contents can tell. With
//   the pages open, `refuse_if_changed` compares them with the writer's last commit. Before that,
//   a crash may have left a journal and a torn header, so `lock_to_recover` can only see whether
//   the header's bytes changed while it waited.
import io
import ../journal
import ./fingerprints { Fingerprint }
import ./headers

// The index was changed, replaced or removed after this writer opened it, so its commit wasn't
// made.
pub data Overtaken {}

// `folder` is where `path` led when the writer began. The lock is held until this is dropped.
pub type Writer { path: Path, pub readonly folder: io.Folder, _lock: io.File }

// How a writer found its file, or last left it. The size is 0 until the first commit.
pub data LastCommit { file_size: Size = 0, fingerprint: Fingerprint? = none }

// Waits for any other writer.
pub fn become_writer(path: Path) -> Writer {
  folder = io.Folder.open_to_edit(path)
  lock = folder.open_to_write("writer.lock", durable: false)
  lock.lock()
  Writer { path, folder, _lock: lock }
}

// Locks aren't granted in order, so whoever waits for the file holds the folder's lock meanwhile.
// That stops a repair from taking the file again and again ahead of a reader, and the reverse.
fn lock_in_turn(take _turn: io.Lock, file: io.File, shared: Bool = false) {
  file.lock(shared: shared)
}

pub fn lock_to_read(folder: Path, file: io.File) {
  lock_in_turn(io.lock("{folder}/"), file, shared: true)
}

pub fn Writer.lock_to_recover(self, file: io.File) {
  header_before_wait = headers.raw_bytes(file)
  lock_in_turn(@folder.lock(), file)
  @refuse_if_replaced(file.stat())
  if headers.raw_bytes(file) != header_before_wait { fail Overtaken {} }
}

pub fn Writer.lock_to_commit(self, file: io.File, last: LastCommit) {
  lock_in_turn(@folder.lock(), file)
  @refuse_if_replaced(file.stat())
  @refuse_if_changed(file, last)
}

pub fn Writer.refuse_if_replaced(self, pages: io.Stat?) {
  if not @is_in_place(pages) { fail Overtaken {} }
}

// True if the path still leads to this writer's folder, and to its pages, or to none if it has yet
// to make them. Both are open, so nothing else can have been given their identities.
fn Writer.is_in_place(self, pages: io.Stat?) -> Bool {
  identity(io.stat(@path)) == identity(@folder.stat())
    and identity(io.stat("{@path}/pages")) == identity(pages)
}

fn identity(stat: io.Stat?) -> (Int, Int)? { stat.map(found => (found.device, found.inode)) }

pub fn Writer.refuse_if_changed(self, file: io.File, last: LastCommit) {
  if file.size() != last.file_size { fail Overtaken {} }

  // A new file has no header yet, and the journal beside it is this writer's own.
  if last.file_size == 0 { return }
  if journal.exists(@folder) or headers.in_file(file).fingerprint != last.fingerprint {
    fail Overtaken {}
  }
}

// A commit fails if its index is removed meanwhile, and its change then isn't safe anywhere.
pub fn Writer.commit(self, file: io.File, change: journal.Change) {
  journal.commit(@folder, file, change) catch e {
    @refuse_if_replaced(file.stat())
    fail e
  }
}

pub spec fn has_file_to_itself() -> Bool {
  (last io.File.lock(_, _, is_shared) returned _ and not is_shared) and io.File.unlock never called
}

// An index may be replaced during a wait for its lock, so only a later look counts.
pub spec fn is_still_its_own() -> Bool {
  last Writer.is_in_place returned true
    and after io.File.lock returned _ { Writer.is_in_place returned true }
}
