// Makes several writes to a file all or nothing. They're saved whole in a journal before the file
// is touched, so after a crash they can simply be made again.
//
// The journal is reached through an open folder, and never by a path, so that it stays with its
// file if the folder is moved or replaced.
import bytes { Bytes }
import crc
import io
import ./damage { Damaged }

// `old_size` is the file's size before the change, and `writes` has the bytes for each offset.
pub data Change { old_size: Size, writes: Map<Size, List<u8>> }

Change is Bytes { is_saved = true }

// The change is safe in the journal and counts as made, but the file doesn't have all of it yet.
pub data OnlyJournaled { cause: io.Error }

const name = "journal"
const checksum_size = 4

pub fn exists(folder: io.Folder) -> Bool { folder.exists(name) }

// Returns the change that a crash or a failure left unfinished, if there is one.
pub fn unfinished(folder: io.Folder) -> Change? {
  saved = folder.read(name) catch io.Error { reason: :missing, .. } { return none }
  decode(saved) else fail Damaged { problem: "the journal fails its checksum" }
}

pub fn save(folder: io.Folder, change: Change) { folder.save(name, encode(change)) }

// An unfinished change goes through all of this again, as its journal may never have been synced.
pub fn commit(folder: io.Folder, file: io.File, change: Change) {
  // The file isn't touched until the journal is safe, and the journal stays until the file is.
  claim before io.File.resize { io.Folder.save returned _ }
  claim before io.File.write_at { io.Folder.save returned _ }
  claim before io.Folder.remove { io.File.sync returned _ }
  claim before io.File.write_at { io.File.sync never called }
  claim before io.File.resize { io.File.write_at never called and io.File.sync never called }
  claim if succeeds { io.File.sync returned _ }

  // The file only gets bytes that the journal has for that place.
  claim before io.File.write_at(_, at, written) {
    last save(_, saved) returned _
      and saved.writes.get(at) is some(journaled)
      and journaled == written
  }

  save(folder, change)
  {
    // New blocks whose sync once failed can stay unwritable until they've been cut off.
    file.resize(change.old_size)
    for offset, contents in change.writes { file.write_at(offset, contents) }
    file.sync()

    // If a power cut brings the journal back, making the same writes again does no harm.
    folder.remove(name, durable: false)
  } catch cause {
    fail OnlyJournaled { cause }
  }
}

fn encode(change: Change) -> List<u8> {
  var saved = bytes.encode(change)
  saved.put_le32(crc.crc32c(0, saved))
  saved
}

fn decode(saved: [u8]) -> Change? {
  end = saved.size - checksum_size
  if try saved.le32(end) != crc.crc32c(0, saved[..end]) { return none }
  bytes.try_decode<Change>(saved[..end])
}
