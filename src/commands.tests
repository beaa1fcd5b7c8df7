import system { FakeDisk }
import tasks
import ./pages { Overtaken }

with Fs, Disk, FileInfo, FileControl = FakeDisk.new()

fn create_with(folder: Path, entries: Str) {
  io.save("plain", "")
  io.save("entries", entries)
  _ = create(folder, "plain", 64)
  _ = load(folder, "entries")
}

// Runs `meanwhile` while the writer waits for a lock, and then lets go of that lock.
fn expect_overtaken<L: Owned, E>(
  take lock: L,
  write: concurrent fn() -> Text fails E | Overtaken,
  meanwhile: fn() fails io.Error,
) {
  var held: L? = lock
  _ = tasks.all(
    () => {
      _ = tasks.sleep(1s)
      expect meanwhile() succeeds
      _ = held.take()
    },
    () => { expect write() fails Overtaken {} },
  )
}

test "an index that's restored during an update is left alone" {
  create_with("ix", "a\t1\n")
  create_with("new", "b\t2\n")
  io.save("export", "a\t3\n")
  expect_overtaken(
    index.open_to_read("ix"),
    () => load_update("ix", "export"),
    () => {
      io.remove_tree("ix")
      io.rename("new", "ix")
    },
  )

  expect list("ix", false) == "b\t2\n"
}
