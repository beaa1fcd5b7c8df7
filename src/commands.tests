// What the commands that write do when their index is replaced under them.
import system { FakeDisk }
import tasks
import ./nodes { Entry }
import ./pages
import ./pages/locks { Overtaken }

with Fs, Disk, FileInfo, FileControl = FakeDisk.new()

pub fn create_and_load(folder: Path, entries: Str, page_size: PageSize = 64) {
  io.save("plain", "")
  io.save("entries", entries)
  _ = create(folder, "plain", page_size)
  _ = load(folder, "entries")
}

// Runs `meanwhile` while the writer waits for a lock, and then lets go of that lock.
fn expect_overtaken<L: Owned, E>(
  take lock: L,
  write: concurrent fn() -> Text fails E | Overtaken,
  meanwhile: fn() fails io.Error,
) {
  var held: L? = lock
  _ = tasks.all(
    () => {
      _ = tasks.sleep(1s)
      expect meanwhile() succeeds
      _ = held.take()
    },
    () => { expect write() fails Overtaken {} },
  )
}

test "an index that's restored during an update is left alone" {
  create_and_load("ix", "a\t1\n")
  create_and_load("new", "b\t2\n")
  io.save("export", "a\t3\n")
  expect_overtaken(
    index.open_to_read("ix"),
    () => load_update("ix", "export"),
    () => {
      io.remove_tree("ix")
      io.rename("new", "ix")
    },
  )

  expect list("ix", false) == "b\t2\n"
}

// What someone may do to `ix`, usually to put `new` in its place.
type Swap =
  | folder_removed
  | folder_removed_and_replaced
  | folder_moved
  | folder_moved_and_replaced
  | folder_replaced_around_pages
  | pages_removed
  | pages_replaced
  | pages_overwritten

fn Swap.make(self) {
  match self {
    :folder_removed => io.remove_tree("ix")
    :folder_removed_and_replaced => {
      io.remove_tree("ix")
      io.rename("new", "ix")
    }
    :folder_moved => io.rename("ix", "aside")
    :folder_moved_and_replaced => {
      io.rename("ix", "aside")
      io.rename("new", "ix")
    }
    :folder_replaced_around_pages => {
      Swap.folder_moved_and_replaced.make()
      io.rename("aside/pages", "ix/pages")
    }
    :pages_removed => io.remove("ix/pages")
    :pages_replaced => io.rename("new/pages", "ix/pages")
    :pages_overwritten => {
      file = io.open_to_write("ix/pages")
      file.resize(0)
      file.write_at(0, io.read("new/pages"))
    }
  }
}

test "however its index is replaced, a writer that has begun its work changes no file" {
  create_and_load("ix", "a\nb\nc\nd\ne\nf\ng\nh\n")
  create_and_load("new", each("b\t2\n", "s\nt\nu\nv\nw\nx\ny\nz\n"))
  swap = each(Swap.all)
  has_read_its_pages = each(true, false)
  var files = copy Fs.files
  expect change("ix", (edit opened) => {
    if has_read_its_pages { _ = opened.find("h") }
    swap.make()
    files = copy Fs.files
    opened.add(Entry { name: "i", value: "" })
  }) fails Overtaken {}

  expect Fs.files == files
}

test "a writer that was waiting as its index was replaced finishes neither one's journal" {
  folders: List<Path> = ["ix", "new"]
  for at, folder in folders {
    create_and_load(folder, "a\t{at}\n")
    if each(false, true) {
      expect journal.fail_once_saved(
        () => _ = change(folder, (edit opened) => opened.delete("a"))
      ) fails journal.OnlyJournaled { .. }
    }
  }

  // New contents of the same file can't be told from the commit of a writer that it waited for.
  swap = each(Swap.all)
  is_behind_writer = swap is not :pages_overwritten and each(false, true)
  var files = copy Fs.files
  lock = if is_behind_writer { io.lock("ix/writer.lock") } else { io.lock("ix/pages") }
  expect_overtaken(
    lock,
    () => run_repair("ix", none, none, 1, none),
    () => {
      swap.make()
      files = copy Fs.files
    },
  )

  expect Fs.files == files
}

test "an index that arrives while another is being created isn't overwritten" {
  create_and_load("new", "b\t2\n")
  var created = pages.create("ix", 64)
  each(Swap.folder_removed_and_replaced, :folder_moved_and_replaced, :pages_replaced).make()
  expect created.commit() fails Overtaken {}
  expect list("ix", false) == "b\t2\n"
}
