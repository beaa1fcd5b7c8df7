// What commands do with a damaged index, with and without --salvage.
import server/scenarios { CommandResult, read_file_bytes, run_command, write_file }
import ../pages/headers
import ./machine {
  failure, old_rules, output_of, remove_journal, run_with_failing_pages, saved_pages, with_index,
}
import ./sample { expect_repaired, finished, new_rules, with_sample }

const every_command: List<Text> = [
  "create old", "add b 0", "load", "load --update", "set a 0", "rename a b", "delete a", "get a",
  "list", "rules", "equals old", "preview old", "repair old", "repair", "status", "check",
]

test "whichever page is damaged, every command only reports it" with scenarios {
  setup = each("repair new", "repair new --steps 1")
  command = every_command[each(0..every_command.size)]
  with_sample(() => {
    _ = output_of("ix {setup}")
    sound = saved_pages()
    for page in 0..sound.size / 64 {
      var damaged_pages = copy sound
      damaged_pages[page * 64 + 50] ^= 1
      write_file("ix/pages", damaged_pages)
      expect run_command("ix {command}")
        == failure(4, "the index is damaged: page {page} fails its checksum")
      expect saved_pages() == damaged_pages and read_file_bytes("ix/journal") is none
    }
  })
}

test "a repair doesn't begin on an index with a damaged free page" with scenarios {
  with_sample(() => {
    _ = output_of("ix repair new")
    var damaged_pages = saved_pages()
    first_free = (headers.decode(damaged_pages) else panic("the header is sound")).first_free
    damaged_pages[first_free * 64 + 30] ^= 1
    write_file("ix/pages", damaged_pages)
    for command in ["preview old", "repair old"] {
      expect run_command("ix {command}")
        == failure(4, "the index is damaged: page {first_free} fails its checksum")
    }

    expect saved_pages() == damaged_pages
  })
}

test "an index that's cut to no bytes is damaged, and isn't created again" with scenarios {
  with_index(() => {
    write_file("ix/pages", "")
    for command in ["check", "list", "add a 1", "repair", "create old"] {
      expect run_command("ix {command}")
        == failure(4, "the index is damaged: the file ends in its header")
    }

    expect read_file_bytes("ix/pages") is some([])
  })
}

test "a repair's journal isn't written over a copy of the pages that was put back" with scenarios {
  with_sample(() => {
    backup = saved_pages()
    _ = output_of("ix repair new --steps {each(0..3)}")
    expect run_with_failing_pages("ix repair").stderr.contains("safe in the journal")
    left_behind = read_file_bytes("ix/journal")

    write_file("ix/pages", backup)
    for command in ["repair", "repair new", "add b 0", "create old", "list", "get a", "check"] {
      expect run_command("ix {command}")
        == failure(4, "the index is damaged: the journal was written for other pages than these")
    }

    expect saved_pages() == backup and read_file_bytes("ix/journal") == left_behind
    remove_journal()
    expect output_of("ix repair new") == finished
    expect_repaired()
  })
}

fn incomplete(stdout: Str, problem: Str) -> CommandResult {
  CommandResult {
    ..failure(4, "the index is damaged: {problem}, so the list may be incomplete"),
    stdout,
  }
}

test "a damaged index is reported" with scenarios {
  with_index(() => {
    var saved = saved_pages()
    saved[each(70, 127)] ^= 1
    write_file("ix/pages", saved)
    expect run_command("ix list") == failure(4, "the index is damaged: page 1 fails its checksum")
    expect run_command("ix list --salvage") == incomplete("", "page 1 fails its checksum")
  })
}

test "salvage gets past a wrong size, a bad leaf and a damaged journal" with scenarios {
  with_index(() => {
    first_leaves = "a\t1\nb\t2\nc\t3\nd\t4\nh\t5\n"
    all = "{first_leaves}ha\t6\nhb\t7\nhc\t8\n"
    _ = output_of("ix load", all)
    sound = saved_pages()

    write_file("ix/pages", sound + [0])
    expect output_of("ix list --salvage") == all

    for (end, problem) in [
      ("", "there's a link to page 6, which isn't there"),
      ("x", "page 6 fails its checksum"),
    ] {
      write_file("ix/pages", concat([sound[..sound.size - 1], end]))
      expect run_command("ix list --salvage") == incomplete(first_leaves, problem)
      expect output_of("ix get a --salvage") == "a\t1\n"
      expect run_command("ix get aa --salvage") == failure(1, `no entry is named "aa"`)
      expect run_command("ix get hc --salvage") == failure(4, "the index is damaged: {problem}")
      expect output_of("ix rules --salvage") == old_rules
    }

    write_file("ix/pages", sound)
    write_file("ix/journal", "x")
    expect run_command("ix list --salvage") == incomplete(all, "the journal fails its checksum")
    expect output_of("ix get a --salvage") == "a\t1\n"
    expect output_of("ix rules --salvage") == old_rules
    expect run_command("ix list")
      == failure(4, "the index is damaged: the journal fails its checksum")
  })
}

fn with_old_value_back(scene: fn()) {
  with_index(() => {
    _ = output_of("ix add a 1")
    older = saved_pages()
    _ = output_of("ix set a 2")
    write_file("ix/pages", concat([saved_pages()[..64], older[64..]]))
    scene()
  })
}

test "a check notices an old value that has come back" with scenarios {
  with_old_value_back(() => {
    expect run_command("ix check")
      == failure(4, "the index is damaged: the pages aren't all from the same commit")
  })
}

test "an old value that has come back isn't given as an answer, or built on" with scenarios {
  with_old_value_back(() => {
    damaged_pages = saved_pages()
    write_file("new", new_rules)
    command = each(
      "get a",
      "list",
      "equals new",
      "preview new",
      "repair new",
      "rename a b",
      "load --update",
    )
    expect run_command("ix {command}")
      == failure(4, "the index is damaged: the pages aren't all from the same commit")
    expect saved_pages() == damaged_pages
  })
}

test "what's left of a damaged index can be read on request" with scenarios {
  with_old_value_back(() => {
    expect output_of("ix list --salvage") == "a\t1\n"
    expect output_of("ix get a --salvage") == "a\t1\n"
    expect output_of("ix rules --salvage") == old_rules
  })
}
