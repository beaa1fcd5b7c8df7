// Creating an index, and adding, changing and finding its entries.
import server/scenarios {
  check_all_or_nothing, check_concurrent, power_loss, run_command, write_file,
}
import ./machine { failure, old_rules, output_of, run_with_failing_pages, with_index }

test "entries are listed by the rules, and found by any equal name" with scenarios {
  with_index(() => {
    for entry in ["c 3", "Ba 2", "-- -d 1"] { expect output_of("ix add {entry}") == "" }
    expect output_of("ix list") == "-d\t1\nBa\t2\nc\t3\n"
    expect output_of("ix get bA") == "Ba\t2\n"
    expect run_command("ix get b") == failure(1, `no entry is named "b"`)
  })
}

test "a name that's taken is refused" with scenarios {
  with_index(() => {
    _ = output_of("ix add a 1")
    expect run_command("ix add a 2") == failure(1, `an entry is already named "a"`)
    expect run_command("ix add A 2") == failure(1, `"A" counts as equal to "a", which is taken`)
    expect output_of("ix list") == "a\t1\n"
  })
}

test "a file of entries is loaded, and can be changed by exact names" with scenarios {
  with_index(() => {
    expect output_of("ix load", "c\t3\tthree\r\nb\nAa\t1") == "added 3 entries\n"
    for change in ["set b 2", "rename Aa aA", "rename c d", "delete b", "add h 4", "set h 5"] {
      expect output_of("ix {change}") == ""
    }

    for change in ["set aa 0", "delete aa", "rename aa b"] {
      expect run_command("ix {change}")
        == failure(1, `no entry is named exactly "aa", but there is "aA"`)
    }

    expect run_command("ix delete b") == failure(1, `no entry is named "b"`)
    expect run_command("ix rename d AA")
      == failure(1, `"AA" counts as equal to "aA", which is taken`)
    expect output_of("ix list") == "aA\t1\nd\t3\tthree\nh\t5\n"
    expect output_of("ix check") == "the index is sound, and has 3 entries\n"
  })
}

test "any name that can be loaded can be found, changed and deleted" (name: Text) with scenarios {
  with_index(() => {
    if name.has('\t') or name.has('\n') { return }  // `load` would end the name there.

    // The first line keeps a byte-order mark in the name from being dropped.
    if run_command("ix load", input: "hhh\t0\n{name}\t1\n").exit_code != 0 { return }

    _ = output_of("ix set - 2 --stdin", name)
    expect output_of("ix get - --stdin", "{name}\r\n") == "{name}\t2\n"
    for change in ["delete -", "add - 3", "rename - hhhh"] {
      _ = output_of("ix {change} --stdin", "{name}\n")
    }

    expect output_of("ix list") == "hhh\t0\nhhhh\t3\n"
  })
}

test "one bad line stops a whole load" with scenarios {
  with_index(() => {
    expect run_command("ix load", input: "a\nb\nA\n")
      == failure(1, `line 3: "A" counts as equal to "a", which is taken`)
    expect run_command("ix load", input: "a\n\nb\n") == failure(2, "line 2: a name can't be empty")
    expect output_of("ix list") == ""
  })
}

test "the index keeps its own copy of the rules" with scenarios {
  with_index(() => {
    write_file("old", "z 1")
    expect output_of("ix rules") == old_rules
  })
}

test "whatever fails, an index is created whole or not at all" with scenarios {
  with_index(() => check_all_or_nothing("other create old", reads: ["other rules"]))
}

test "whatever fails, an entry is added whole or not at all" with scenarios {
  with_index(() => check_all_or_nothing("ix add a {"long".repeat(30)}", reads: ["ix list"]))
}

test "whatever fails, a renamed entry has one name or the other" with scenarios {
  with_index(() => {
    _ = output_of("ix load", "a\nb\nc\nd\nh\nha\nhb\nhc\n")
    check_all_or_nothing("ix rename a hh", reads: ["ix list", "ix check"])
  })
}

test "a change that's said to be safe in the journal survives a power cut" with scenarios {
  with_index(() => {
    outcome = simulate(() => run_command("ix add a 1"))
    power_loss()
    if outcome.exit_code == 0 or outcome.stderr.contains("safe in the journal") {
      expect output_of("ix list") == "a\t1\n"
    }
  })
}

test "a command that can't finish an earlier change doesn't call its own safe" with scenarios {
  with_index(() => {
    expect run_with_failing_pages("ix add a 1").stderr.contains("safe in the journal")
    outcome = run_with_failing_pages("ix add b 2")
    expect outcome.exit_code == 2 and not outcome.stderr.contains("safe in the journal")
    expect output_of("ix list") == "a\t1\n"
  })
}

test "two commands can create and change an index at once" with scenarios {
  (first, second) = each(
    ("create old", "create old"),
    ("create old", "add a 1"),
    ("create old", "check"),
    ("check", "create old"),
  )

  with_index(() => check_concurrent("other {first}", "other {second}", reads: ["other check"]))
}

table Concurrent | arguments: Str {
  add            | "ix add b 1"
  add_equal      | "ix add B 2"
  rename         | "ix rename a b"
  list           | "ix list"
}

test "two commands at once act as if one ran after the other" (
  first: Concurrent,
  second: Concurrent,
) with scenarios {
  with_index(() => {
    _ = output_of("ix add a 0")
    check_concurrent(first.arguments, second.arguments, reads: ["ix list", "ix check"])
  })
}
