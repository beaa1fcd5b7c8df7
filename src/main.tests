// These tests run the real main on a simulated machine.
import server/scenarios {
  check_all_or_nothing, check_concurrent, power_loss, run_command, start_command, write_file,
}
import ./scenes/machine {
  failure, old_rules, output_of, run_with_failing_pages, saved_pages, with_files, with_index,
}
import ./scenes/sample { with_sample }

test "entries are listed by the rules, and found by any equal name" with scenarios {
  with_index(() => {
    for entry in ["c 3", "Ba 2", "-- -d 1"] { expect output_of("ix add {entry}") == "" }
    expect output_of("ix list") == "-d\t1\nBa\t2\nc\t3\n"
    expect output_of("ix get bA") == "Ba\t2\n"
    expect run_command("ix get b") == failure(1, `no entry is named "b"`)
  })
}

test "a name that's taken is refused" with scenarios {
  with_index(() => {
    _ = output_of("ix add a 1")
    expect run_command("ix add a 2") == failure(1, `an entry is already named "a"`)
    expect run_command("ix add A 2") == failure(1, `"A" counts as equal to "a", which is taken`)
    expect output_of("ix list") == "a\t1\n"
  })
}

test "a file of entries is loaded, and can be changed by exact names" with scenarios {
  with_index(() => {
    expect output_of("ix load", "c\t3\tthree\r\nb\nAa\t1") == "added 3 entries\n"
    for change in ["set b 2", "rename Aa aA", "rename c d", "delete b", "add h 4", "set h 5"] {
      expect output_of("ix {change}") == ""
    }

    for change in ["set aa 0", "delete aa", "rename aa b"] {
      expect run_command("ix {change}")
        == failure(1, `no entry is named exactly "aa", but there is "aA"`)
    }

    expect run_command("ix delete b") == failure(1, `no entry is named "b"`)
    expect run_command("ix rename d AA")
      == failure(1, `"AA" counts as equal to "aA", which is taken`)
    expect output_of("ix list") == "aA\t1\nd\t3\tthree\nh\t5\n"
    expect output_of("ix check") == "the index is sound, and has 3 entries\n"
  })
}

test "any name that can be loaded can be found, changed and deleted" (name: Text) with scenarios {
  with_index(() => {
    if name.has('\t') or name.has('\n') { return }  // `load` would end the name there.

    // The first line keeps a byte-order mark in the name from being dropped.
    if run_command("ix load", input: "hhh\t0\n{name}\t1\n").exit_code != 0 { return }

    _ = output_of("ix set - 2 --stdin", name)
    expect output_of("ix get - --stdin", "{name}\r\n") == "{name}\t2\n"
    for change in ["delete -", "add - 3", "rename - hhhh"] {
      _ = output_of("ix {change} --stdin", "{name}\n")
    }

    expect output_of("ix list") == "hhh\t0\nhhhh\t3\n"
  })
}

test "standard input is only read for a dash with --stdin, and has to be one name" with scenarios {
  with_index(() => {
    _ = output_of("ix add - 1", "b")
    _ = output_of("ix add - 2 --stdin", "a")
    expect output_of("ix list") == "-\t1\na\t2\n"
    expect run_command("ix delete - --stdin") == failure(2, "a name can't be empty")
    expect run_command("ix delete - --stdin", input: "a\nb\n")
      == failure(2, "a name can't have a tab or a line break")
  })
}

test "one bad line stops a whole load" with scenarios {
  with_index(() => {
    expect run_command("ix load", input: "a\nb\nA\n")
      == failure(1, `line 3: "A" counts as equal to "a", which is taken`)
    expect run_command("ix load", input: "a\n\nb\n") == failure(2, "line 2: a name can't be empty")
    expect output_of("ix list") == ""
  })
}

test "the index keeps its own copy of the rules" with scenarios {
  with_index(() => {
    write_file("old", "z 1")
    expect output_of("ix rules") == old_rules
  })
}

test "bad requests are explained" with scenarios {
  with_index(() => {
    write_file("bad", "a 1\nb")
    expect run_command("ix create old") == failure(1, `there's already an index in "ix"`)
    expect run_command("other list") == failure(2, `there's no index in "other"`)
    expect run_command("other add a 1") == failure(2, `there's no index in "other"`)
    expect run_command("other create x") == failure(2, `"x": no such file or folder`)
    expect run_command("other create bad")
      == failure(2, "line 2 of the rules: expected a letter and then its weight")
    expect run_command("other create old --page-size 63").exit_code == 2
    expect run_command("ix add '' 1") == failure(2, "a name can't be empty")
    expect run_command("ix add 'a\tb' 1") == failure(2, "a name can't have a tab or a line break")
    expect run_command("ix add a '1\n'") == failure(2, "a value can't have a line break")
    expect run_command("--help").stdout.contains("usage")
  })
}

test "two commands can create and change an index at once" with scenarios {
  (first, second) = each(
    ("create old", "create old"),
    ("create old", "add a 1"),
    ("create old", "check"),
    ("check", "create old"),
  )

  with_index(() => check_concurrent("other {first}", "other {second}", reads: ["other check"]))
}

test "whatever fails, an index is created whole or not at all" with scenarios {
  with_index(() => check_all_or_nothing("other create old", reads: ["other rules"]))
}

test "whatever fails, an entry is added whole or not at all" with scenarios {
  with_index(() => check_all_or_nothing("ix add a {"long".repeat(30)}", reads: ["ix list"]))
}

test "whatever fails, a renamed entry has one name or the other" with scenarios {
  with_index(() => {
    _ = output_of("ix load", "a\nb\nc\nd\nh\nha\nhb\nhc\n")
    check_all_or_nothing("ix rename a hh", reads: ["ix list", "ix check"])
  })
}

test "a change that's said to be safe in the journal survives a power cut" with scenarios {
  with_index(() => {
    outcome = simulate(() => run_command("ix add a 1"))
    power_loss()
    if outcome.exit_code == 0 or outcome.stderr.contains("safe in the journal") {
      expect output_of("ix list") == "a\t1\n"
    }
  })
}

test "a command that can't finish an earlier change doesn't call its own safe" with scenarios {
  with_index(() => {
    expect run_with_failing_pages("ix add a 1").stderr.contains("safe in the journal")
    outcome = run_with_failing_pages("ix add b 2")
    expect outcome.exit_code == 2 and not outcome.stderr.contains("safe in the journal")
    expect output_of("ix list") == "a\t1\n"
  })
}

table Concurrent | arguments: Str {
  add            | "ix add b 1"
  add_equal      | "ix add B 2"
  rename         | "ix rename a b"
  list           | "ix list"
}

test "two commands at once act as if one ran after the other" (
  first: Concurrent,
  second: Concurrent,
) with scenarios {
  with_index(() => {
    _ = output_of("ix add a 0")
    check_concurrent(first.arguments, second.arguments, reads: ["ix list", "ix check"])
  })
}

test "a reader that goes away ends the tool with 141" with scenarios {
  with_index(() => {
    process = start_command("ix rules")
    process.close_output()
    expect process.wait_for_exit(1m) == 141
  })
}

test "an update adds and changes entries, and counts each name once" with scenarios {
  with_files([("rules", "a 2\nb 3\nc 1\n")], () => {
    _ = output_of("ix create rules")
    expect output_of("ix load --update", "a\t1\nab\t2\nb\t3\nc\t4\n")
      == "4 added, 0 changed, 0 unchanged\n"
    write_file("fresh", "\u{feff}b\tnew\tx\r\nca\t5\r\na\t9\r\nab\r\nca\t6\r\na\t1\r\n")
    expect run_command("ix load fresh") == failure(1, `line 1: an entry is already named "b"`)
    expect output_of("ix load fresh --update") == "1 added, 2 changed, 1 unchanged\n"

    saved = saved_pages()
    expect run_command("ix load --update", input: "c\t7\nbb\t8\n\na\t9\n")
      == failure(2, "line 3: a name can't be empty")
    expect output_of("ix load fresh --update") == "0 added, 0 changed, 4 unchanged\n"
    expect output_of("ix load --update") == "0 added, 0 changed, 0 unchanged\n"
    expect saved_pages() == saved
    expect output_of("ix list") == "c\t4\nca\t6\na\t1\nab\t\nb\tnew\tx\n"
  })
}

const bad_updates: List<(Text, Int, Text)> = [
  ("a\t0\nba\t0\nba\t1", 1, `line 2: "ba" counts as equal to "Ba", which is taken`),
  ("Ba\t3\nba\t3", 1, `line 2: "ba" counts as equal to "Ba", which is taken`),
  ("b\nb\nB\nA\nb\nB", 1, `line 3: "B" counts as equal to "b", which is taken`),
  ("ba\n\t1\n\n", 2, "line 2: a name can't be empty"),
  ("a\t1\r2\na\t3", 2, "line 1: a value can't have a line break"),
]

test "a bad line, or another spelling of a name, stops a whole update" with scenarios {
  with_sample(() => {
    saved = saved_pages()
    expect run_command("ix load x --update") == failure(2, `"x": no such file or folder`)
    expect run_command("other load --update") == failure(2, `there's no index in "other"`)
    for (input, exit_code, message) in bad_updates {
      expect run_command("ix load --update", input: input) == failure(exit_code, message)
      expect saved_pages() == saved
    }
  })
}

test "an unfinished repair refuses any line of an update, even one that changes nothing"
    with scenarios {
  with_sample(() => {
    _ = output_of("ix repair new --steps {each(0..3)}")
    saved = saved_pages()
    for input in ["a\t2", "cha\t5", "a\t0\na\t2", "b"] {
      expect run_command("ix load --update", input: input)
        == failure(1, "line 1: a repair is unfinished: run `repair` with no rules to finish it")
    }

    expect run_command("ix load --update", input: "a\n\n")
      == failure(2, "line 2: a name can't be empty")
    expect output_of("ix load --update") == "0 added, 0 changed, 0 unchanged\n"
    expect saved_pages() == saved
  })
}

test "the help shows how to update" with scenarios {
  with_index(() => {
    expect output_of(each("--help", "ix load --help")).contains("--update")
  })
}

// It changes entries in several leaves, and adds one that's larger than a page.
fn with_export(scene: fn()) {
  with_sample(() => {
    write_file("export", "a\t0\nb\t{"long".repeat(20)}\nd\t7\nha\n")
    scene()
  })
}

test "whatever fails, an update is made whole or not at all" with scenarios {
  with_export(() => check_all_or_nothing("ix load export --update", reads: ["ix list", "ix check"]))
}

test "whichever sync stops an update, running it again makes it last" with scenarios {
  with_export(() => {
    stopped = run_with_failing_pages("ix load export --update", each(0..5))
    counts = output_of("ix load export --update")
    if stopped.exit_code == 0 or stopped.stderr.contains("the change is safe") {
      expect counts == "0 added, 0 changed, 4 unchanged\n"
    }

    power_loss()
    expect output_of("ix load export --update") == "0 added, 0 changed, 4 unchanged\n"
  })
}

test "an update and another command act as if one ran after the other" with scenarios {
  with_export(() => {
    command = "ix load export --update"
    other = each("ix set d 0", "ix add B 0", "ix repair new --steps 0", "ix list", command)
    check_concurrent(command, other, reads: ["ix list", "ix check"])
  })
}

const stdin_message = "--stdin only reads a NAME, which has to be given as -"

test "a value or a new name on standard input isn't stored as a dash" with scenarios {
  with_files([("rules", "a 2\nb 3\nc 1\n")], () => {
    _ = output_of("ix create rules")
    _ = output_of("ix load", "a\t1\nb\t2\nc\t3\n")
    expect run_command("ix set a - --stdin", input: "long value\n") == failure(2, stdin_message)
    expect run_command("ix rename b - --stdin", input: "bb\n") == failure(2, stdin_message)
    expect output_of("ix set - - --stdin", "c\n") == ""
    expect output_of("ix list") == "c\t-\na\t1\nb\t2\n"
    expect output_of("ix rename - - --stdin", "b\n") == "" and output_of("ix set a -") == ""
    expect output_of("ix list") == "c\t-\na\t-\n-\t2\n"
  })
}

test "no command that takes a NAME ignores --stdin" with scenarios {
  command = each("add", "set", "rename", "delete", "get", "get --salvage")
  operand = if command is "add" | "set" | "rename" { each("-", "b") } else { "" }
  with_sample(() => {
    saved = saved_pages()
    expect run_command("ix {command} {each("a", "h", "''")} {operand} --stdin", input: "d\n")
      == failure(2, stdin_message)
    expect saved_pages() == saved
  })
}
