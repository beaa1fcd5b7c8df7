// Updating an index from an export, with `load --update`.
import server/scenarios {
  check_all_or_nothing, check_concurrent, power_loss, run_command, write_file,
}
import ./machine { failure, output_of, run_with_failing_pages, saved_pages, with_files }
import ./sample { with_sample }

test "an update adds and changes entries, and counts each name once" with scenarios {
  with_files([("rules", "a 2\nb 3\nc 1\n")], () => {
    _ = output_of("ix create rules")
    expect output_of("ix load --update", "a\t1\nab\t2\nb\t3\nc\t4\n")
      == "4 added, 0 changed, 0 unchanged\n"
    write_file("fresh", "\u{feff}b\tnew\tx\r\nca\t5\r\na\t9\r\nab\r\nca\t6\r\na\t1\r\n")
    expect run_command("ix load fresh") == failure(1, `line 1: an entry is already named "b"`)
    expect output_of("ix load fresh --update") == "1 added, 2 changed, 1 unchanged\n"

    saved = saved_pages()
    expect run_command("ix load --update", input: "c\t7\nbb\t8\n\na\t9\n")
      == failure(2, "line 3: a name can't be empty")
    expect output_of("ix load fresh --update") == "0 added, 0 changed, 4 unchanged\n"
    expect output_of("ix load --update") == "0 added, 0 changed, 0 unchanged\n"
    expect saved_pages() == saved
    expect output_of("ix list") == "c\t4\nca\t6\na\t1\nab\t\nb\tnew\tx\n"
  })
}

const bad_updates: List<(Text, Int, Text)> = [
  ("a\t0\nba\t0\nba\t1", 1, `line 2: "ba" counts as equal to "Ba", which is taken`),
  ("Ba\t3\nba\t3", 1, `line 2: "ba" counts as equal to "Ba", which is taken`),
  ("b\nb\nB\nA\nb\nB", 1, `line 3: "B" counts as equal to "b", which is taken`),
  ("ba\n\t1\n\n", 2, "line 2: a name can't be empty"),
  ("a\t1\r2\na\t3", 2, "line 1: a value can't have a line break"),
]

test "a bad line, or another spelling of a name, stops a whole update" with scenarios {
  with_sample(() => {
    saved = saved_pages()
    expect run_command("ix load x --update") == failure(2, `"x": no such file or folder`)
    expect run_command("other load --update") == failure(2, `there's no index in "other"`)
    for (input, exit_code, message) in bad_updates {
      expect run_command("ix load --update", input: input) == failure(exit_code, message)
      expect saved_pages() == saved
    }
  })
}

test "an unfinished repair refuses any line of an update, even one that changes nothing"
    with scenarios {
  with_sample(() => {
    _ = output_of("ix repair new --steps {each(0..3)}")
    saved = saved_pages()
    for input in ["a\t2", "cha\t5", "a\t0\na\t2", "b"] {
      expect run_command("ix load --update", input: input)
        == failure(1, "line 1: a repair is unfinished: run `repair` with no rules to finish it")
    }

    expect run_command("ix load --update", input: "a\n\n")
      == failure(2, "line 2: a name can't be empty")
    expect output_of("ix load --update") == "0 added, 0 changed, 0 unchanged\n"
    expect saved_pages() == saved
  })
}

// It changes entries in several leaves, and adds one that's larger than a page.
fn with_export(scene: fn()) {
  with_sample(() => {
    write_file("export", "a\t0\nb\t{"long".repeat(20)}\nd\t7\nha\n")
    scene()
  })
}

test "whatever fails, an update is made whole or not at all" with scenarios {
  with_export(() => check_all_or_nothing("ix load export --update", reads: ["ix list", "ix check"]))
}

test "whichever sync stops an update, running it again makes it last" with scenarios {
  with_export(() => {
    stopped = run_with_failing_pages("ix load export --update", each(0..5))
    counts = output_of("ix load export --update")
    if stopped.exit_code == 0 or stopped.stderr.contains("the change is safe") {
      expect counts == "0 added, 0 changed, 4 unchanged\n"
    }

    power_loss()
    expect output_of("ix load export --update") == "0 added, 0 changed, 4 unchanged\n"
  })
}

test "an update and another command act as if one ran after the other" with scenarios {
  with_export(() => {
    command = "ix load export --update"
    other = each("ix set d 0", "ix add B 0", "ix repair new --steps 0", "ix list", command)
    check_concurrent(command, other, reads: ["ix list", "ix check"])
  })
}
