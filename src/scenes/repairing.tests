// Previews and repairs, also beside other commands and on a disk that fails.
import tasks
import server/scenarios {
  CommandResult, check_all_or_nothing, check_concurrent, power_loss, read_file_bytes, run_command,
  write_file,
}
import ./machine { failure, old_rules, output_of, run_with_failing_pages, with_files }
import ./sample {
  decision_message, expect_every_entry_found, expect_repaired, finished, repaired_entries,
  sample_entries, with_sample,
}

test "a preview shows the moves, and changes nothing" with scenarios {
  with_sample(() => {
    saved = read_file_bytes("ix/pages")
    expect output_of("ix preview new") == """
      move "-hb" from 1 to 7, after "ha"
      move "cha" from 5 to 8, after "-hb"
      move "chb" from 6 to 9, after "cha"
      3 of 9 entries would move

      """
    expect output_of("ix preview old") == "0 of 9 entries would move\n"
    write_file("b_first", "B 1\n- 2\na 3\nb 4\nc 5\nd 6\nh 7")
    expect output_of("ix preview b_first")
      == "move \"Ba\" from 3 to 1, first\n1 of 9 entries would move\n"
    expect read_file_bytes("ix/pages") == saved
  })
}

const equal_lines = "equal \"B-a\" \"Ba\" \"ba-\"\nequal \"-d\" \"d\"\n"

test "a preview lists the names that would count as equal" with scenarios {
  with_sample(() => {
    _ = output_of("ix load", "B-a\nba-\n-d\n")
    outcome = run_command("ix preview new")
    expect (outcome.exit_code, outcome.stderr) == (3, decision_message)
    expect outcome.stdout.ends_with("\n4 of 12 entries would move\n{equal_lines}")
  })
}

test "a repair puts the entries in the new order, once" with scenarios {
  with_sample(() => {
    expect output_of("ix repair new") == finished
    expect_repaired()
    expect output_of("ix repair {each("new", "")}") == "there's nothing to repair\n"
  })
}

test "a repair can be paused in each phase, and holds off changes until it's finished"
    with scenarios {
  with_sample(() => {
    for (arguments, state, counts) in [
      ("new --steps 0", "lifting entries out, and the old", "0 entries lifted out, 0 branch keys"),
      ("--steps 2", "lifting entries out, and the old", "2 entries lifted out, 0 branch keys"),
      (
        "new --steps 1",
        "replacing branch keys, and the old",
        "3 entries lifted out, 0 branch keys",
      ),
      ("--steps 2", "reinserting entries, and the new", "3 entries lifted out, 1 branch key"),
    ] {
      progress = "the repair is {state} rules are in force: {counts} replaced\n"
      expect output_of("ix repair {arguments} --step-size 1") == progress
      expect output_of("ix status") == "9 entries\n{progress}"
      expect_every_entry_found()
      for command in ["add b 0", "repair old", "preview new", "equals new"] {
        expect run_command("ix {command}")
          == failure(1, "a repair is unfinished: run `repair` with no rules to finish it")
      }
    }

    expect output_of("ix repair") == finished
    expect_repaired()
  })
}

test "a paused repair still ignores case, and ends with ch as a letter of its own" with scenarios {
  before = "# Case is ignored.\na 1.1\nA 1.1\nc 2.1\nd 3.1\nh 4.1\ns 5.1\nß 5.1 5.1\n"
  after = "a 1.1\nA 1.2\nc 2.1\nd 3.1\nh 4.1\nch 5.1\ns 6.1\nß 6.1 6.1\n"
  with_files([("old", before), ("new", after)], () => {
    expect output_of("ix create old") == ""
    expect output_of("ix load", "cha\t1\nAd\t2\nda\t3\nha\t4\naß\t5\nz\t6") == "added 6 entries\n"
    expect run_command("ix delete ad")
      == failure(1, `no entry is named exactly "ad", but there is "Ad"`)

    counts = "1 entry lifted out, 0 branch keys replaced\n"
    expect output_of("ix repair new --step-size 1 --steps 1")
      == "the repair is replacing branch keys, and the old rules are in force: {counts}"
    expect output_of("ix get chA") == "cha\t1\n"
    expect run_command("ix add s 7")
      == failure(1, "a repair is unfinished: run `repair` with no rules to finish it")

    expect output_of("ix repair") == "the repair is finished: {counts}"
    expect output_of("ix list") == "Ad\t2\naß\t5\nda\t3\nha\t4\ncha\t1\nz\t6\n"
  })
}

test "equal names stop a repair until they've been decided" with scenarios {
  with_sample(() => {
    _ = output_of("ix load", "B-a\tx\nba-\ty\n-d\tz\n")
    saved = read_file_bytes("ix/pages")
    expect run_command("ix repair new")
      == CommandResult { exit_code: 3, stdout: equal_lines, stderr: decision_message }
    expect read_file_bytes("ix/pages") == saved

    for decision in ["delete B-a", "rename ba- bb"] { _ = output_of("ix {decision}") }
    expect run_command("ix repair new").stdout == "equal \"-d\" \"d\"\n"
    _ = output_of("ix delete -- -d")
    _ = output_of("ix repair new")
    expect output_of("ix list") == repaired_entries.replace("\nca", "\nbb\ty\nca")
  })
}

test "equal names that can't be typed can still be decided" with scenarios {
  with_sample(() => {
    _ = output_of("ix load", "a-b\u{0}\t1\nab\u{0}\t2\n")
    expect run_command("ix repair new").exit_code == 3
    _ = output_of("ix delete - --stdin", "a-b\u{0}\n")
    _ = output_of("ix repair new")
    expect output_of("ix get - --stdin", "ab\u{0}") == "ab\u{0}\t2\n"
  })
}

test "whatever fails in a repair, every entry is found, and running it again lifts no more"
    with scenarios {
  with_sample(() => {
    _ = simulate(() => run_command("ix repair new --step-size 2"))
    expect_every_entry_found()

    // If the first run had committed its last step, there's nothing left to do.
    was_finished =
      output_of("ix list") == repaired_entries and output_of("ix status").contains("no repair")

    expect output_of("ix repair new")
      == if was_finished { "there's nothing to repair\n" } else { finished }
    power_loss()
    expect_repaired()
  })
}

test "a repair that the disk stops doesn't say that its change is made" with scenarios {
  with_sample(() => {
    expect not run_with_failing_pages("ix repair new").stderr.contains("the change is safe")
    expect output_of("ix rules") == old_rules
  })
}

test "whichever sync fails, a change that's called safe leaves nothing to do" with scenarios {
  command = each("ix repair new", "ix add b 0", "ix set a 0", "ix rename a b", "ix delete a")
  with_sample(() => {
    outcome = run_with_failing_pages(command, each(0..13))
    seen = output_of("ix list") + output_of("ix status")
    expect outcome.stderr.contains("the repair is unfinished")
      == (outcome.stderr.contains("safe in the journal") and not seen.contains("no repair"))

    if outcome.exit_code == 0 or outcome.stderr.contains("the change is safe") {
      _ = run_command(command)
      expect output_of("ix list") + output_of("ix status") == seen
    }
  })
}

test "whatever fails, each step of a repair is made whole or not at all" with scenarios {
  steps_before = each(0..3)
  with_sample(() => {
    _ = output_of("ix repair new --steps {steps_before}")
    check_all_or_nothing("ix repair --steps 1", reads: ["ix status", "ix list", "ix check"])
  })
}

test "readers find every entry while a repair runs, and a writer waits for it" with scenarios {
  with_sample(() => {
    _ = simulate(only: [], () => tasks.map_index(4, task => match task {
      0 => { expect output_of("ix repair new --step-size 1") == finished }
      1 => expect_every_entry_found()
      2 => for _ in 0..4 {
        expect output_of("ix list").lines().sorted() == sample_entries.lines().sorted()
      }
      else => { expect output_of("ix set chb 6") == "" }
    }))

    expect_repaired()
  })
}

test "a name that's added beside a repair can't slip past its search for equal names"
    with scenarios {
  with_sample(() => {
    (first, second) = each(("ix repair new", "ix add b-a 0"), ("ix add b-a 0", "ix repair new"))
    check_concurrent(first, second, reads: ["ix list", "ix status", "ix check"])
  })
}
