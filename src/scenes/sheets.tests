// Deciding equal names on a sheet.
import random
import server/scenarios {
  CommandResult, check_all_or_nothing, check_concurrent, run_command, write_file,
}
import ./machine { failure, output_of, run_with_failing_pages, saved_pages, with_index }
import ./sample { decision_message, new_rules }

// The rules in `new` make two groups: "-c", "c" and "c-", and then "a-b" and "ab".
fn with_equal_names(scene: fn()) {
  with_index(() => {
    write_file("new", "- 0\na 2\nb 3\nc 1\n")
    _ = output_of("ix load", "a-b\t1\nab\t2\tx\nb\t3\n-c\t4\nc\t5\nc-\t\n")
    scene()
  })
}

test "a sheet has each equal name with its value, and writing it changes nothing" with scenarios {
  with_equal_names(() => {
    saved = saved_pages()
    expect run_command("ix equals new") == CommandResult {
      exit_code: 3,
      stdout: "1\tkeep\t-c\t\t4\n1\tkeep\tc\t\t5\n1\tkeep\tc-\t\t\n"
        + "2\tkeep\ta-b\t\t1\n2\tkeep\tab\t\t2\tx\n",
      stderr: decision_message,
    }

    expect output_of("ix equals old") == ""
    expect saved_pages() == saved
  })
}

// One entry takes the name of another that's renamed, and one that of another that's deleted.
const good_sheet = "2\trename\ta-b\tab\t1\r\n1\trename\t-c\tc\t4\r\n1\tdelete\tc\t\t5\r\n"
  + "1\tdelete\tc-\t\t\r\n2\trename\tab\tba\t2\tx\r\n"

const good_counts = "decisions: 2 deleted, 3 renamed\n"

test "a preview tries a sheet, and changes nothing" with scenarios {
  with_equal_names(() => {
    saved = saved_pages()
    write_file("sheet", "{each("", "\u{feff}")}{good_sheet.trim_suffix(each("", "\r\n"))}")
    expect output_of("ix preview new --decisions sheet")
      == "{good_counts}move \"c\" from 4 to 1, first\n1 of 4 entries would move\n"
    expect saved_pages() == saved
  })
}

// Most have an earlier line that a later check would refuse.
const bad_sheets: List<(Text, Int, Text)> = [
  (
    "\tkeep\th\t\t\n\n",
    2,
    "line 2: expected GROUP, ACTION, NAME, NEW and VALUE, with tabs between them",
  ),
  ("\tkeep\th\t\t\n\tkeep\th\t\t\nbad", 2, "line 2: an earlier line has the same NAME"),
  (
    "1\tdelete\t-c\t\t4\n2\tdelete\tab\t\t2\n1\tdelete\tc-\t\t\n",
    1,
    `line 2: "ab" has another value than the sheet says`,
  ),
  ("\tdelete\ta-b\t\t1\n\tdelete\tab\t\t2\tx\n\tkeep\th\t\t", 1, `line 3: no entry is named "h"`),
  ("\tdelete\tA-b\t\t1", 1, `line 1: no entry is named exactly "A-b", but there is "a-b"`),
  ("\tkeep\tb\t\t3\n\tkeep\th\t\t", 1, `line 1: no other name would count as equal to "b"`),
  (
    "\trename\tc\tb\t5\n7\tdelete\tab\t\t2\tx\n8\tdelete\ta-b\t\t1",
    1,
    `line 2: "ab" and all the others in its group would be deleted`,
  ),
  ("\tkeep\tc-\t\t\n\trename\tc\tB\t5", 1, `line 2: "B" counts as equal to "b", which is taken`),
  ("\tkeep\tc-\t\t\n\trename\tc\tc-\t5", 1, `line 2: an entry is already named "c-"`),
  (
    "\trename\tc-\ta\t\n\trename\t-c\tb\t4\n\trename\tc\tA\t5",
    1,
    `line 1: "a" counts as equal to the new name for "c"`,
  ),
]

test "a bad sheet is refused by its first check that fails, and changes nothing" with scenarios {
  with_equal_names(() => {
    saved = saved_pages()
    command = "ix {each("preview", "repair")} new --decisions sheet"
    expect run_command(command) == failure(2, `"sheet": no such file or folder`)
    for (text, exit_code, message) in bad_sheets {
      write_file("sheet", text)
      expect run_command(command) == failure(exit_code, message)
      expect saved_pages() == saved
    }
  })
}

test "if names would still be equal, no decision is made" with scenarios {
  with_equal_names(() => {
    saved = saved_pages()
    write_file("sheet", "1\tdelete\t-c\t\t4\n1\tdelete\tc-\t\t\n2\trename\tab\tb-\t2\tx\n")
    previewed = run_command("ix preview new --decisions sheet")
    expect (previewed.exit_code, previewed.stdout)
      == (3, "move \"c\" from 4 to 1, first\n1 of 4 entries would move\nequal \"b\" \"b-\"\n")
    repaired = run_command("ix repair new --decisions sheet")
    expect (repaired.exit_code, repaired.stdout) == (3, "equal \"b\" \"b-\"\n")
    expect saved_pages() == saved
  })
}

test "a sheet that hasn't been edited decides nothing" with scenarios {
  with_equal_names(() => {
    write_file("sheet", run_command("ix equals new").stdout)
    command = "ix {each("preview", "repair")} new"
    expect run_command("{command} --decisions sheet") == run_command(command)
  })
}

const decided_and_repaired = "c\t4\nab\t1\nb\t3\nba\t2\tx\n"

test "a repair makes its decisions as it begins, and is finished without the sheet" with scenarios {
  with_equal_names(() => {
    write_file("sheet", good_sheet)
    expect output_of("ix repair new --decisions sheet --steps 0")
      == good_counts
        + "the repair is lifting entries out, and the old rules are in force: "
        + "0 entries lifted out, 0 branch keys replaced\n"
    expect output_of("ix list") == "ab\t1\nb\t3\nba\t2\tx\nc\t4\n"
    expect output_of("ix repair")
      == "the repair is finished: 1 entry lifted out, 0 branch keys replaced\n"
    expect output_of("ix list") == decided_and_repaired
  })
}

test "two entries can swap names" with scenarios {
  with_equal_names(() => {
    write_file(
      "sheet",
      "\trename\tc\tab\t5\n\trename\tab\tc\t2\tx\n\tdelete\ta-b\t\t1\n\tdelete\t-c\t\t4\n\tdelete\tc-\t\t",
    )
    _ = output_of("ix repair new --decisions sheet")
    expect output_of("ix list") == "c\t2\tx\nab\t5\nb\t3\n"
  })
}

test "a sheet needs rules, and is refused while a repair is unfinished" with scenarios {
  with_equal_names(() => {
    write_file("sheet", good_sheet)
    write_file("empty", "")
    _ = output_of("ix repair new --decisions sheet --steps {each(0..3)}")
    saved = saved_pages()
    expect run_command("ix repair --decisions sheet") == failure(2, "--decisions needs RULES")
    for command in ["ix preview new --decisions", "ix repair new --decisions"] {
      expect run_command("{command} old").exit_code == 2
      for file in ["sheet", "empty"] {
        expect run_command("{command} {file}")
          == failure(1, "a repair is unfinished: run `repair` with no rules to finish it")
      }
    }

    expect saved_pages() == saved
  })
}

test "only an empty sheet fits the rules that are in force" with scenarios {
  with_equal_names(() => {
    write_file("sheet", good_sheet)
    expect run_command("ix repair old --decisions sheet")
      == failure(1, `line 1: no other name would count as equal to "a-b"`)
    write_file("sheet", "")
    expect output_of("ix repair old --decisions sheet")
      == "decisions: 0 deleted, 0 renamed\nthere's nothing to repair\n"
  })
}

test "whatever fails, the decisions are made just if the repair has begun" with scenarios {
  with_equal_names(() => {
    write_file("sheet", good_sheet)
    check_all_or_nothing("ix repair new --decisions sheet --steps 0", reads: [
      "ix status", "ix list", "ix check",
    ])
  })
}

test "whichever sync stops a repair with a sheet, its advice finishes the repair" with scenarios {
  with_equal_names(() => {
    write_file("sheet", good_sheet)
    undecided = output_of("ix list")
    outcome = run_with_failing_pages("ix repair new --decisions sheet", each(0..13))
    if outcome.stderr.contains("the repair is unfinished") {
      expect outcome.stderr.ends_with("so run it again without --decisions\n")
    } else if output_of("ix list") == undecided {
      _ = output_of("ix repair new --decisions sheet --steps 0")
    }

    _ = output_of("ix repair new")
    expect output_of("ix list") == decided_and_repaired
  })
}

test "a change beside a repair can't slip past the checks of its sheet" with scenarios {
  with_equal_names(() => {
    write_file("sheet", good_sheet)
    command = "ix repair new --decisions sheet"
    other = each("ix set c 6", "ix add BA 6", command)
    check_concurrent(command, other, reads: ["ix list", "ix status", "ix check"])
  })
}

test "a sheet gives the same moves and counts as its decisions made by commands" (seed: u64)
    with scenarios {
  with_index(() => {
    var rng = random.new(seed), names = "a b c d h ca ch cha chb da ha hb".words().list()
    rng.shuffle(edit names)
    write_file("new", new_rules)
    _ = output_of("by_hand create old --page-size 64")
    for folder in ["ix", "by_hand"] {
      _ = output_of("{folder} load", names.map(name => "{name}\t1\n-{name}\t1\n").join(""))
    }

    var text = ""
    for stem in names {
      name = "{["", "-"][rng.below(2)]}{stem}"
      (action, new_name) = if rng.below(2) == 0 { ("delete", "") } else { ("rename", "{stem}dd") }
      text.add("\t{action}\t{name}\t{new_name}\t1\n")
      _ = output_of("by_hand {action} -- {name} {new_name}")
    }

    write_file("sheet", text)
    for command in ["preview new", "repair new"] {
      (_, after_counts) = output_of("ix {command} --decisions sheet").cut('\n')
      expect after_counts == output_of("by_hand {command}")
    }

    expect output_of("ix list") == output_of("by_hand list")
  })
}
