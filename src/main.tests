// The command line and the standard streams. scenes/ has what the commands do, by subject.
import server/scenarios { run_command, start_command, write_file }
import ./scenes/machine { failure, output_of, saved_pages, with_files, with_index }
import ./scenes/sample { with_sample }

test "bad requests are explained" with scenarios {
  with_index(() => {
    write_file("bad", "a 1\nb")
    expect run_command("ix create old") == failure(1, `there's already an index in "ix"`)
    expect run_command("other list") == failure(2, `there's no index in "other"`)
    expect run_command("other add a 1") == failure(2, `there's no index in "other"`)
    expect run_command("other create x") == failure(2, `"x": no such file or folder`)
    expect run_command("other create bad")
      == failure(2, "line 2 of the rules: expected a letter and then its weight")
    expect run_command("other create old --page-size 63").exit_code == 2
    expect run_command("ix add '' 1") == failure(2, "a name can't be empty")
    expect run_command("ix add 'a\tb' 1") == failure(2, "a name can't have a tab or a line break")
    expect run_command("ix add a '1\n'") == failure(2, "a value can't have a line break")
    expect run_command("--help").stdout.contains("usage")
  })
}

test "the help shows how to update" with scenarios {
  with_index(() => {
    expect output_of(each("--help", "ix load --help")).contains("--update")
  })
}

test "a reader that goes away ends the tool with 141" with scenarios {
  with_index(() => {
    process = start_command("ix rules")
    process.close_output()
    expect process.wait_for_exit(1m) == 141
  })
}

test "standard input is only read for a dash with --stdin, and has to be one name" with scenarios {
  with_index(() => {
    _ = output_of("ix add - 1", "b")
    _ = output_of("ix add - 2 --stdin", "a")
    expect output_of("ix list") == "-\t1\na\t2\n"
    expect run_command("ix delete - --stdin") == failure(2, "a name can't be empty")
    expect run_command("ix delete - --stdin", input: "a\nb\n")
      == failure(2, "a name can't have a tab or a line break")
  })
}

const stdin_message = "--stdin only reads a NAME, which has to be given as -"

test "a value or a new name on standard input isn't stored as a dash" with scenarios {
  with_files([("rules", "a 2\nb 3\nc 1\n")], () => {
    _ = output_of("ix create rules")
    _ = output_of("ix load", "a\t1\nb\t2\nc\t3\n")
    expect run_command("ix set a - --stdin", input: "long value\n") == failure(2, stdin_message)
    expect run_command("ix rename b - --stdin", input: "bb\n") == failure(2, stdin_message)
    expect output_of("ix set - - --stdin", "c\n") == ""
    expect output_of("ix list") == "c\t-\na\t1\nb\t2\n"
    expect output_of("ix rename - - --stdin", "b\n") == "" and output_of("ix set a -") == ""
    expect output_of("ix list") == "c\t-\na\t-\n-\t2\n"
  })
}

test "no command that takes a NAME ignores --stdin" with scenarios {
  command = each("add", "set", "rename", "delete", "get", "get --salvage")
  operand = if command is "add" | "set" | "rename" { each("-", "b") } else { "" }
  with_sample(() => {
    saved = saved_pages()
    expect run_command("ix {command} {each("a", "h", "''")} {operand} --stdin", input: "d\n")
      == failure(2, stdin_message)
    expect saved_pages() == saved
  })
}
