// What a writer does when its index is replaced under it.
import sim
import server/scenarios { main_host, read_file_bytes, run_command, write_file }
import ./machine { failure, output_of, remove_journal, saved_pages }
import ./sample { with_sample }

fn move(from: Path, to: Path) {
  main_host().edit_disk((edit disk) => {
    with Fs = edit disk { expect Fs.rename(:path(from), :path(to)) is :done }
  })
}

const overtaken_message =
  "another program changed the index meanwhile, or replaced it, so run this command again"

test "whenever a writer's folder is swapped, even in a commit, both indexes stay sound"
    with scenarios {
  (setup, command) = each(("status", "add b 0"), ("repair new --steps 0", "repair --steps 2"))
  is_killed = each(false, true)
  with_sample(() => {
    _ = output_of("ix {setup}")
    mine = saved_pages()
    write_file("backup/pages", mine)

    // Its first operation opens the pages, which makes them its own.
    for operation in 2..1000 {
      (outcome, swapped) = sim.pause_at_file_operation(
        operation,
        1m,
        () => run_command("ix {command}"),
        _ => {
          move("ix", "aside")
          move("backup", "ix")
          if is_killed { scenarios.kill() }
        },
      )

      if swapped is none { return }
      expect saved_pages() == mine and read_file_bytes("ix/journal") is none
      expect is_killed or outcome.exit_code == 0 or outcome == failure(1, overtaken_message)
      _ = output_of("aside check")

      move("ix", "backup")
      move("aside", "ix")
      remove_journal()
      write_file("ix/pages", mine)
    }

    panic("some of the command's file operations weren't tried")
  })
}

test "whenever a writer's pages are replaced, it doesn't call a lost change safe" with scenarios {
  with_sample(() => {
    mine = saved_pages()
    for operation in 2..1000 {
      write_file("backup", mine)
      (outcome, swapped) = sim.pause_at_file_operation(
        operation,
        1m,
        () => run_command("ix add b 0"),
        _ => move("backup", "ix/pages"),
      )

      if swapped is none { return }
      if outcome.exit_code != 0 { expect outcome == failure(1, overtaken_message) }
      expect saved_pages() == mine
      remove_journal()
    }

    panic("some of the command's file operations weren't tried")
  })
}
