// The scenes in this folder run the real main on a simulated machine. This is what they share.
import server/scenarios { CommandResult, main_host, read_file_bytes, run_command }
import ../journal
import ../main

// Capitals count as their small letters, and a dash sorts first.
pub const old_rules = "- 1\na 2\nA 2\nb 3\nB 3\nc 4\nd 5\nh 6\n"

// Runs a scene on a machine that has these files, and no index yet.
pub fn with_files(files: [(Str, [u8])], scene: fn()) {
  scenarios.run(main.main, autostart: false, files: files, scene)
}

// Runs a scene on a machine that has the file `old`, and an empty index `ix` with those rules.
pub fn with_index(scene: fn()) {
  with_files([("old", old_rules)], () => {
    expect output_of("ix create old --page-size 64") == ""
    scene()
  })
}

// Runs a command that has to succeed. It may say that it has waited long for another one.
pub fn output_of(arguments: Str, input: Str = "") -> Text {
  outcome = run_command(arguments, input: input)
  complaints =
    outcome.stderr.lines().filter(line => not line.starts_with("waiting for the lock on "))
  expect complaints == [] and outcome.exit_code == 0
  outcome.stdout
}

pub fn failure(exit_code: Int, message: Str) -> CommandResult {
  CommandResult { exit_code, stderr: "recollate: {message}\n" }
}

pub fn saved_pages() -> List<u8> {
  read_file_bytes("ix/pages") else panic("the index was created")
}

pub fn remove_journal() {
  main_host().edit_disk((edit disk) => _ = disk.files.swap_remove("ix/journal"))
}

// By default, the disk fails once a journal has been saved.
pub fn run_with_failing_pages(
  arguments: Str,
  syncs: Size = journal.syncs_to_save,
) -> CommandResult {
  main_host().edit_disk((edit disk) => disk.syncs_before_failure = syncs)
  outcome = run_command(arguments)
  main_host().edit_disk((edit disk) => disk.syncs_before_failure = none)
  outcome
}
