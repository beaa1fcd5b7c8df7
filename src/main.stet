// recollate INDEX COMMAND
//
// Reads the command line, and turns each failure into a message and an exit code.
import cli
import io
import json
import system
import ./commands
import ./damage { Damaged }
import ./index { Refusal }
import ./input
import ./journal
import ./lines
import ./nodes { Entry }
import ./pages
import ./pages/locks
import ./pages/page { PageSize }
import ./repair { StepSize }
import ./salvage
import ./sheet { Conflict }
import ./tree
import ./weights

// Only a commit writes to a file, or replaces or removes one.
claim never uses journal.commit except [pages.recover, pages.Pages.commit]
claim never uses journal.save except [journal.commit, pages.Pages.commit]

claim never uses files except [
  files.read,
  journal.save,
  journal.commit,
  io.make_folders,
  io.open_to_write,
  io.Folder.open_to_edit,
  io.Folder.open_to_write,
  io.lock,
  io.Folder.lock,
  io.File.lock,
  io.File.unlock,
]

// Nothing is written to an index, unless it's a new one, until its checksums have been verified.
claim before journal.save {
  pages.Pages.verify_checksums returned _ or pages.create returned _
}

// Only --salvage gets at the pages without the check that an index makes as it's opened.
claim never uses pages.open_to_salvage except [salvage.open]
claim never uses pages.open_to_read except [index.open_to_read]
claim never uses pages.open_to_write except [index.open_to_write]
claim never uses salvage.open except [commands.get, commands.list, commands.rules]

// The rules are only switched by a step of the `repair` command.
claim never uses tree.Tree.switch_rules except [repair.Repair.step]
claim never uses repair.Repair.step except [commands.run_repair]

// Keeps an index of unique names in the folder INDEX, and repairs it when its sorting rules change.
data Options {
  folder: cli.File,
  stdin: Bool,  // read NAME, which has to be given as -, from standard input
  command: Command,
}

type Command =
  | create(rules: cli.File, CreateOptions)  // make an index that's sorted by a table of weights
  | add(name: Text, value: Text)            // add an entry
  // add, or --update, all or none of the lines NAME<tab>VALUE, from FILE or standard input
  | load(file: cli.File?, LoadOptions)
  | set(name: Text, value: Text)        // change an entry's value
  | rename(name: Text, new_name: Text)  // change an entry's name
  | delete(name: Text)                  // delete an entry
  | get(name: Text, ReadOptions)        // print the entry whose name counts as equal to NAME
  | list(ReadOptions)                   // print every entry, in order
  | rules(ReadOptions)                  // print the table of weights that's in force
  // print a sheet of the entries whose names would count as equal
  | equals(rules: cli.File)
  // print what a repair would move, and the names that would count as equal
  | preview(rules: cli.File, PreviewOptions)
  | repair(rules: cli.File?, RepairOptions)  // change the rules, or with none, finish a repair
  | status  // print the number of entries, and how far a repair has come
  | check  // read every page, and report any damage

data CreateOptions {
  page_size: PageSize = 4096,  // the size of a page, in bytes
}

data LoadOptions {
  update: Bool,  // if an entry has exactly a line's name, give it that line's value
}

data ReadOptions {
  salvage: Bool,  // read what's left of a damaged index, though the answer may be wrong
}

data PreviewOptions {
  decisions: cli.File?,  // answer as if this sheet's deletes and renames had been made
}

data RepairOptions {
  decisions: cli.File?,        // make this sheet's deletes and renames as the repair begins
  step_size: StepSize = 1000,  // how many entries or keys each journaled step handles
  steps: Size?,                // pause after this many steps
}

Options is cli.Cli { folder as "INDEX", command as "COMMAND" }
PreviewOptions is cli.Cli { decisions as "--decisions FILE" }
RepairOptions is cli.Cli { decisions as "--decisions FILE" }

const refused: u8 = 1
const could_not_run: u8 = 2
const needs_decision: u8 = 3
const damaged: u8 = 4

data StdinWithoutDash {}

// A command line can't hold a name that has a zero byte, or a very long one.
fn name_from(argument: Str, uses_stdin: Bool = false) -> Text {
  if not uses_stdin { return lines.parse_name(system.raw_name_bytes(argument)) }
  if argument != "-" { fail StdinWithoutDash {} }

  input = io.read_stdin()
  lines.parse_name(input.strip_suffix("\r\n") else input.strip_suffix("\n") else input)
}

fn entry_from(name: Str, value: Str, uses_stdin: Bool) -> Entry {
  lines.parse_entry(name_from(name, uses_stdin), system.raw_name_bytes(value))
}

// A name may come slowly, so it's read before other writers are kept out.
fn run(folder: Path, command: Command, uses_stdin: Bool) -> Text {
  match command {
    :create(rules, options) => commands.create(folder, rules.path(), options.page_size)
    :add(name, value) => {
      entry = entry_from(name, value, uses_stdin)
      commands.change(folder, (edit opened) => opened.add(entry))
    }
    :load(file, options) if options.update => commands.load_update(folder, file?.path())
    :load(file, _) => commands.load(folder, file?.path())
    :set(name, value) => {
      entry = entry_from(name, value, uses_stdin)
      commands.change(folder, (edit opened) => opened.set(entry))
    }
    :rename(argument, new_name) => {
      name = name_from(argument, uses_stdin)
      commands.change(folder, (edit opened) => opened.rename(name, name_from(new_name)))
    }
    :delete(argument) => {
      name = name_from(argument, uses_stdin)
      commands.change(folder, (edit opened) => opened.delete(name))
    }
    :get(name, options) => commands.get(folder, name_from(name, uses_stdin), options.salvage)
    :list(options) => commands.list(folder, options.salvage)
    :rules(options) => commands.rules(folder, options.salvage)
    :equals(rules) => commands.equals(folder, rules.path())
    :preview(rules, options) => commands.preview(folder, rules.path(), options.decisions?.path())
    :repair(rules, options) => {
      sheet_file = options.decisions?.path()
      commands.run_repair(folder, rules?.path(), sheet_file, options.step_size, options.steps)
    }
    :status => commands.status(folder)
    :check => commands.check(folder)
  }
}

fn explain(refusal: Refusal) -> Text {
  match refusal {
    :not_found(name) => "no entry is named {json.quote(name)}"
    :spelled_otherwise(name, stored) => {
      "no entry is named exactly {json.quote(name)}, but there is {json.quote(stored)}"
    }
    :repair_unfinished => "a repair is unfinished: run `repair` with no rules to finish it"
    :taken(name, by) if name == by => "an entry is already named {json.quote(name)}"
    :taken(name, by) => "{json.quote(name)} counts as equal to {json.quote(by)}, which is taken"
  }
}

fn explain_conflict(conflict: Conflict) -> Text {
  match conflict {
    :other_value(name) => "{json.quote(name)} has another value than the sheet says"
    :in_no_group(name) => "no other name would count as equal to {json.quote(name)}"
    :empties_group(name) => "{json.quote(name)} and all the others in its group would be deleted"
    :given_twice(new_name, also_to) => {
      "{json.quote(new_name)} counts as equal to the new name for {json.quote(also_to)}"
    }
  }
}

fn report(exit_code: u8, message: Str) -> u8 {
  io.report(exit_code, "recollate: {system.unquoted_line(message)}")
}

fn report_line(bad: input.BadLine) -> u8 {
  (exit_code, reason) = match bad.fault {
    :malformed(problem) => (could_not_run, copy problem.message)
    :refused(refusal) => (refused, explain(refusal))
    :conflict(conflict) => (refused, explain_conflict(conflict))
  }

  report(exit_code, "line {bad.line_number}: {reason}")
}

fn print_output(output: Str) -> u8 {
  io.with_stdout(print => print(output)) catch e {
    return report(could_not_run, "the output is incomplete: {e}")
  }

  0
}

fn print_and_report(failed: commands.FailedWithOutput) -> u8 {
  exit_code = print_output(failed.output)
  if exit_code != 0 { return exit_code }
  match failed.problem {
    :equal_names(group_count) => {
      groups = group_count.with_noun("group", "groups")
      advice = "rename or delete all but one in each, or use other rules"
      report(needs_decision, "{groups} of names would count as equal: {advice}")
    }
    :incomplete(damage) => report(damaged, "{damage}, so the list may be incomplete")
  }
}

fn ask_to_finish(stop: commands.RepairStopped, command: Command) -> u8 {
  // A sheet's decisions have been made by now, and it would be refused.
  has_sheet = command is :repair(_, options) and options.decisions is not none
  advice = if has_sheet { "run it again without --decisions" } else { "run it again" }
  report(
    could_not_run,
    "{stop.cause}: this step is safe in the journal, but the repair is unfinished, so {advice}",
  )
}

fn main() -> u8 {
  options = cli.read<Options>("recollate") catch e { return cli.report(e) }
  folder = json.quote(options.folder.text())
  output = run(options.folder.path(), options.command, options.stdin) catch e {
    return match e {
      Refusal(refusal) => report(refused, explain(refusal))
      pages.OpenError(:exists) => report(refused, "there's already an index in {folder}")
      pages.OpenError(:no_index) => report(could_not_run, "there's no index in {folder}")
      locks.Overtaken(_) => {
        report(
          refused,
          "another program changed the index meanwhile, or replaced it, so run this command again",
        )
      }
      StdinWithoutDash(_) =>
        report(could_not_run, "--stdin only reads a NAME, which has to be given as -")
      lines.Malformed(problem) => report(could_not_run, problem.message)
      input.BadLine(bad) => report_line(bad)
      commands.SheetWithoutRules(_) => report(could_not_run, "--decisions needs RULES")
      commands.FailedWithOutput(failed) => print_and_report(failed)
      weights.BadLine(bad) => {
        report(could_not_run, "line {bad.line_number} of the rules: {bad.mistake.message}")
      }
      io.Error(cause) => report(could_not_run, "{cause}")
      journal.OnlyJournaled(failed) => {
        report(could_not_run, "{failed.cause}, but the change is safe in the journal")
      }
      commands.RepairStopped(failed) => ask_to_finish(failed, options.command)
      Damaged(damage) => report(damaged, "{damage}")
    }
  }

  print_output(output)
}
