// What each command does. They return their output, so that the index is closed before it's
// printed, and a slow reader of that output holds up nobody else. Input may come slowly too, so
// they read all of it before they open the index.
import io
import json
import ./collation { Rules }
import ./damage { Damaged }
import ./decisions
import ./index { Index, Refusal }
import ./input { bad_line, read_entries, read_sheet }
import ./journal
import ./lines
import ./pages/page { PageSize }
import ./reader
import ./repair { EqualNames, Progress, StepSize }
import ./salvage
import ./sheet { Sheet }
import ./survey { Survey }
import ./update
import ./weights { Table }

// The command fails, but has something to print first.
pub data FailedWithOutput { output: Text, problem: Problem }

pub type Problem =
  | equal_names(group_count: Int)  // They need a decision.
  | incomplete(Damaged)            // Salvage went past this damage, and maybe more.

fn read_rules(file: Path) -> Table { weights.parse(io.read(file)) }

pub fn create(folder: Path, rules_file: Path, page_size: PageSize) -> Text {
  _ = index.create(folder, read_rules(rules_file), page_size)
  ""
}

// Pages that are overwritten while a writer reads them can look damaged, though the index is sound.
fn with_writer<T: Owned, E>(folder: Path, work: fn(edit Index) -> T fails E | Damaged) -> T {
  var opened = index.open_to_write(folder)
  work(edit opened) catch Damaged(damage) {
    opened.refuse_if_overtaken()
    fail damage
  }
}

// Makes a change that's all or nothing, and has no output.
pub fn change<E>(folder: Path, make: fn(edit Index) fails E | Damaged) -> Text {
  with_writer(folder, (edit opened) => {
    make(edit opened)
    opened.commit()
  })

  ""
}

pub fn load(folder: Path, file: Path?) -> Text {
  entries = read_entries(file)
  _ = change(
    folder,
    (edit opened) => for at, entry in entries {
      opened.add(entry) catch Refusal(refusal) { fail bad_line(at, :refused(refusal)) }
    },
  )

  "added {count_entries(entries.size)}\n"
}

pub fn load_update(folder: Path, file: Path?) -> Text {
  // An update has one commit, once all of it has been made, unless it has nothing to save.
  claim index.Index.commit.calls.size <= 1
  claim before index.Index.commit {
    last update.make returned counts and counts.added + counts.changed > 0
  }

  claim if succeeds { update.make returned _ }
  claim if succeeds {
    after update.make returned counts {
      counts.added + counts.changed == 0 or index.Index.commit returned _
    }
  }

  entries = read_entries(file)
  with_writer(folder, (edit opened) => {
    update.Counts { added, changed, unchanged } = update.make(edit opened, entries)
    if added > 0 or changed > 0 { opened.commit() } else { opened.refuse_if_overtaken() }
    "{added.with_commas()} added, {changed.with_commas()} changed, "
      + "{unchanged.with_commas()} unchanged\n"
  })
}

fn count_entries(count: Int) -> Text { count.with_noun("entry", "entries") }

pub fn get(folder: Path, name: Str, is_salvage: Bool) -> Text {
  claim before salvage.open { is_salvage }
  claim never uses files except [files.read, io.lock, io.File.lock]

  var opened = reader.open(folder, is_salvage)
  found = opened.find(name) else fail Refusal.not_found(name)
  var output = ""
  lines.add_line(edit output, found)
  output
}

pub fn list(folder: Path, is_salvage: Bool) -> Text {
  claim before salvage.open { is_salvage }
  claim never uses files except [files.read, io.lock, io.File.lock]

  var output = ""
  skipped = reader.open(folder, is_salvage).each_entry(entry => lines.add_line(edit output, entry))
  if skipped is some(damage) {
    fail FailedWithOutput { output, problem: :incomplete(damage) }
  }

  output
}

pub fn rules(folder: Path, is_salvage: Bool) -> Text {
  claim before salvage.open { is_salvage }
  claim never uses files except [files.read, io.lock, io.File.lock]

  reader.open(folder, is_salvage).rules().table.to_text()
}

pub fn check(folder: Path) -> Text {
  opened = index.open_to_read(folder)
  opened.check_structure()
  "the index is sound, and has {count_entries(opened.size())}\n"
}

// The output lists the groups of names that would count as equal.
fn needs_decision(take output: Text, group_count: Int) -> FailedWithOutput {
  FailedWithOutput { output, problem: :equal_names(group_count) }
}

fn list_groups(groups: [List<Text>]) -> Text {
  groups.map(names => "equal {names.map(name => json.quote(name)).join(" ")}\n").join("")
}

pub fn equals(folder: Path, rules_file: Path) -> Text {
  claim never uses files except [files.read, io.lock, io.File.lock]

  new_rules = Rules(read_rules(rules_file))
  var opened = index.open_to_read(folder)
  groups = opened.equal_entries(new_rules)
  if groups.is_empty() { return "" }
  fail needs_decision(sheet.write(groups), groups.size)
}

fn count_decisions(edited: read Sheet?) -> Text {
  made = (edited else return "").decisions
  deleted = made.count(decision => decision.action is :delete)
  renamed = made.count(decision => decision.action is :rename(_))
  "decisions: {deleted.with_commas()} deleted, {renamed.with_commas()} renamed\n"
}

// The decisions are only made in memory.
fn survey_as_decided(folder: Path, new_rules: Rules, edited: read Sheet?) -> Survey {
  var opened = index.open_to_read(folder)
  if edited is some(given) { decisions.make(edit opened, given.decisions, new_rules) }
  opened.survey(new_rules)
}

pub fn preview(folder: Path, rules_file: Path, sheet_file: Path?) -> Text {
  claim never uses files except [files.read, io.lock, io.File.lock]
  claim if succeeds {
    last survey.Survey.equal_names returned found and found.is_empty()
  }

  new_rules = Rules(read_rules(rules_file))
  edited = sheet_file.map(file => read_sheet(file))
  survey = survey_as_decided(folder, new_rules, edited)
  moves = survey.moves()
  var output = ""
  for move in moves {
    place = if move.after is some(name) { "after {json.quote(name)}" } else { "first" }
    output.add("move {json.quote(move.name)} from {move.from} to {move.to}, {place}\n")
  }

  output.add("{moves.size.with_commas()} of {count_entries(survey.size())} would move\n")
  groups = survey.equal_names()
  if groups.is_empty() { return count_decisions(edited) + output }
  fail needs_decision(output + list_groups(groups), groups.size)
}

pub data SheetWithoutRules {}

// With no rules, this goes on with an unfinished repair. Readers get their turn between steps.
pub fn run_repair(
  folder: Path,
  rules_file: Path?,
  sheet_file: Path?,
  step_size: StepSize,
  max_steps: Size?,
) -> Text {
  // Nothing of a step that failed is committed.
  claim before index.Index.commit { repair.Repair.step never failed }

  // Decisions are only committed if they've all been made, and the repair has then begun.
  claim before index.Index.commit { decisions.make never failed }
  claim before index.Index.commit {
    after decisions.make returned _ { index.Index.begin_repair returned true }
  }

  claim before decisions.make { index.Index.commit never called }
  claim never uses index.Index.delete except [decisions.make]

  if sheet_file is not none and rules_file is none { fail SheetWithoutRules {} }
  table = rules_file.map(file => read_rules(file))
  edited = sheet_file.map(file => read_sheet(file))
  progress = with_writer(folder, (edit opened) => {
    if table is some(new_table) { begin_repair(edit opened, new_table, edited) }
    take_steps(edit opened, step_size, max_steps)
  })

  state = progress.map(reached => describe(reached)) else "there's nothing to repair\n"
  count_decisions(edited) + state
}

// The decisions go in the commit that begins the repair, so they're dropped if it can't begin.
fn begin_repair(edit opened: Index, new_table: Table, edited: read Sheet?) {
  if edited is some(given) {
    decisions.make(edit opened, given.decisions, Rules(new_table))
  }

  has_begun = opened.begin_repair(new_table) catch EqualNames(stop) {
    fail needs_decision(list_groups(stop.groups), stop.groups.size)
  }

  if has_begun { commit_step(edit opened) }
}

// Returns how far the repair has come, or none if there's no repair to take further.
fn take_steps(edit opened: Index, step_size: StepSize, max_steps: Size?) -> Progress? {
  var progress = try opened.progress(), steps = 0
  while progress.phase is not :finished and max_steps != steps {
    progress = opened.repair_step(step_size)
    commit_step(edit opened)
    steps += 1
  }

  progress
}

// A step is safe in the journal, but it wasn't the repair's last.
pub data RepairStopped { cause: io.Error }

fn commit_step(edit opened: Index) {
  opened.commit() catch journal.OnlyJournaled(failed) {
    if opened.progress() is none { fail failed }
    fail RepairStopped { cause: failed.cause }
  }
}

fn describe(progress: Progress) -> Text {
  state = match progress.phase {
    :lifting => "the repair is lifting entries out, and the old rules are in force"
    :repairing_keys => "the repair is replacing branch keys, and the old rules are in force"
    :reinserting => "the repair is reinserting entries, and the new rules are in force"
    :finished => "the repair is finished"
  }

  keys = progress.repaired_keys.with_noun("branch key", "branch keys")
  "{state}: {count_entries(progress.lifted)} lifted out, {keys} replaced\n"
}

pub fn status(folder: Path) -> Text {
  opened = index.open_to_read(folder)
  state = opened.progress().map(progress => describe(progress)) else "no repair is under way\n"
  "{count_entries(opened.size())}\n{state}"
}
