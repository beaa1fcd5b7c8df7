// Checks a sheet against an index, and then deletes and renames what it says to.
import ./collation { Rules }
import ./index { Index, Refusal }
import ./input { bad_line }
import ./nodes { Entry }
import ./sheet { Decision }
import ./survey

// It's the caller that commits, so a preview can try the decisions on an index that it only reads.
pub fn make(edit opened: Index, decisions: [Decision], new_rules: Rules) {
  claim never uses files except [files.read]
  claim if succeeds { opened.progress() is none }

  // An entry is only removed if a line says so, and it was found with that line's name and value.
  claim before Index.delete(_, name) {
    any line in decisions {
      line.entry.name == name and line.action is not :keep and Index.entry_named returned line.entry
    }
  }

  claim before Index.delete {
    last survey.Survey.equal_names returned found
      and refuse_emptied_group(decisions, found) returned _
  }

  // All that's added is a renamed entry, with its value.
  claim before Index.add(_, added) {
    any line in decisions { is_renamed_to(line, added) }
  }

  // No decision is left out.
  claim if succeeds {
    every line in decisions {
      line.action is :keep or Index.delete(_, line.entry.name) returned _
    }
  }

  claim if succeeds {
    every line in decisions { line.action is not :rename(_) or has_been_added(line) }
  }

  groups = opened.survey(new_rules).equal_names()
  refuse_out_of_date(edit opened, decisions, groups)
  refuse_emptied_group(decisions, groups)
  refuse_taken_name(edit opened, decisions)
  carry_out(edit opened, decisions)
}

spec fn is_renamed_to(line: Decision, entry: Entry) -> Bool {
  line.action is :rename(name) and entry.name == name and entry.value == line.entry.value
}

spec fn has_been_added(line: Decision) -> Bool {
  any Index.add(_, added) returned _ { is_renamed_to(line, added) }
}

fn refuse_out_of_date(edit opened: Index, decisions: [Decision], groups: [List<Text>]) {
  grouped = Set.of(groups.flat_map(group => copy group))
  for at, decision in decisions {
    name = decision.entry.name
    stored = opened.entry_named(name) catch Refusal(refusal) {
      fail bad_line(at, :refused(refusal))
    }

    if stored != decision.entry { fail bad_line(at, :conflict(:other_value(name))) }
    if not grouped.has(name) { fail bad_line(at, :conflict(:in_no_group(name))) }
  }
}

fn refuse_emptied_group(decisions: [Decision], groups: [List<Text>]) {
  // Every group has an entry that no line deletes.
  claim if succeeds {
    every group in groups {
      group.is_empty() or any name in group {
        every line in decisions { line.entry.name != name or line.action is not :delete }
      }
    }
  }

  deleted = names_of(decisions.filter(decision => decision.action is :delete))
  emptied = groups.filter(group => group.all(name => deleted.has(name)))
  lost = Set.of(emptied.flat_map(group => copy group))
  if decisions.find_where(decision => lost.has(decision.entry.name)) is some(at) {
    fail bad_line(at, :conflict(:empties_group(decisions[at].entry.name)))
  }
}

fn names_of(decisions: [Decision]) -> Set<Text> {
  Set.of(decisions.map(decision => copy decision.entry.name))
}

data Rename { at: Int, new_name: Text }

fn refuse_taken_name(edit opened: Index, decisions: [Decision]) {
  given_up = names_of(decisions.filter(decision => decision.action is not :keep))
  var renames = List<Rename>()
  for at, decision in decisions {
    if decision.action is :rename(new_name) { renames.push(Rename { at, new_name }) }
  }

  by_key = renames.group_by(rename => opened.rules().key(rename.new_name))
  for rename in renames {
    if opened.find(rename.new_name) is some(holder) and not given_up.has(holder.name) {
      fail bad_line(rename.at, :refused(:taken(rename.new_name, holder.name)))
    }

    alike = by_key.get(opened.rules().key(rename.new_name)) else panic("each rename was grouped")
    if alike.first_where(other => other.at != rename.at) is some(rival) {
      also_to = decisions[rival.at].entry.name
      fail bad_line(rename.at, :conflict(:given_twice(rename.new_name, also_to)))
    }
  }
}

fn carry_out(edit opened: Index, decisions: [Decision]) {
  // A renamed entry only waits if a later line has yet to free its name. So wherever single
  // commands could make these decisions, they'd leave the same tree, with the same branch keys to
  // replace.
  var waiting = List<Entry>()
  for decision in decisions {
    if decision.action is :keep { continue }
    opened.delete(decision.entry.name)
    if decision.action is :rename(name) {
      renamed = Entry { name, value: decision.entry.value }
      if opened.find(name) is none { opened.add(renamed) } else { waiting.push(renamed) }
    }
  }

  for at, renamed in waiting {
    invariant every line in decisions {
      line.action is not :rename(_)
        or has_been_added(line)
        or any i in at..waiting.size { is_renamed_to(line, waiting[i]) }
    }

    opened.add(renamed)
  }
}
