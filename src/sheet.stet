// The sheet on which a person decides equal names. Each line has five fields, with tabs between:
//
//     GROUP  ACTION  NAME  NEW  VALUE
import ./nodes { Entry }

// Returns a sheet that keeps every entry.
pub fn write(groups: [List<Entry>]) -> Text {
  var text = ""
  for at, group in groups {
    for entry in group { text.add("{at + 1}\tkeep\t{entry.name}\t\t{entry.value}\n") }
  }

  text
}
