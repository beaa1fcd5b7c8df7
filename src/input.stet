// Reads the lines of a load, an update or a sheet, and says which one is at fault.
import io
import ./index { Refusal }
import ./lines { Malformed }
import ./nodes { Entry }
import ./sheet { Conflict, Sheet }

pub data BadLine { line_number: Int, fault: Fault }

pub type Fault = malformed(Malformed) | refused(Refusal) | conflict(Conflict)

// Every line gives one entry or one decision, so `at` is also its position among those.
pub fn bad_line(at: Int, take fault: Fault) -> BadLine { BadLine { line_number: at + 1, fault } }

fn each_line(take from: io.Reader, handle: fn([u8]) fails Malformed) {
  var at = 0
  from.each_line(line => {
    handle(line) catch problem { fail bad_line(at, :malformed(problem)) }
    at += 1
  })
}

// Reads standard input if there's no file.
pub fn read_entries(file: Path?) -> List<Entry> {
  var entries = List<Entry>()
  each_line(io.reader_or_stdin(file), line => entries.push(lines.parse_line(line)))
  entries
}

pub fn read_sheet(file: Path) -> Sheet {
  var edited = Sheet()
  each_line(io.reader(file), line => edited.add_line(line))
  edited
}
