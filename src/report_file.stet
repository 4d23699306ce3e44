// Keeps --report from replacing a file that was named by mistake.
import error
import io
import streams
import system
import ./report

// Fails if a save would destroy anything but a report. It changes nothing.
pub fn check(path: Path) {
  if is_stream(path.display()) { return }
  found = io.stat(path) else return
  if found.kind is :file and found.size > 0 and not begins_as_a_report(io.open(path)) {
    fail error.other("can't use {path} for --report: it holds something other than a report")
  }
}

// A save writes to these directly, and doesn't replace the file that may be behind them.
fn is_stream(path: Str) -> Bool {
  names = path.split('/').filter(name => name != "" and name != ".")
  path.starts_with("/") and names is ["dev", "stdin" | "stdout" | "stderr"] | ["dev", "fd", _]
}

// Anyone's notes might begin with the first label, so the padding and the next line must match too.
fn begins_as_a_report(file: io.File) -> Bool {
  // A file that was named by mistake may be huge, and have no lines.
  if file.read_exact(0, report.first_label.size) != report.first_label.bytes { return false }

  var lines = streams.LineReader.new(system.no_limit)
  file.next_line(edit lines)
    and report.could_be_first_line(lines.line())
    and file.next_line(edit lines)
    and report.could_be_second_line(lines.line())
}
