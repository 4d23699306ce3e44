// Keeps the report in a file while the job runs, so that there's one to read if the battery dies.
import io
import ./supervisor { Supervisor }

// A quiet run is saved this often, in awake time.
const save_every = 1m

// How far the run had got at the last attempt to save.
data Mark { spans: Size, entries: Size, running: Duration }

pub type ReportFile { path: Path, mark: Mark? = none, pub readonly has_failed: Bool = false }

pub fn ReportFile.new(path: Path) -> ReportFile { ReportFile { path } }

pub fn ReportFile.is_behind(self, run: Supervisor) -> Bool {
  mark = @mark else return true
  run.timeline.spans.size > mark.spans
    or run.journal.size > mark.entries
    or run.timeline.latest.running - mark.running >= save_every
}

pub fn ReportFile.save(edit self, run: Supervisor, text: Str) {
  @mark = Mark {
    spans: run.timeline.spans.size,
    entries: run.journal.size,
    running: run.timeline.latest.running,
  }

  io.save(@path, text) catch e {
    @has_failed = true
    fail e
  }

  @has_failed = false
}
