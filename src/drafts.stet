// Keeps the report and the record in their files while the job runs, in case the battery dies. The
// event loop only leaves drafts in a tray, and other threads save them.
import cores
import io
import tasks
import ./journal { Kept }
import ./record_file
import ./run { Run }
import ./supervisor { Supervisor }

// A quiet run is saved this often, in awake time.
const save_every = 1m

// How far the run had got at the last draft.
pub type Mark { spans: Size, entries: Size, running: Duration }

pub fn Mark.of(supervisor: Supervisor) -> Mark {
  Mark {
    spans: supervisor.timeline.spans.size,
    entries: supervisor.journal.size,
    running: supervisor.timeline.latest.running,
  }
}

fn Mark.is_behind(self, supervisor: Supervisor) -> Bool {
  supervisor.timeline.spans.size > @spans
    or supervisor.journal.size > @entries
    or supervisor.timeline.latest.running - @running >= save_every
}

// Leaves a new draft of each file in the tray, if the run has got far enough past the last ones.
pub fn post_if_behind(run: Run, edit drafted: Mark) {
  if not drafted.is_behind(run.supervisor) { return }
  drafted = Mark.of(run.supervisor)
  if run.recording is some(recording) { Drafts.post(:record, run.record(recording)) }
  if run.plan.report_path is not none { Drafts.post(:report, run.report(none).into_bytes()) }
}

// Adds the saves that have failed to the journal.
pub fn note_failures(edit supervisor: Supervisor) {
  claim keeps_the_record(supervisor, old supervisor)

  for (kept, cause) in Drafts.take_failures() { supervisor.note(:not_saved(kept, cause)) }
}

// Whether `later` has the same stretches, gaps and retries as `earlier`, and all of its events.
pub spec fn keeps_the_record(later: Supervisor, earlier: Supervisor) -> Bool {
  later.timeline.spans == earlier.timeline.spans
    and later.retries_used == earlier.retries_used
    and later.journal.size >= earlier.journal.size
    and later.journal[..earlier.journal.size] == earlier.journal
}

pub locked port Drafts = Tray { post, take_draft, posted, add_failure, take_failures }

// `drafts` has the newest of each kind that hasn't been taken to be saved.
pub type Tray {
  drafts: Map<Kept, List<u8>> = Map(),
  notify: tasks.Notify,
  failures: List<(Kept, Text)> = [],
}

pub fn Tray.new() -> Tray { Tray { notify: tasks.Notify.new() } }

fn Tray.post(edit self, kept: Kept, take contents: List<u8>) {
  @drafts[kept] = contents
  @notify.wake_all()
}

fn Tray.take_draft(edit self, kept: Kept) -> List<u8>? { @drafts.swap_remove(kept) }
fn Tray.posted(self) -> tasks.Notify { @notify }
fn Tray.add_failure(edit self, kept: Kept, take cause: Text) { @failures.push((kept, cause)) }
fn Tray.take_failures(edit self) -> List<(Kept, Text)> { replace(edit @failures, []) }

// Saves each draft until it's canceled, or only waits for that if there's no file. It has to be
// called in main's own task. A call on files holds up its whole core, so each file gets its own.
pub fn save_drafts(report_path: Path?, record_path: Path?) {
  if report_path is none and record_path is none {
    _ = tasks.sleep(forever)
    return
  }

  cores.each(if record_path is none { 2 } else { 3 }, core => {
    if core == 1 and report_path is some(path) { save_each_draft(:report, path) }
    if core == 2 and record_path is some(path) { save_each_draft(:record, path) }
  })
}

// A full disk is no reason to abandon the job, so a failure is only passed back, once for each
// outage.
fn save_each_draft(kept: Kept, path: Path) {
  var is_failing = false
  while Drafts.posted().wait_for_item(() => Drafts.take_draft(kept)) is :ok(contents) {
    // A save that has begun is finished, so that a cancel isn't taken for a failure.
    tasks.uncanceled(forever, () => match kept {
      :report => io.save(path, contents)
      :record => record_file.save(path, contents)
    }) catch e {
      if not is_failing { Drafts.add_failure(kept, "{e.reason}") }
      is_failing = true
      continue
    }

    is_failing = false
  }
}
