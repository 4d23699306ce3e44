// Keeps the report in a file while the job runs, so that there's one to read if the battery dies.
// The event loop only leaves drafts in a tray, and another thread saves them.
import cores
import io
import tasks
import ./supervisor { Supervisor }

// A quiet run is saved this often, in awake time.
const save_every = 1m

// How far the run had got at the last draft.
pub type Mark { spans: Size, entries: Size, running: Duration }

pub fn Mark.of(run: Supervisor) -> Mark {
  Mark {
    spans: run.timeline.spans.size,
    entries: run.journal.size,
    running: run.timeline.latest.running,
  }
}

pub fn Mark.is_behind(self, run: Supervisor) -> Bool {
  run.timeline.spans.size > @spans
    or run.journal.size > @entries
    or run.timeline.latest.running - @running >= save_every
}

pub locked port Drafts = Tray { post, take_draft, posted, add_failure, take_failures }

// `draft` is the newest one that hasn't been taken to be saved.
pub type Tray { draft: Text? = none, notify: tasks.Notify, failures: List<Text> = [] }

pub fn Tray.new() -> Tray { Tray { notify: tasks.Notify.new() } }

fn Tray.post(edit self, take text: Text) {
  @draft = text
  @notify.wake_all()
}

fn Tray.take_draft(edit self) -> Text? { @draft.take() }
fn Tray.posted(self) -> tasks.Notify { @notify }
fn Tray.add_failure(edit self, take cause: Text) { @failures.push(cause) }
fn Tray.take_failures(edit self) -> List<Text> { replace(edit @failures, []) }

// Saves each draft until it's canceled, or only waits for that if there's no file. It has to be
// called in main's own task. A call on files holds up its whole core, so the saves get their own.
pub fn save_drafts(file: Path?) {
  path = file else {
    _ = tasks.sleep(forever)
    return
  }

  cores.each(2, core => if core == 1 { save_each_draft(path) })
}

// A full disk is no reason to abandon the job, so a failure is only passed back, once for each
// outage.
fn save_each_draft(path: Path) {
  var is_failing = false
  while Drafts.posted().wait_for_item(() => Drafts.take_draft()) is :ok(text) {
    // A save that has begun is finished, so that a cancel isn't taken for a failure.
    tasks.uncanceled(forever, () => io.save(path, text)) catch e {
      if not is_failing { Drafts.add_failure("{e.reason}") }
      is_failing = true
      continue
    }

    is_failing = false
  }
}
