// Saves the report and the record before the job starts, and at the run's end. In between,
// drafts.stet does.
import io
import ./journal { Kept }
import ./outcome { Outcome }
import ./record_file
import ./run { Recording, Run }

// Does nothing if that file wasn't asked for. `ending` is none while the run goes on.
pub fn save(run: Run, kept: Kept, ending: Outcome? = none) {
  match kept {
    :report => if run.plan.report_path is some(path) { io.save(path, run.report(ending)) }
    :record => if run.recording is some(recording) {
      record_file.save(recording.path, run.record(recording))
    }
  }
}

// Finds out before any work is done whether the files can be written. Returns the real path of any
// record, which a new run's doesn't have until now.
pub fn save_before_starting(run: Run) -> Text? {
  // The record goes first, since that's what keeps another lidwatch from beginning the same run.
  real_path = if run.recording is some(recording) { some(reserve(run, recording)) } else { none }
  save(run, :report) catch e {
    save(run, :record)  // There won't be a start to count after all.
    fail e
  }

  real_path
}

// Saves the record with the start counted in advance, so that a power cut can't give two starts one
// number. Returns its real path.
fn reserve(take run: Run, recording: Recording) -> Text {
  run.supervisor.note(:started)
  record_file.save(recording.path, run.record(recording)) catch e {
    if e.reason is :exists | :busy {
      fail record_file.Refusal { path: recording.path, reason: :in_use }
    }

    fail e
  }

  io.real_path(recording.path)
}
