// lidwatch [OPTIONS] PROGRAM [ARGUMENT...]
//
// Supervises a job on a laptop that often sleeps.
import cli
import exec
import io
import sockets
import ./closing { Closing }
import ./job
import ./journal { Kept }
import ./opening { Opening }
import ./options { Options }
import ./outcome { own_failure_code }
import ./record_file { Holder, RecordLock }
import ./report_file
import ./runner { caught_signals }
import ./saving
import ./supervisor
import ./survivors/lookout { Lookout }
import ./survivors/traces { Traces }

// Two copies of the job never run at once, and a job that's been stopped is never started again.
claim before job.Job.start {
  after job.Job.start returned _ {
    job.wait_for_end returned some(_) and supervisor.Supervisor.decide returned :start_again
  }
}

claim before job.Job.start {
  after job.wait_for_end returned some(_) { last Lookout.search returned :all_gone }
}

claim before job.Job.start { supervisor.Supervisor.decide never returned :finish(_) }
claim never uses Exec.spawn except [job.Job.start]

// A run that was saved as finished never starts its job again, and nor does one whose stop came due
// in the time off.
claim before job.Job.start {
  every record_file.load returned found {
    if found is some(saved) { saved.supervisor.final_outcome() is none }
  }
}

claim before job.Job.start {
  every supervisor.Supervisor.carry_on(run, _, _, _, _) returned _ { run.final_outcome() is none }
}

claim before job.Job.start {
  every Traces.outlasting returned running { running.is_empty() }
}

// A run that's in the file is never begun afresh, and a file that's refused starts and saves
// nothing.
claim before supervisor.Supervisor.new { record_file.load never returned some(_) }
claim before job.Job.start { saving.save_before_starting returned _ }
claim before io.save { record_file.load never failed }
claim before record_file.save { record_file.load never failed }

// One supervisor sees the whole run, and the job is only signaled where its orders are carried out.
claim before supervisor.Supervisor.new { supervisor.Supervisor.new never called }
claim never uses Exec.signal except [runner.Runner.follow]
claim never uses Exec.signal_adopted
claim never uses ProcessControl

fn supervise(given: Options) -> u8 {
  // Nothing is started or saved until the report's file has passed its check.
  claim before io.save(path, _) { report_file.check(path) returned _ }
  claim before record_file.save { given.report is none or report_file.check returned _ }
  claim before job.Job.start { given.report is none or report_file.check returned _ }

  // A finished run's record is left as it is.
  claim before record_file.save {
    every opening.find_run returned found { found.standing is not :finished(_) }
  }

  claim if succeeds {
    last opening.find_run returned found and match found.standing {
      :ready => last runner.run_the_job returned reached and result == reached.exit_code()
      :called_off(ending) | :finished(ending) => result == ending.exit_code()
    }
  }

  var found = opening.find_run(given)
  if found.run.plan.report_path is some(path) { report_file.check(path) }
  real_path = if found.standing is :ready { saving.save_before_starting(found.run) } else { none }

  closed =
    sockets.receive_signals(caught_signals, signals => see_through(edit found, real_path, signals))
  closed.announce(found.run)
}

// Runs the job if it's to be started, and winds the run up.
fn see_through(edit found: Opening, real_path: Text?, signals: sockets.SignalQueue) -> Closing {
  ending = match found.standing {
    :ready => runner.run_the_job(edit found.run, real_path, signals)
    :called_off(early) | :finished(early) => early
  }

  files: List<Kept> = if found.standing is :finished(_) { [:report] } else { [:record, :report] }
  closing.wind_up(edit found.run, ending, files, signals)
}

fn main() -> u8 {
  claim every supervise returned code { result == code }

  given = cli.read<Options>("lidwatch") catch e {
    _ = cli.report(e)
    return own_failure_code
  }

  with RecordLock = Holder.new() {
    supervise(given) catch e { io.report(own_failure_code, "lidwatch: {e}") }
  }
}
