// lidwatch [OPTIONS] PROGRAM [ARGUMENT...]
//
// Supervises a job on a laptop that often sleeps.
import cli
import error
import exec
import io
import sockets
import unix
import ./job
import ./opening
import ./report_file
import ./saving
import ./supervisor
import ./survivors/lookout { Lookout }
import ./survivors/traces { Traces }
import ./options { Options }
import ./outcome { own_failure_code }
import ./record_file { Holder, RecordLock }
import ./runner { caught_signals }

// Two copies of the job never run at once, and a job that's been stopped is never started again.
claim before job.Job.start {
  after job.Job.start returned _ {
    job.wait_for_end returned some(_) and supervisor.Supervisor.decide returned :start_again
  }
}

claim before job.Job.start {
  after job.wait_for_end returned some(_) { last Lookout.search returned :all_gone }
}

claim before job.Job.start { supervisor.Supervisor.decide never returned :finish(_) }
claim never uses Exec.spawn except [job.Job.start]

// A run that was saved as finished never starts its job again, and nor does one whose stop came due
// in the time off.
claim before job.Job.start {
  every record_file.load returned found {
    if found is some(saved) { saved.supervisor.final_outcome() is none }
  }
}

claim before job.Job.start {
  every supervisor.Supervisor.carry_on(run, _, _, _, _) returned _ { run.final_outcome() is none }
}

claim before job.Job.start {
  every Traces.outlasting returned running { running.is_empty() }
}

// A run that's in the file is never begun afresh, and a file that's refused starts and saves
// nothing.
claim before supervisor.Supervisor.new { record_file.load never returned some(_) }
claim before job.Job.start { saving.save_before_starting returned _ }
claim before io.save { record_file.load never failed }
claim before record_file.save { record_file.load never failed }

// One supervisor sees the whole run, and the job is only signaled where its orders are carried out.
claim before supervisor.Supervisor.new { supervisor.Supervisor.new never called }
claim never uses Exec.signal except [runner.Runner.follow]
claim never uses Exec.signal_adopted
claim never uses ProcessControl

// Empties the queue, and returns its last signal that asks lidwatch to stop.
fn last_request(signals: sockets.SignalQueue) -> unix.SignalKind? {
  var received: unix.SignalKind? = none
  while signals.next(wait: 0s) is some(signal) {
    if signal is not :tstp { received = signal }
  }

  received
}

fn supervise(given: Options) -> u8 {
  // Nothing is started or saved until the report's file has passed its check.
  claim before io.save(path, _) { report_file.check(path) returned _ }
  claim before record_file.save { given.report is none or report_file.check returned _ }
  claim before job.Job.start { given.report is none or report_file.check returned _ }

  claim if succeeds {
    last opening.find_run returned found and match found.standing {
      :ready => last runner.run_the_job returned reached and result == reached.exit_code()
      :called_off(ending) | :finished(ending) => result == ending.exit_code()
    }
  }

  found = opening.find_run(given)
  var run = take found.run
  if run.plan.report_path is some(path) { report_file.check(path) }
  real_path = if found.standing is :ready { saving.save_before_starting(run) } else { none }

  // The last saves are made while signals are still caught, so that a second Ctrl-C can't lose
  // them.
  var save_failure: io.Error? = none, received: unix.SignalKind? = none
  ending = sockets.receive_signals(caught_signals, signals => {
    reached = match found.standing {
      :ready => runner.run_the_job(edit run, real_path, signals)
      :called_off(early) | :finished(early) => early
    }

    if reached is :interrupted(signal) { received = signal }

    // Signals that came after the job's end are still in the queue.
    late = last_request(signals)
    received = late else received
    run.supervisor.settle(reached, was_signaled: late is not none)

    if found.standing is not :finished(_) {
      saving.save(run, :record) catch e { save_failure = e }
    }

    saving.save(run, :report, reached) catch e { save_failure = e }
    received = last_request(signals) else received
    reached
  })

  printed = if given.report is none or save_failure is not none {
    Stderr.write(run.report(ending))
  } else {
    :done
  }

  // Shells expect a program to end by the signal that it received.
  if received is some(signal) { Signals.exit_with_signal(signal) }
  if save_failure is some(e) { fail e }

  // A reader that has left, as `head` does, didn't want the report.
  if printed is :failed(cause) and cause is not :closed {
    fail error.other("couldn't print the report: {cause}")
  }

  ending.exit_code()
}

fn main() -> u8 {
  claim every supervise returned code { result == code }

  given = cli.read<Options>("lidwatch") catch e {
    _ = cli.report(e)
    return own_failure_code
  }

  with RecordLock = Holder.new() {
    supervise(given) catch e { io.report(own_failure_code, "lidwatch: {e}") }
  }
}
