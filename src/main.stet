// lidwatch [OPTIONS] PROGRAM [ARGUMENT...]
//
// Supervises a job on a laptop that often sleeps.
import cli
import error
import exec
import io
import sockets
import system
import unix
import zone
import ./clocks
import ./job
import ./report_file
import ./supervisor
import ./survivors/lookout { Lookout }
import ./survivors/traces { Traces }
import ./options { Options }
import ./outcome { own_failure_code }
import ./record_file { Holder, RecordLock }
import ./runner { Recording, Runner, caught_signals }

// Two copies of the job never run at once, and a job that's been stopped is never started again.
claim before job.Job.start {
  after job.Job.start returned _ {
    job.wait_for_end returned some(_) and supervisor.Supervisor.decide returned :start_again
  }
}

claim before job.Job.start {
  after job.wait_for_end returned some(_) { last Lookout.search returned :all_gone }
}

claim before job.Job.start { supervisor.Supervisor.decide never returned :finish(_) }
claim never uses Exec.spawn except [job.Job.start]

// A run that was saved as finished never starts its job again, and nor does one whose stop came due
// in the time off.
claim before job.Job.start {
  every record_file.load returned found {
    if found is some(saved) { saved.supervisor.final_outcome() is none }
  }
}

claim before job.Job.start {
  every supervisor.Supervisor.carry_on(run, _, _, _, _) returned _ { run.final_outcome() is none }
}

claim before job.Job.start {
  every Traces.outlasting returned running { running.is_empty() }
}

// A run that's in the file is never begun afresh, and a file that's refused starts and saves
// nothing.
claim before supervisor.Supervisor.new { record_file.load never returned some(_) }
claim before job.Job.start { Runner.save_before_starting returned _ }
claim before io.save { record_file.load never failed }
claim before record_file.save { record_file.load never failed }

// One supervisor sees the whole run, and the job is only signaled where its orders are carried out.
claim before supervisor.Supervisor.new { supervisor.Supervisor.new never called }
claim never uses Exec.signal except [Runner.follow]
claim never uses Exec.signal_adopted
claim never uses ProcessControl

// Returns the run that's in the file for --resume, or else a new one.
fn find_run(given: Options) -> Runner {
  claim if succeeds { (result.plan.report_path is none) == (given.report is none) }

  plan = given.plan(zone.local(system.time_zone()))
  file = given.resume else return Runner.new(plan, given.new_rules(Clock.now(), plan.here), none)

  recording = Recording { path: file.path(), terms: given.terms(), boot: clocks.boot() }
  match record_file.load(recording.path, recording.terms, plan.report_path) {
    some(saved) => Runner.resume(plan, saved, recording)
    none => Runner.new(plan, given.new_rules(Clock.now(), plan.here), recording)
  }
}

// Empties the queue, and returns its last signal that asks lidwatch to stop.
fn last_request(signals: sockets.SignalQueue) -> unix.SignalKind? {
  var received: unix.SignalKind? = none
  while signals.next(wait: 0s) is some(signal) {
    if signal is not :tstp { received = signal }
  }

  received
}

fn supervise(given: Options) -> u8 {
  // Nothing is started or saved until the report's file has passed its check.
  claim before io.save(path, _) { report_file.check(path) returned _ }
  claim before record_file.save { given.report is none or report_file.check returned _ }
  claim before job.Job.start { given.report is none or report_file.check returned _ }

  claim if succeeds {
    last find_run returned found
      and if found.foregone is some(ending) {
        result == ending.exit_code()
      } else {
        last Runner.run returned reached and result == reached.exit_code()
      }
  }

  var run = find_run(given)
  if run.plan.report_path is some(path) { report_file.check(path) }

  // A file that can't be written is found out before any work is done.
  if run.foregone is none { run.save_before_starting() }

  // The last saves are made while signals are still caught, so that a second Ctrl-C can't lose
  // them.
  var save_failure: io.Error? = none, received: unix.SignalKind? = none
  ending = sockets.receive_signals(caught_signals, signals => {
    reached = run.foregone else run.run(signals)
    if reached is :interrupted(signal) { received = signal }

    // Signals that came after the job's end are still in the queue.
    late = last_request(signals)
    received = late else received
    run.settle(reached, was_signaled: late is not none)

    run.save_record() catch e { save_failure = e }
    run.save_report(reached) catch e { save_failure = e }
    received = last_request(signals) else received
    reached
  })

  printed = if given.report is none or save_failure is not none {
    Stderr.write(run.report(ending))
  } else {
    :done
  }

  // Shells expect a program to end by the signal that it received.
  if received is some(signal) { Signals.exit_with_signal(signal) }
  if save_failure is some(e) { fail e }

  // A reader that has left, as `head` does, didn't want the report.
  if printed is :failed(cause) and cause is not :closed {
    fail error.other("couldn't print the report: {cause}")
  }

  ending.exit_code()
}

fn main() -> u8 {
  claim every supervise returned code { result == code }

  given = cli.read<Options>("lidwatch") catch e {
    _ = cli.report(e)
    return own_failure_code
  }

  with RecordLock = Holder.new() {
    supervise(given) catch e { io.report(own_failure_code, "lidwatch: {e}") }
  }
}
