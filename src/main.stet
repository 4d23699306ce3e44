// lidwatch [OPTIONS] PROGRAM [ARGUMENT...]
//
// Supervises a job on a laptop that often sleeps.
import cli
import error
import exec
import io
import sockets
import system
import unix
import zone
import ./job
import ./supervisor
import ./survivors
import ./options { Options }
import ./outcome { own_failure_code }
import ./runner { Runner, caught_signals }

// Two copies of the job never run at once, and a job that's been stopped is never started again.
claim before job.Job.start {
  after job.Job.start returned _ {
    job.wait_for_end returned some(_) and supervisor.Supervisor.decide returned :start_again
  }
}

claim before job.Job.start {
  after job.wait_for_end returned some(_) { last survivors.Lookout.survivors returned some([]) }
}

claim before job.Job.start { supervisor.Supervisor.decide never returned :finish(_) }
claim never uses Exec.spawn except [job.Job.start]

// One supervisor sees the whole run, and the job is only signaled where its orders are carried out.
claim before supervisor.Supervisor.new { supervisor.Supervisor.new never called }
claim never uses Exec.signal except [Runner.follow]
claim never uses Exec.signal_adopted
claim never uses ProcessControl

fn supervise(given: Options) -> u8 {
  claim if succeeds {
    last Runner.run returned reached and result == reached.exit_code()
  }

  here = zone.local(system.time_zone())
  var run = Runner.new(given.plan(Clock.now(), here), given.report?.path())

  // A file that can't be written is found out before any work is done.
  run.save_report(none)

  // The last save is made while signals are still caught, so that a second Ctrl-C can't lose it.
  var save_failure: io.Error? = none, received: unix.SignalKind? = none
  ending = sockets.receive_signals(caught_signals, signals => {
    reached = run.run(signals)
    run.save_report(reached) catch e { save_failure = e }

    // Signals that came after the job's end are still in the queue.
    if reached is :interrupted(signal) { received = signal }
    while signals.next(wait: 0s) is some(signal) {
      if signal is not :tstp { received = signal }
    }

    reached
  })

  printed = if given.report is none or save_failure is not none {
    Stderr.write(run.report(ending))
  } else {
    :done
  }

  // Shells expect a program to end by the signal that it received.
  if received is some(signal) { Signals.exit_with_signal(signal) }
  if save_failure is some(e) { fail e }

  // A reader that has left, as `head` does, didn't want the report.
  if printed is :failed(cause) and cause is not :closed {
    fail error.other("couldn't print the report: {cause}")
  }

  ending.exit_code()
}

fn main() -> u8 {
  claim every supervise returned code { result == code }

  given = cli.read<Options>("lidwatch") catch e {
    _ = cli.report(e)
    return own_failure_code
  }

  supervise(given) catch e { io.report(own_failure_code, "lidwatch: {e}") }
}
