// Winds up a run that has come to its ending: any late signals, the last saves, and the last word.
import error
import io
import sockets
import unix
import ./journal { Kept }
import ./outcome { Outcome }
import ./run { Run }
import ./saving
import ./supervisor { Supervisor }

// `signal` is the last one that asked lidwatch to stop, whenever it came.
pub data Closing { ending: Outcome, signal: unix.SignalKind?, save_failure: io.Error? }

// Saves those `files` for the last time. Call it while signals are still caught, so that a second
// Ctrl-C can't lose them.
pub fn wind_up(
  edit run: Run,
  ending: Outcome,
  files: [Kept],
  signals: sockets.SignalQueue,
) -> Closing {
  claim result.ending == ending

  // What's saved is the run as it was settled, by this ending and by any signal until then.
  claim before Supervisor.settle(_, settled, was_signaled) {
    settled == ending and last last_request returned late and was_signaled == (late is not none)
  }

  claim before saving.save(saved, _, _) {
    Supervisor.settle returned _
      and every Supervisor.settle(supervisor, _, _) returned _ { saved.supervisor == supervisor }
  }

  before_the_end = if ending is :interrupted(signal) { some(signal) } else { none }
  after_the_end = last_request(signals)
  run.supervisor.settle(ending, was_signaled: after_the_end is not none)

  var save_failure: io.Error? = none
  for kept in files {
    saving.save(run, kept, ending) catch e { save_failure = e }
  }

  during_the_saves = last_request(signals)
  Closing { ending, signal: during_the_saves else after_the_end else before_the_end, save_failure }
}

// Empties the queue, and returns its last signal that asks lidwatch to stop.
fn last_request(signals: sockets.SignalQueue) -> unix.SignalKind? {
  var received: unix.SignalKind? = none
  while signals.next(wait: 0s) is some(signal) {
    if signal is not :tstp { received = signal }
  }

  received
}

// Prints the report unless it's safe in its file, and returns the exit code.
pub fn Closing.announce(self, run: Run) -> u8 {
  claim if succeeds { result == @ending.exit_code() }

  is_saved = run.plan.report_path is not none and @save_failure is none
  printed = if is_saved { :done } else { Stderr.write(run.report(@ending)) }

  // Shells expect a program to end by the signal that it received.
  if @signal is some(signal) { Signals.exit_with_signal(signal) }
  if @save_failure is some(e) { fail e }

  // A reader that has left, as `head` does, didn't want the report.
  if printed is :failed(cause) and cause is not :closed {
    fail error.other("couldn't print the report: {cause}")
  }

  @ending.exit_code()
}
