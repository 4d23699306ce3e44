// The event loop. It waits, reads the clocks, and carries out the supervisor's order.
import exec
import sockets
import tasks
import unix
import ./clocks
import ./job { Job }
import ./outcome { Outcome, StartFailure }
import ./rules { Rule }
import ./supervisor { Look, Supervisor }

pub data Plan { job: Job, rules: List<Rule>, refresh_signal: unix.SignalKind }

// Ctrl-Z is caught only to be ignored. It would pause lidwatch and leave the job without limits.
pub const caught_signals: List<unix.SignalKind> = [:int, :term, :hup, :quit, :tstp]

type Runner { plan: Plan, supervisor: Supervisor }

pub fn run(plan: Plan, signals: sockets.SignalQueue) -> Outcome {
  var runner = Runner {
    plan,
    supervisor: Supervisor.new(clocks.read(), plan.rules, plan.job.grace),
  }

  loop {
    child = plan.job.start() catch StartFailure(cause) { return :not_started(cause) }
    if runner.follow(child, signals) is some(ending) { return ending }
  }
}

// Follows one copy of the job until it has ended. Returns none if it's to be started again.
fn Runner.follow(edit self, child: exec.Child, signals: sockets.SignalQueue) -> Outcome? {
  loop {
    patience = @supervisor.patience()
    (ended, received) =
      tasks.race(() => job.wait_for_end(child), () => signals.next(wait: patience))
    interrupt = if received is some(:tstp) { none } else { received }

    // The clocks are read after the wait, so that the order takes in any sleep during it.
    match @supervisor.decide(Look { now: clocks.read(), ended, interrupt }) {
      :wait => {}
      // The job's helpers don't expect this signal, and most of them would die of it.
      :refresh => send(child, @plan.refresh_signal, to_group: false)
      :ask_to_quit => {
        send(child, :term, to_group: true)
        send(child, :cont, to_group: true)  // A paused job couldn't act on SIGTERM.
      }
      :kill => send(child, :kill, to_group: true)
      :start_again => return none
      :finish(ending) => return ending
    }
  }
}

fn send(child: exec.Child, signal: unix.SignalKind, to_group: Bool) {
  if Exec.signal(child, signal, to_group) is :failed(cause) {
    Log.line("lidwatch: couldn't signal the job: {cause}")
  }
}
