// The event loop. It starts the job, waits, reads the clocks, and carries out the supervisor's
// order.
import exec
import sockets
import tasks
import unix
import ./clocks
import ./drafts { Drafts, Mark, Tray, keeps_the_record }
import ./job { Exit, Job }
import ./outcome { Outcome, StartFailure }
import ./run { Run }
import ./supervisor { Look, Order, Supervisor }
import ./survivors/lookout { Lookout }
import ./survivors/traces { Traces }

// Ctrl-Z is caught only to be ignored. It would pause lidwatch and leave the job without limits.
pub const caught_signals: List<unix.SignalKind> = [:int, :term, :hup, :quit, :tstp]

// `real_path` is that of any record.
type Runner { run: Run, real_path: Text?, lookout: Lookout, drafted: Mark }

// Returns once the run has ended, and so has any save that was under way.
pub fn run_the_job(edit run: Run, real_path: Text?, signals: sockets.SignalQueue) -> Outcome {
  claim last Runner.run_copies returned reached and result == reached

  // What the run recorded is kept for the last report.
  claim every Runner.run_copies(runner, _) returned _ {
    keeps_the_record(run.supervisor, runner.run.supervisor)
  }

  with Drafts = Tray.new() {
    // Only the first side runs in main's own task, and only it may edit what it captures.
    (_, (at_the_end, ending)) = tasks.race(
      () => drafts.save_drafts(run.plan.report_path, run.recording?.path),
      () => {
        var runner = Runner {
          run: copy run,
          real_path,
          lookout: Lookout.new(),
          drafted: Mark.of(run.supervisor),
        }

        reached = runner.run_copies(signals)
        (runner.run, reached)
      },
    )

    run = at_the_end
    drafts.note_failures(edit run.supervisor)
    ending
  }
}

fn Runner.run_copies(edit self, signals: sockets.SignalQueue) -> Outcome {
  // The run finishes as the supervisor said, unless the job couldn't be started, or it wasn't safe
  // to start it again.
  claim (result is :not_started(_) and Job.start failed)
    or (last Supervisor.decide returned order and order == :finish(result))
    or (result is :not_started(_)
      and last Supervisor.decide returned :start_again
      and not (last Lookout.search returned :all_gone))

  claim before Lookout.search(_, exit) { last job.wait_for_end returned seen and seen == exit }

  loop {
    number = @run.supervisor.journal.count(entry => entry.event is :started) + 1
    child = @run.plan.job.start(number, @real_path) catch StartFailure(cause) {
      return :not_started(cause)
    }

    @run.supervisor.note(:started)
    if @real_path is some(path) { @run.traces = Traces.of_new_copy(Exec.pid(child), path) }
    ended = @follow(child, signals)

    found = @lookout.search(ended.exit)
    @run.traces.note_the_end(found)
    if found.event() is some(event) { @run.supervisor.note(event) }

    if ended.order is :finish(ending) { return ending }
    if found.refusal() is some(ending) { return ending }
  }
}

// How one copy of the job ended, and the order that followed: to finish, or to start again.
data CopyEnd { exit: Exit, order: Order }

// Follows one copy of the job until it has ended.
fn Runner.follow(edit self, child: exec.Child, signals: sockets.SignalQueue) -> CopyEnd {
  claim last job.wait_for_end returned seen and seen == result.exit

  // A disk or a reader that stalled would hold up the limits.
  claim never uses files
  claim never uses Stdout
  claim never uses Log

  // It waits for as long as the supervisor said, and then tells it just what was seen.
  claim before sockets.SignalQueue.next(_, wait) {
    wait == 0s or last Supervisor.patience returned wait
  }

  claim before Supervisor.decide {
    after Supervisor.patience returned chosen { sockets.SignalQueue.next(wait: chosen) called }
  }

  claim before Supervisor.decide(_, look) {
    (last clocks.read returned now and look.now == now)
      and (last job.wait_for_end returned seen
        and look.ended == seen?.end
        and look.was_forced == (seen?.was_forced == true))
  }

  claim before Supervisor.decide(_, look) {
    last sockets.SignalQueue.next returned received
      and look.interrupt == if received is some(:tstp) { none } else { received }
  }

  // Looking for a signal again never loses one that was found.
  claim before sockets.SignalQueue.next {
    after sockets.SignalQueue.next returned some(_) { Supervisor.decide called }
  }

  // The reading is never one from before the wait.
  claim before Supervisor.decide {
    after job.wait_for_end returned _ { clocks.read called }
  }

  // The job gets no signal but the one that was ordered, and no order is left undone.
  claim before Exec.signal(_, kind, to_group) {
    last Supervisor.decide returned order and match order {
      :refresh => kind == (old self).run.plan.refresh_signal and not to_group
      :ask_to_quit => kind is :term | :cont and to_group
      :kill => kind is :kill and to_group
      :wait | :start_again | :finish(_) => false
    }
  }

  // No order is carried out twice.
  claim before Exec.signal(_, kind, _) {
    after Exec.signal(_, earlier, _) returned _ { earlier != kind or Supervisor.decide called }
  }

  claim before Supervisor.decide {
    after Supervisor.decide returned order {
      match order {
        :wait => true
        :refresh => Exec.signal(kind: (old self).run.plan.refresh_signal) called
        :ask_to_quit => Exec.signal(kind: :term) called
        :kill => Exec.signal(kind: :kill) called
        :start_again | :finish(_) => false
      }
    }
  }

  loop {
    drafts.note_failures(edit @run.supervisor)
    drafts.post_if_behind(@run, edit @drafted)

    // Starting the job or making the drafts may have taken a while since the last look.
    patience = @run.supervisor.patience(clocks.read())
    var (exit, received) =
      tasks.race(() => job.wait_for_end(child), () => signals.next(wait: patience))

    // On a busy laptop the job's end can overtake a signal that came first. A shutdown signals
    // both, and shouldn't use up a retry.
    if exit is not none and received is none { received = signals.next(wait: 0s) }
    interrupt = if received is some(:tstp) { none } else { received }
    was_forced = exit?.was_forced else false
    if exit is none { @lookout.watch(child) }

    // The clocks are read after the wait, so that the order takes in any sleep during it.
    look = Look { now: clocks.read(), ended: exit?.end, was_forced, interrupt }
    order = @run.supervisor.decide(look)
    if exit is some(seen) { return CopyEnd { exit: seen, order } }
    @carry_out(order, child)
  }
}

fn Runner.carry_out(edit self, order: Order, child: exec.Child) {
  proved require order is not :start_again | :finish(_)

  match order {
    :wait => {}
    // The job's helpers don't expect this signal, and most of them would die of it.
    :refresh => @send(child, @run.plan.refresh_signal, to_group: false)
    :ask_to_quit => {
      @send(child, :term, to_group: true)

      // A paused job couldn't act on SIGTERM. If this fails, so did that, which has been noted.
      _ = Exec.signal(child, :cont, true)
    }
    :kill => @send(child, :kill, to_group: true)
    :start_again | :finish(_) => {}
  }
}

fn Runner.send(edit self, child: exec.Child, signal: unix.SignalKind, to_group: Bool) {
  match Exec.signal(child, signal, to_group) {
    :done => @run.supervisor.note(:sent(signal))
    :failed(cause) => @run.supervisor.note(:not_sent(signal, "{cause}"))
  }
}
