// The event loop. It waits, reads the clocks, and carries out the supervisor's order.
import exec
import io
import sockets
import tasks
import unix
import zone { Zone }
import ./clocks
import ./job { Job }
import ./outcome { Outcome, StartFailure }
import ./report { Report }
import ./report_file { Drafts, Mark, Tray }
import ./rules { Rule }
import ./supervisor { Look, Supervisor }
import ./survivors { Lookout }

pub data Plan { job: Job, rules: List<Rule>, refresh_signal: unix.SignalKind, here: Zone }

// Ctrl-Z is caught only to be ignored. It would pause lidwatch and leave the job without limits.
pub const caught_signals: List<unix.SignalKind> = [:int, :term, :hup, :quit, :tstp]

pub type Runner { plan: Plan, supervisor: Supervisor, report_path: Path?, drafted: Mark }

// The limits count from this call.
pub fn Runner.new(plan: Plan, report_path: Path?) -> Runner {
  claim before Supervisor.new(_, all_rules, grace) {
    all_rules == plan.rules and grace == plan.job.grace
  }

  supervisor = Supervisor.new(clocks.read(), plan.rules, plan.job.grace)
  Runner { plan, drafted: Mark.of(supervisor), supervisor, report_path }
}

// Returns once the run has ended, and so has any save that was under way.
pub fn Runner.run(edit self, signals: sockets.SignalQueue) -> Outcome {
  claim last Runner.run_copies returned reached and result == reached

  // What the run recorded is kept for the last report.
  claim every Runner.run_copies(run, _) returned _ { keeps_the_record(@supervisor, run.supervisor) }

  with Drafts = Tray.new() {
    // Only the first side runs in main's own task, and only it may edit what it captures.
    (_, (finished, ending)) = tasks.race(
      () => report_file.save_drafts(@report_path),
      () => {
        var run = copy self
        reached = run.run_copies(signals)
        (run, reached)
      },
    )

    self = finished
    @note_failed_saves()
    ending
  }
}

fn Runner.run_copies(edit self, signals: sockets.SignalQueue) -> Outcome {
  // The run finishes as the supervisor said, unless the job couldn't be started, or it wasn't safe
  // to start it again.
  claim (result is :not_started(_) and Job.start failed)
    or (last Supervisor.decide returned order and order == :finish(result))
    or (result is :not_started(_)
      and last Supervisor.decide returned :start_again
      and not (last Lookout.survivors returned some([])))

  lookout = Lookout.new()
  loop {
    number = @supervisor.journal.count(entry => entry.event is :started) + 1
    child = @plan.job.start(number) catch StartFailure(cause) { return :not_started(cause) }
    @supervisor.note(:started)
    ending = @follow(child, signals)

    left = lookout.survivors()
    if left is some(pids) and not pids.is_empty() { @supervisor.note(:survived(pids)) }
    if ending is some(reached) { return reached }
    match left {
      some([]) => {}
      some(_) => return :not_started(:refused("its last copy is still running"))
      none => return :not_started(:refused("its last copy may still be running"))
    }
  }
}

// Follows one copy of the job until it has ended. Returns none if it's to be started again.
fn Runner.follow(edit self, child: exec.Child, signals: sockets.SignalQueue) -> Outcome? {
  // A disk or a reader that stalled would hold up the limits.
  claim never uses files
  claim never uses Stdout
  claim never uses Log

  // It waits for as long as the supervisor said, and then tells it just what was seen.
  claim before sockets.SignalQueue.next(_, wait) { last Supervisor.patience returned wait }
  claim before Supervisor.decide(_, look) {
    (last clocks.read returned now and look.now == now)
      and (last job.wait_for_end returned ended and look.ended == ended)
  }

  claim before Supervisor.decide(_, look) {
    last sockets.SignalQueue.next returned received
      and look.interrupt == if received is some(:tstp) { none } else { received }
  }

  // The reading is never one from before the wait.
  claim before Supervisor.decide {
    after job.wait_for_end returned _ { clocks.read called }
  }

  // The job gets no signal but the one that was ordered, and no order is left undone.
  claim before Exec.signal(_, kind, to_group) {
    last Supervisor.decide returned order and match order {
      :refresh => kind == (old self).plan.refresh_signal and not to_group
      :ask_to_quit => kind is :term | :cont and to_group
      :kill => kind is :kill and to_group
      :wait | :start_again | :finish(_) => false
    }
  }

  // No order is carried out twice.
  claim before Exec.signal(_, kind, _) {
    after Exec.signal(_, earlier, _) returned _ { earlier != kind or Supervisor.decide called }
  }

  claim before Supervisor.decide {
    after Supervisor.decide returned order {
      match order {
        :wait => true
        :refresh => Exec.signal(kind: (old self).plan.refresh_signal) called
        :ask_to_quit => Exec.signal(kind: :term) called
        :kill => Exec.signal(kind: :kill) called
        :start_again | :finish(_) => false
      }
    }
  }

  loop {
    @keep_report_current()

    // Starting the job or drafting the report may have taken a while since the last look.
    patience = @supervisor.patience(clocks.read())
    (ended, received) =
      tasks.race(() => job.wait_for_end(child), () => signals.next(wait: patience))
    interrupt = if received is some(:tstp) { none } else { received }

    // The clocks are read after the wait, so that the order takes in any sleep during it.
    match @supervisor.decide(Look { now: clocks.read(), ended, interrupt }) {
      :wait => {}
      // The job's helpers don't expect this signal, and most of them would die of it.
      :refresh => @send(child, @plan.refresh_signal, to_group: false)
      :ask_to_quit => {
        @send(child, :term, to_group: true)

        // A paused job couldn't act on SIGTERM. If this fails, so did that, which has been noted.
        _ = Exec.signal(child, :cont, true)
      }
      :kill => @send(child, :kill, to_group: true)
      :start_again => return none
      :finish(ending) => return ending
    }
  }
}

fn Runner.send(edit self, child: exec.Child, signal: unix.SignalKind, to_group: Bool) {
  match Exec.signal(child, signal, to_group) {
    :done => @supervisor.note(:sent(signal))
    :failed(cause) => @supervisor.note(:not_sent(signal, "{cause}"))
  }
}

pub fn Runner.report(self, ending: Outcome?) -> Text {
  claim before Report.render(shown, shown_ending) {
    shown.journal == @supervisor.journal
      and shown.timeline.spans == @supervisor.timeline.spans
      and shown_ending == ending
  }

  Report {
    job: @plan.job,
    timeline: @supervisor.timeline,
    journal: @supervisor.journal,
    here: @plan.here,
  }.render(ending)
}

// Does nothing if no file was asked for.
pub fn Runner.save_report(self, ending: Outcome?) {
  if @report_path is some(path) { io.save(path, @report(ending)) }
}

fn Runner.keep_report_current(edit self) {
  @note_failed_saves()
  if @report_path is none or not @drafted.is_behind(@supervisor) { return }
  @drafted = Mark.of(@supervisor)
  Drafts.post(@report(none))
}

fn Runner.note_failed_saves(edit self) {
  claim keeps_the_record(@supervisor, old @supervisor)

  for cause in Drafts.take_failures() { @supervisor.note(:not_saved(cause)) }
}

// Whether `later` has the same stretches and gaps as `earlier`, and all of its events.
spec fn keeps_the_record(later: Supervisor, earlier: Supervisor) -> Bool {
  later.timeline.spans == earlier.timeline.spans
    and later.journal.size >= earlier.journal.size
    and later.journal[..earlier.journal.size] == earlier.journal
}
