// The event loop. It waits, reads the clocks, and carries out the supervisor's order.
import exec
import io
import sockets
import tasks
import unix
import zone { Zone }
import ./clocks
import ./drafts { Drafts, Mark, Tray }
import ./job { Exit, Job }
import ./outcome { Outcome, StartFailure }
import ./record { Record }
import ./record_file
import ./report { Report }
import ./rules { Retries, Rule }
import ./supervisor { Look, Order, Supervisor }
import ./survivors/lookout { Lookout }
import ./survivors/traces { Traces }
import ./terms { Terms }

pub data Plan {
  job: Job,
  retries: Retries,
  refresh_signal: unix.SignalKind,
  here: Zone,
  report_path: Path?,
}

// Where the record is kept, and what it holds besides the supervisor.
pub data Recording { path: Path, terms: Terms, boot: Text }

// Ctrl-Z is caught only to be ignored. It would pause lidwatch and leave the job without limits.
pub const caught_signals: List<unix.SignalKind> = [:int, :term, :hup, :quit, :tstp]

pub type Runner {
  pub readonly plan: Plan,
  supervisor: Supervisor,
  recording: Recording?,
  drafted: Mark,
  traces: Traces = Traces.new(),
  // That of the record, once it has been saved.
  real_path: Text? = none,
  // How the run ends, if the job isn't to be started at all.
  pub readonly foregone: Outcome? = none,
}

// The limits count from this call.
pub fn Runner.new(plan: Plan, given_rules: [Rule], recording: Recording?) -> Runner {
  claim before Supervisor.new(_, all_rules, grace, retries) {
    all_rules == given_rules and grace == plan.job.grace and retries == plan.retries
  }

  supervisor = Supervisor.new(clocks.read(), given_rules, plan.job.grace, plan.retries)
  Runner { plan, drafted: Mark.of(supervisor), supervisor, recording }
}

// Carries on the run in `saved`, unless it's finished. Then the record is left as it is.
pub fn Runner.resume(plan: Plan, take saved: Record, recording: Recording) -> Runner {
  // The run goes on from just where it was saved, and the clocks of two boots are never compared.
  claim if succeeds {
    if (old saved).supervisor.final_outcome() is some(ending) {
      result.foregone == ending
        and result.supervisor == (old saved).supervisor
        and result.recording is none
    } else {
      result.recording is not none
        and (last clocks.read returned now
          and result.supervisor.timeline.resumes(
            (old saved).supervisor.timeline,
            now,
            (old saved).boot != recording.boot
              or not now.follows((old saved).supervisor.timeline.latest),
          ))
    }
  }

  // The retries that were used count against the number that's given this time.
  claim if succeeds {
    result.supervisor.retries_used == (old saved).supervisor.retries_used
  }

  claim before Supervisor.carry_on(_, _, _, _, retries) { retries == plan.retries }

  var supervisor = take saved.supervisor
  if supervisor.final_outcome() is some(ending) {
    return Runner {
      plan,
      drafted: Mark.of(supervisor),
      supervisor,
      recording: none,
      foregone: ending,
    }
  }

  is_same_boot = saved.boot == recording.boot
  var traces = take saved.traces
  found = traces.search(io.real_path(recording.path), is_same_boot)

  now = clocks.read()
  has_booted = not (is_same_boot and now.follows(supervisor.timeline.latest))
  supervisor.carry_on(now, has_booted, plan.job.grace, plan.retries)
  if found.event() is some(event) { supervisor.note(event) }
  foregone = supervisor.final_outcome() else found.refusal()
  Runner { plan, drafted: Mark.of(supervisor), supervisor, recording, traces, foregone }
}

// Returns once the run has ended, and so has any save that was under way.
pub fn Runner.run(edit self, signals: sockets.SignalQueue) -> Outcome {
  claim last Runner.run_copies returned reached and result == reached

  // What the run recorded is kept for the last report.
  claim every Runner.run_copies(run, _) returned _ { keeps_the_record(@supervisor, run.supervisor) }

  with Drafts = Tray.new() {
    // Only the first side runs in main's own task, and only it may edit what it captures.
    (_, (finished, ending)) = tasks.race(
      () => drafts.save_drafts(@plan.report_path, @recording?.path),
      () => {
        var run = copy self
        reached = run.run_copies(signals)
        (run, reached)
      },
    )

    self = finished
    @note_failed_saves()
    ending
  }
}

fn Runner.run_copies(edit self, signals: sockets.SignalQueue) -> Outcome {
  // The run finishes as the supervisor said, unless the job couldn't be started, or it wasn't safe
  // to start it again.
  claim (result is :not_started(_) and Job.start failed)
    or (last Supervisor.decide returned order and order == :finish(result))
    or (result is :not_started(_)
      and last Supervisor.decide returned :start_again
      and not (last Lookout.search returned :all_gone))

  claim before Lookout.search(_, exit) { last job.wait_for_end returned seen and seen == exit }

  var lookout = Lookout.new()
  loop {
    number = @supervisor.journal.count(entry => entry.event is :started) + 1
    child = @plan.job.start(number, @real_path) catch StartFailure(cause) {
      return :not_started(cause)
    }

    @supervisor.note(:started)
    if @real_path is some(path) { @traces = Traces.of_new_copy(Exec.pid(child), path) }
    ended = @follow(child, signals, edit lookout)

    found = lookout.search(ended.exit)
    @traces.note_the_end(found)
    if found.event() is some(event) { @supervisor.note(event) }

    if ended.order is :finish(ending) { return ending }
    if found.refusal() is some(ending) { return ending }
  }
}

// How one copy of the job ended, and the order that followed: to finish, or to start again.
data CopyEnd { exit: Exit, order: Order }

// Follows one copy of the job until it has ended.
fn Runner.follow(
  edit self,
  child: exec.Child,
  signals: sockets.SignalQueue,
  edit lookout: Lookout,
) -> CopyEnd {
  claim last job.wait_for_end returned seen and seen == result.exit

  // A disk or a reader that stalled would hold up the limits.
  claim never uses files
  claim never uses Stdout
  claim never uses Log

  // It waits for as long as the supervisor said, and then tells it just what was seen.
  claim before sockets.SignalQueue.next(_, wait) {
    wait == 0s or last Supervisor.patience returned wait
  }

  claim before Supervisor.decide {
    after Supervisor.patience returned chosen { sockets.SignalQueue.next(wait: chosen) called }
  }

  claim before Supervisor.decide(_, look) {
    (last clocks.read returned now and look.now == now)
      and (last job.wait_for_end returned seen
        and look.ended == seen?.end
        and look.was_forced == (seen?.was_forced == true))
  }

  claim before Supervisor.decide(_, look) {
    last sockets.SignalQueue.next returned received
      and look.interrupt == if received is some(:tstp) { none } else { received }
  }

  // Looking for a signal again never loses one that was found.
  claim before sockets.SignalQueue.next {
    after sockets.SignalQueue.next returned some(_) { Supervisor.decide called }
  }

  // The reading is never one from before the wait.
  claim before Supervisor.decide {
    after job.wait_for_end returned _ { clocks.read called }
  }

  // The job gets no signal but the one that was ordered, and no order is left undone.
  claim before Exec.signal(_, kind, to_group) {
    last Supervisor.decide returned order and match order {
      :refresh => kind == (old self).plan.refresh_signal and not to_group
      :ask_to_quit => kind is :term | :cont and to_group
      :kill => kind is :kill and to_group
      :wait | :start_again | :finish(_) => false
    }
  }

  // No order is carried out twice.
  claim before Exec.signal(_, kind, _) {
    after Exec.signal(_, earlier, _) returned _ { earlier != kind or Supervisor.decide called }
  }

  claim before Supervisor.decide {
    after Supervisor.decide returned order {
      match order {
        :wait => true
        :refresh => Exec.signal(kind: (old self).plan.refresh_signal) called
        :ask_to_quit => Exec.signal(kind: :term) called
        :kill => Exec.signal(kind: :kill) called
        :start_again | :finish(_) => false
      }
    }
  }

  loop {
    @keep_files_current()

    // Starting the job or making the drafts may have taken a while since the last look.
    patience = @supervisor.patience(clocks.read())
    var (exit, received) =
      tasks.race(() => job.wait_for_end(child), () => signals.next(wait: patience))

    // On a busy laptop the job's end can overtake a signal that came first. A shutdown signals
    // both, and shouldn't use up a retry.
    if exit is not none and received is none { received = signals.next(wait: 0s) }
    interrupt = if received is some(:tstp) { none } else { received }
    was_forced = exit?.was_forced else false
    if exit is none { lookout.watch(child) }

    // The clocks are read after the wait, so that the order takes in any sleep during it.
    look = Look { now: clocks.read(), ended: exit?.end, was_forced, interrupt }
    order = @supervisor.decide(look)
    if exit is some(seen) { return CopyEnd { exit: seen, order } }
    @carry_out(order, child)
  }
}

fn Runner.carry_out(edit self, order: Order, child: exec.Child) {
  proved require order is not :start_again | :finish(_)

  match order {
    :wait => {}
    // The job's helpers don't expect this signal, and most of them would die of it.
    :refresh => @send(child, @plan.refresh_signal, to_group: false)
    :ask_to_quit => {
      @send(child, :term, to_group: true)

      // A paused job couldn't act on SIGTERM. If this fails, so did that, which has been noted.
      _ = Exec.signal(child, :cont, true)
    }
    :kill => @send(child, :kill, to_group: true)
    :start_again | :finish(_) => {}
  }
}

fn Runner.send(edit self, child: exec.Child, signal: unix.SignalKind, to_group: Bool) {
  match Exec.signal(child, signal, to_group) {
    :done => @supervisor.note(:sent(signal))
    :failed(cause) => @supervisor.note(:not_sent(signal, "{cause}"))
  }
}

pub fn Runner.report(self, ending: Outcome?) -> Text {
  claim before Report.render(shown, shown_ending) {
    shown.journal == @supervisor.journal
      and shown.timeline.spans == @supervisor.timeline.spans
      and shown_ending == ending
  }

  Report {
    job: @plan.job,
    timeline: @supervisor.timeline,
    journal: @supervisor.journal,
    here: @plan.here,
  }.render(ending)
}

fn Runner.record(self, recording: Recording) -> List<u8> {
  claim before Record.encode(saved) {
    saved.supervisor == @supervisor and saved.boot == recording.boot
  }

  Record {
    terms: recording.terms,
    boot: recording.boot,
    supervisor: @supervisor,
    traces: @traces,
  }.encode()
}

// Each of these two does nothing if its file wasn't asked for.
pub fn Runner.save_report(self, ending: Outcome?) {
  if @plan.report_path is some(path) { io.save(path, @report(ending)) }
}

pub fn Runner.save_record(self) {
  if @recording is some(recording) { record_file.save(recording.path, @record(recording)) }
}

// The record goes first, since that's what keeps another lidwatch from beginning the same run.
pub fn Runner.save_before_starting(edit self) {
  // It counts the start in advance, so that a power cut can't give two starts one number.
  var ahead = copy self
  ahead.supervisor.note(:started)
  ahead.save_record() catch e {
    if e.reason is :exists | :busy and @recording is some(recording) {
      fail record_file.Refusal { path: recording.path, reason: :in_use }
    }

    fail e
  }

  if @recording is some(recording) { @real_path = io.real_path(recording.path) }
  @save_report(none) catch e {
    @save_record()
    fail e
  }
}

pub fn Runner.settle(edit self, ending: Outcome, was_signaled: Bool) {
  @supervisor.settle(ending, was_signaled)
}

fn Runner.keep_files_current(edit self) {
  @note_failed_saves()
  if not @drafted.is_behind(@supervisor) { return }
  @drafted = Mark.of(@supervisor)
  if @recording is some(recording) { Drafts.post(:record, @record(recording)) }
  if @plan.report_path is not none { Drafts.post(:report, @report(none).into_bytes()) }
}

fn Runner.note_failed_saves(edit self) {
  claim keeps_the_record(@supervisor, old @supervisor)

  for (kept, cause) in Drafts.take_failures() { @supervisor.note(:not_saved(kept, cause)) }
}

// Whether `later` has the same stretches, gaps and retries as `earlier`, and all of its events.
spec fn keeps_the_record(later: Supervisor, earlier: Supervisor) -> Bool {
  later.timeline.spans == earlier.timeline.spans
    and later.retries_used == earlier.retries_used
    and later.journal.size >= earlier.journal.size
    and later.journal[..earlier.journal.size] == earlier.journal
}
