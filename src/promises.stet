// Rules about the supervisor that take more than one call to state. They're proved, and never run.
part of supervisor

// However long the laptop sleeps, a job with awake time left is left alone.
pub fn sleep_spends_no_allowance(take supervisor: Supervisor, now: Reading) -> Bool {
  require now.follows(supervisor.timeline.latest) and supervisor.job is :running
  require supervisor.pending.all(
    rule => rule.trigger is :awake(allowance)
      and now.running - supervisor.timeline.first.running < allowance
  )
  claim result

  supervisor.decide(Look { now }) is :wait
}

// Whether two runs with no calendar limit are in the same state, but for what the calendar said.
spec fn differ_only_in_dates(one: Supervisor, other: Supervisor) -> Bool {
  has_same_uptimes(one.timeline.first, other.timeline.first)
    and has_same_uptimes(one.timeline.latest, other.timeline.latest)
    and (one.grace, one.job, one.stopping_for) == (other.grace, other.job, other.stopping_for)
    and (one.final_stop, one.final_end) == (other.final_stop, other.final_end)
    and (one.retries_allowed, one.retries_used) == (other.retries_allowed, other.retries_used)
    and one.pending == other.pending
    and every rule in one.pending { rule.trigger is not :calendar(_) }
}

spec fn has_same_uptimes(one: Reading, other: Reading) -> Bool {
  one.running == other.running and one.uptime == other.uptime
}

// Whatever the date is set to, a run with no calendar limit gets the same order and the same wait.
// The two runs still differ only in dates afterward, so this holds at every later look too.
pub fn calendar_moves_no_other_limit(
  edit as_it_was: Supervisor,
  edit corrected: Supervisor,
  look: Look,
  date: Moment,
) -> Bool {
  proved require differ_only_in_dates(as_it_was, corrected)
  require look.now.follows(as_it_was.timeline.latest)
  claim result and differ_only_in_dates(as_it_was, corrected)

  moved = Reading { ..look.now, calendar: date }

  // The same rules come due in both runs, and the same ones stay.
  spec plain = as_it_was.progress_at(look.now)
  spec shifted = corrected.progress_at(moved)
  proof filter_same(
    as_it_was.pending,
    rule => rule.trigger is :sleep(_) or not rule.is_due(plain),
    rule => rule.trigger is :sleep(_) or not rule.is_due(shifted),
  )
  prove as_it_was.due_at(look.now) == corrected.due_at(moved)
  prove every action: Action {
    as_it_was.is_called_for(action, look.now) == corrected.is_called_for(action, moved)
  }

  order = as_it_was.decide(look)
  other_order = corrected.decide(Look { ..look, now: moved })
  prove order == other_order
  prove as_it_was.pending == corrected.pending
  prove as_it_was.job == corrected.job
  prove differ_only_in_dates(as_it_was, corrected)

  // Each wait is the shortest that calls for a look, and each calls for one in the other run too.
  wait = as_it_was.patience(look.now)
  other_wait = corrected.patience(moved)
  prove as_it_was.needs_a_look(look.now, other_wait)
  prove corrected.needs_a_look(moved, wait)
  order == other_order and wait == other_wait
}

// Nor does it matter what the calendar says when such a run is carried on, after a boot or not.
pub fn calendar_moves_no_other_limit_while_off(
  edit as_it_was: Supervisor,
  edit corrected: Supervisor,
  now: Reading,
  has_booted: Bool,
  date: Moment,
) {
  proved require differ_only_in_dates(as_it_was, corrected)
  require as_it_was.final_outcome() is none
  require has_booted or now.follows(as_it_was.timeline.latest)
  claim differ_only_in_dates(as_it_was, corrected)

  moved = Reading { ..now, calendar: date }
  proof filter_same(
    as_it_was.pending,
    rule => as_it_was.passes_while_off(rule, now, has_booted),
    rule => corrected.passes_while_off(rule, moved, has_booted),
  )
  proof filter_same(
    as_it_was.pending,
    rule => not as_it_was.passes_while_off(rule, now, has_booted),
    rule => not corrected.passes_while_off(rule, moved, has_booted),
  )

  as_it_was.carry_on(now, has_booted, as_it_was.grace, as_it_was.retries_allowed)
  corrected.carry_on(moved, has_booted, corrected.grace, corrected.retries_allowed)
}

// However long the time off, and whatever the clocks say after it, the job is stopped just when its
// awake time before and after adds up to the allowance.
pub fn time_off_leaves_the_allowance_as_it_was(
  take supervisor: Supervisor,
  allowance: Duration,
  now: Reading,
  has_booted: Bool,
  later: Reading,
) -> Bool {
  spec saved = (old supervisor).timeline.awake()
  require supervisor.pending == [Rule { trigger: :awake(allowance), action: :stop }]
  require supervisor.final_outcome() is none and supervisor.timeline.awake() < allowance
  require (has_booted or now.follows(supervisor.timeline.latest)) and later.follows(now)
  claim result == (saved + later.awake_since(now) >= allowance)

  supervisor.carry_on(now, has_booted, supervisor.grace, supervisor.retries_allowed)
  supervisor.decide(Look { now: later }) is :ask_to_quit
}

// Whatever the job and the laptop do, a run with no rule to restart it is started again no more
// often than it had retries left. This counts the orders, and doesn't trust the run's own count.
pub fn no_job_is_retried_too_often(take supervisor: Supervisor, looks: [Look]) -> Int {
  require supervisor.job is :running and supervisor.pending.all(rule => rule.action is not :restart)
  claim result <= max((old supervisor).retries_allowed - (old supervisor).retries_used, 0)

  var starts = 0
  for look in looks {
    invariant supervisor.job is :running or supervisor.stopping_for is not none
    invariant supervisor.pending.all(rule => rule.action is not :restart)
    invariant supervisor.retries_used == (old supervisor).retries_used + starts

    if look.now.follows(supervisor.timeline.latest) and supervisor.decide(look) is :start_again {
      starts += 1
    }
  }

  starts
}

// A run never succeeds in silence if its helpers had to be ended, even if a signal comes just then.
pub fn no_success_hides_ended_helpers(take supervisor: Supervisor, look: Look) -> Bool {
  require look.now.follows(supervisor.timeline.latest) and supervisor.final_outcome() is none
  require look.was_forced
  claim result

  order = supervisor.decide(look)
  success = Outcome.ended(:exited(0))
  has_succeeded = order == :finish(success) or supervisor.final_outcome() == success
  not has_succeeded or supervisor.journal.any(entry => entry.event is :ended_helpers)
}

// A look, and then the run's settling if that was the last. `is_signal_late` says whether a signal
// came in between.
fn Supervisor.decide_and_settle(edit self, look: Look, is_signal_late: Bool) -> Order {
  require look.now.follows(@timeline.latest)

  order = @decide(look)
  if order is :finish(ending) { @settle(ending, is_signal_late) }
  order
}

// The job's end only finishes the run if it was the job's own, and if a signal came with it or
// after it, only if it's a success. An end by SIGTERM only does if a stop has come due.
pub fn which_ends_finish_a_run(
  edit supervisor: Supervisor,
  look: Look,
  is_signal_late: Bool,
) -> Order {
  require look.now.follows(supervisor.timeline.latest)
  spec before = old supervisor
  spec has_a_stop = before.final_stop is not none or before.is_called_for(:stop, look.now)
  spec may_be_a_shutdown =
    is_signal_late or (look.ended is some(:killed(15) | :exited(143)) and not has_a_stop)
  spec has_succeeded = before.job is :running and look.ended == :exited(0)
  claim supervisor.final_end
    == if has_succeeded or (result is :finish(:ended(_)) and not may_be_a_shutdown) {
      look.ended
    } else {
      before.final_end
    }

  supervisor.decide_and_settle(look, is_signal_late)
}

// However the job meets a shutdown, a run with no stop due is never finished with SIGTERM's code.
pub fn no_shutdown_finishes_a_run(
  take supervisor: Supervisor,
  look: Look,
  is_signal_late: Bool,
) -> Bool {
  require look.now.follows(supervisor.timeline.latest) and supervisor.final_outcome() is none
  proved require not supervisor.is_called_for(:stop, look.now)
  claim result

  _ = supervisor.decide_and_settle(look, is_signal_late)
  supervisor.final_outcome()?.exit_code() != 143
}

// No later look or signal can reopen a finished run, so no later save can either.
pub fn a_finished_run_stays_finished(
  take supervisor: Supervisor,
  look: Look,
  is_signal_late: Bool,
) -> Bool {
  require look.now.follows(supervisor.timeline.latest) and supervisor.final_outcome() is not none
  claim result

  _ = supervisor.decide_and_settle(look, is_signal_late)
  supervisor.final_outcome() is not none
}

// The wait is never what makes lidwatch late: at any instant before it's over, no rule is due and
// there's nothing to do.
pub fn nothing_is_missed_while_waiting(supervisor: Supervisor, later: Reading) -> Bool {
  spec latest = supervisor.timeline.latest
  spec waited = later.running - latest.running
  proved require later.uptime - latest.uptime == waited
    and later.calendar - latest.calendar == waited
  proved require 0s <= waited < supervisor.patience(latest)
  claim result

  prove not supervisor.needs_a_look(latest, waited)
  var early = copy supervisor
  early.decide(Look { now: later }) is :wait and early.pending == supervisor.pending
}

// A look deals with all that's overdue, so lidwatch can't spin and drain the battery.
pub fn every_look_leaves_time_to_wait(take supervisor: Supervisor, look: Look) -> Bool {
  require look.now.follows(supervisor.timeline.latest) and supervisor.grace > 0s
  claim result

  _ = supervisor.decide(look)
  supervisor.patience(look.now) > 0s
}
