// Decides what to do with the job each time the clocks are read. It touches neither the clocks nor
// the job, so its rules can be proved.
part choosing, promises, resuming

import bytes { Bytes }
import unix
import ./clocks { ClockTime, Reading }
import ./journal { Entry, Event }
import ./outcome { JobEnd, Outcome }
import ./rules { Action, Progress, Retries, Rule }
import ./timeline { Timeline }

// Timers stand still during a sleep and ignore the calendar, so both are found by looking this
// often.
const look_every = 1s

// What was seen in one look: the clocks, the job's end if it has just ended, whether that
// `was_forced` on any of its processes, and any signal that asks lidwatch to stop.
pub data Look {
  now: Reading,
  ended: JobEnd? = none,
  was_forced: Bool = false,
  interrupt: unix.SignalKind? = none,
}

// A look leads to one order, however many rules came due.
pub type Order = wait | refresh | ask_to_quit | kill | start_again | finish(Outcome)

// `quitting` holds the running clock from when the job was asked to quit.
type JobState = running | quitting(ClockTime) | killed

pub type Supervisor {
  pub readonly timeline: Timeline,
  pub readonly journal: List<Entry> = [],
  pending: List<Rule>,
  grace: Duration,
  job: JobState = :running,
  // Why this lidwatch is ending the job. Without a reason, a job that's quitting will be started
  // again. It's forgotten if the run is carried on.
  stopping_for: Outcome? = none,
  // Either of these finishes the run for good, and neither is ever taken back: the first stop that
  // came due, and the job's own end if that's a success, or a failure that `settle` has accepted.
  final_stop: Rule? = none,
  final_end: JobEnd? = none,
  // More may have been used than are allowed now, if the run was carried on with fewer.
  retries_allowed: Retries = 0,
  pub readonly retries_used: Retries = 0,
}
  claim @stopping_for is none or @job is not :running
  claim @stopping_for is none | some(:stopped(_) | :interrupted(_))
  claim journal.fits(@journal, @timeline.spans)

  // A retry is never given back, and never given beyond the number that's allowed.
  claim every method {
    @retries_used == old @retries_used or old @retries_used < @retries_used <= @retries_allowed
  }

// Records have these fields under their first names.
pub Supervisor is Bytes {
  stopping_for as "verdict", final_stop as "stop", final_end as "own_end"
}

pub fn Supervisor.new(
  start: Reading,
  all_rules: [Rule],
  grace: Duration,
  retries: Retries = 0,
) -> Supervisor {
  claim result.timeline.first == start and result.pending == all_rules and result.grace == grace
  claim result.timeline.latest == start and result.timeline.spans.size == 1
  claim result.job is :running and result.stopping_for is none and result.journal.is_empty()
  claim result.final_outcome() is none
  claim result.retries_allowed == retries and result.retries_used == 0

  Supervisor {
    timeline: Timeline.new(start),
    pending: copy all_rules,
    grace,
    retries_allowed: retries,
  }
}

// Whether a look is called for at `wait` after `now`, if the laptop stays awake and nobody sets the
// date: a second has gone by since the last one, or a limit has passed, or the grace is over.
spec fn Supervisor.needs_a_look(self, now: Reading, wait: Duration) -> Bool {
  running = now.running.micros() + wait.micros()
  uptime = now.uptime.micros() + wait.micros()
  running - @timeline.latest.running.micros() >= 1_000_000
    or (@job is :quitting(since) and running - since.micros() >= @grace.micros())
    or any rule in @pending {
      match rule.trigger {
        :awake(allowance) => running - @timeline.first.running.micros() >= allowance.micros()
        :elapsed(allowance) => uptime - @timeline.first.uptime.micros() >= allowance.micros()
        :calendar(deadline) => wait >= deadline - now.calendar
        :sleep(_) => false
      }
    }
}

// Returns how long to wait from `now` for the next look, unless the job ends or a signal comes
// first. It's zero if that look is overdue, as it may be after a slow start.
pub fn Supervisor.patience(self, now: Reading) -> Duration {
  require now.follows(@timeline.latest)
  claim 0s <= result <= 1s

  // The wait ends at the first instant that calls for a look.
  claim @needs_a_look(now, result)
  claim every wait: Duration {
    if 0s <= wait < result { not @needs_a_look(now, wait) }
  }

  var shortest = look_every - now.awake_since(@timeline.latest)
  for rule in @pending {
    if rule.time_left(@timeline.first, now) is some(left) { shortest = min(shortest, left) }
  }

  if @job is :quitting(since) { shortest = min(shortest, @grace - (now.running - since)) }
  max(shortest, 0s)
}

spec fn Supervisor.dated(self, event: Event) -> Entry {
  at = @timeline.latest.uptime - @timeline.first.uptime
  Entry { span: @timeline.spans.size - 1, at, calendar: @timeline.latest.calendar, event }
}

// What a look adds to the journal. Each rule that came due is there once, and is outranked if it's
// weaker than `in_effect`. If the job was asked to quit, so were its helpers, and that's been
// noted.
spec fn Supervisor.events_of(
  self,
  look: Look,
  previous: Reading,
  due: [Rule],
  in_effect: Action,
) -> [Event] {
  corrected: [Event] = if look.now.correction_since(previous) is some(jump) {
    [:corrected(jump)]
  } else {
    []
  }

  interrupted: [Event] = if look.interrupt is some(signal) { [:interrupted(signal)] } else { [] }
  helpers: [Event] = if look.was_forced and @job is :running { [:ended_helpers] } else { [] }
  ended: [Event] = if look.ended is some(end) { [:ended(end)] } else { [] }
  corrected + due.map(rule => event_of(rule, in_effect)) + interrupted + helpers + ended
}

spec fn event_of(rule: Rule, in_effect: Action) -> Event {
  if rule.action.strength < in_effect.strength { :outranked(rule) } else { :came_due(rule) }
}

// The action that was taken or is under way, judged by the order that was given and the state that
// it left. A stop has had an effect on a job that ended by itself only if it `denied_a_restart`.
spec fn Supervisor.action_in_effect(self, order: Order, denied_a_restart: Bool) -> Action {
  match order {
    :finish(:ended(_)) => if denied_a_restart { :stop } else { :carry_on }
    :finish(_) => :stop
    :start_again => :restart
    :refresh => :refresh
    :wait | :ask_to_quit | :kill if @stopping_for is not none => :stop
    :wait | :ask_to_quit | :kill => if @job is :running { :carry_on } else { :restart }
  }
}

// Adds an event to the journal, dated by the latest look.
pub fn Supervisor.note(edit self, take event: Event) {
  claim @journal == old @journal + [@dated(old event)]
  claim identical(self, Supervisor { ..old self, journal: @journal })

  span = @timeline.spans.size - 1
  @journal.push(Entry { span, at: @timeline.elapsed(), calendar: @timeline.latest.calendar, event })
}

fn Supervisor.note_what_was_seen(
  edit self,
  look: Look,
  previous: Reading,
  due: [Rule],
  in_effect: Action,
) {
  claim @journal
    == old @journal
      + (old self).events_of(look, previous, due, in_effect).map(event => @dated(event))
  claim identical(self, Supervisor { ..old self, journal: @journal })

  if look.now.correction_since(previous) is some(jump) { @note(:corrected(jump)) }
  spec earlier = @journal
  for at, rule in due {
    invariant identical(self, Supervisor { ..old self, journal: @journal })
    invariant @journal
      == earlier + due[..at].map(done => (old self).dated(event_of(done, in_effect)))

    is_outranked = rule.action.strength < in_effect.strength
    @note(if is_outranked { :outranked(rule) } else { :came_due(rule) })
  }

  if look.interrupt is some(signal) { @note(:interrupted(signal)) }
  if look.was_forced and @job is :running { @note(:ended_helpers) }
  if look.ended is some(end) { @note(:ended(end)) }
}

spec fn Supervisor.progress_at(self, now: Reading) -> Progress {
  Progress { start: @timeline.first, previous: @timeline.latest, now }
}

spec fn Supervisor.due_at(self, now: Reading) -> [Rule] {
  @pending.filter(rule => rule.is_due(@progress_at(now)))
}

spec fn Supervisor.is_called_for(self, action: Action, now: Reading) -> Bool {
  any rule in @pending { rule.action == action and rule.is_due(@progress_at(now)) }
}

// Whether `reason` is why the run has to end, once this look is taken in. A signal comes before any
// rule, and a stop that's under way before a new one. It's none if nothing calls for a stop.
spec fn Supervisor.is_reason_to_end(self, reason: Outcome?, look: Look) -> Bool {
  if look.interrupt is some(signal) {
    return reason is some(:interrupted(named)) and named == signal
  }

  if @stopping_for is not none { return reason == @stopping_for }
  if not @is_called_for(:stop, look.now) { return reason is none }
  reason is some(:stopped(rule))
    and rule.action is :stop
    and @pending.has(rule)
    and rule.is_due(@progress_at(look.now))
    and rules.strongest(@due_at(look.now)) == rule
}

pub fn Supervisor.decide(edit self, look: Look) -> Order {
  require look.now.follows(@timeline.latest)
  spec before = old self
  spec must_stop = before.is_called_for(:stop, look.now) or look.interrupt is not none
  spec must_restart = before.is_called_for(:restart, look.now)
  spec must_refresh = before.is_called_for(:refresh, look.now)
  spec has_failed = before.job is :running and look.ended is some(end) and end != :exited(0)
  spec may_retry = before.retries_used < before.retries_allowed
  spec must_retry = has_failed and may_retry and not must_stop and not must_restart

  // A job that's at work gets the strongest action that's called for, and no other.
  claim if before.job is :running and look.ended is none {
    if must_stop or must_restart {
      result is :ask_to_quit and @job == :quitting(look.now.running)
    } else {
      @job is :running and result == if must_refresh { Order.refresh } else { Order.wait }
    }
  }

  // A stop is final, even one that comes in the middle of a restart. Nothing else ends the run
  // early.
  claim if result is not :finish(_) {
    (@stopping_for is not none) == (must_stop or before.stopping_for is not none)
  }

  claim if must_stop or before.stopping_for is not none { result is not :start_again | :refresh }

  // The run neither ends nor starts a second copy while the job is still there.
  claim (result is :start_again | :finish(_)) == (look.ended is not none)
  claim (result is :start_again)
    == (look.ended is not none
      and not must_stop
      and before.stopping_for is none
      and (before.job is not :running or (has_failed and (must_restart or may_retry))))
  claim if result is :start_again { @job is :running }

  // A retry is used just when a job that failed by itself is started again with no rule's help.
  claim @retries_used == before.retries_used + if must_retry { 1 } else { 0 }
  claim @retries_allowed == before.retries_allowed

  // The job is killed once it has had its grace in awake time, and no sooner.
  claim (result is :kill)
    == (look.ended is none
      and before.job is :quitting(since)
      and look.now.running - since >= @grace)
  claim if result is :wait { @job == before.job }
  claim if result is :kill { @job is :killed }

  // A job that's on its way out is neither refreshed nor asked again, which would renew its grace.
  claim if before.job is not :running and look.ended is none { result is :wait | :kill }

  // A job that had to be stopped never counts as having ended by itself.
  claim if result is :finish(:ended(end)) { before.job is :running and look.ended == end }

  // A job that ended before anything was done to it keeps its own end, even if a limit has just
  // passed. Any other run finishes with the reason that it was stopped for.
  claim if result is :finish(ending) {
    if before.job is :running and look.interrupt is none {
      ending is :ended(end) and look.ended == end
    } else {
      before.is_reason_to_end(ending, look)
    }
  }

  claim if result is not :finish(_) { before.is_reason_to_end(@stopping_for, look) }

  // A stop that has come due is never forgotten, whatever else happens.
  claim @final_stop
    == if before.final_stop is none and before.is_called_for(:stop, look.now) {
      rules.strongest(before.due_at(look.now))
    } else {
      before.final_stop
    }

  // A success finishes the run too, even if a signal comes with it. A failure waits for `settle`.
  spec has_succeeded = before.job is :running and look.ended == :exited(0)
  claim @final_end == if has_succeeded { look.ended } else { before.final_end }

  // Whatever the order, the timeline gains the time since the last look, with any sleep as a gap.
  claim @timeline.extends(before.timeline, look.now)

  // The journal gains what was seen and then any retry, under the stretch that it was seen in, and
  // loses nothing.
  claim @journal
    == before.journal
      + before.events_of(
        look,
        before.timeline.latest,
        before.due_at(look.now),
        @action_in_effect(result, has_failed and (must_restart or may_retry)),
      ).map(event => @dated(event))
      + if must_retry { [@dated(:retried(@retries_used, @retries_allowed))] } else { [] }

  // Limits stay as they were set, even across a restart, until they pass.
  claim @timeline.first == before.timeline.first and @timeline.latest == look.now
  claim @grace == before.grace
  claim @pending == before.pending.filter(
    rule => rule.trigger is :sleep(_) or not rule.is_due(before.progress_at(look.now))
  )

  progress = Progress { start: @timeline.first, previous: @timeline.latest, now: look.now }
  @timeline.advance(look.now)
  due = rules.take_due(edit @pending, progress)
  strongest = rules.strongest(due)
  action = strongest?.action else :carry_on
  reason = @reason_to_stop(look, strongest)
  choice = @choose(look, due, action, reason)

  @note_what_was_seen(look, progress.previous, due, choice.in_effect)
  if choice.uses_a_retry {
    @retries_used += 1
    @note(:retried(@retries_used, @retries_allowed))
  }

  if @final_stop is none and action is :stop { @final_stop = strongest }
  if @job is :running and look.ended == :exited(0) { @final_end = look.ended }
  @stopping_for = if look.ended is none { reason } else { none }
  match choice.order {
    :wait | :refresh => {}
    :ask_to_quit => @job = :quitting(look.now.running)
    :kill => @job = :killed
    :start_again | :finish(_) => @job = :running
  }

  choice.order
}
