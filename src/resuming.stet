// Decides whether a run is finished for good, and carries on one that isn't.
part of supervisor

// Returns none if the run is unfinished, so that it could be carried on.
pub fn Supervisor.final_outcome(self) -> Outcome? {
  claim (result is none) == (@final_end is none and @final_stop is none)
  claim if @final_end is some(end) { result == :ended(end) }
  claim if @final_end is none and @final_stop is some(rule) { result == :stopped(rule) }

  if @final_end is some(end) { return :ended(end) }
  :stopped(try @final_stop)
}

// Call it once the run has come to its `ending`, just before the last save. If that's the job's
// last failure, it finishes the run, unless a shutdown may have caused it. A shutdown signals both
// lidwatch and the job, and may reach the job well before.
pub fn Supervisor.settle(edit self, ending: Outcome, was_signaled: Bool) {
  claim @final_end == match ending {
    :ended(_) if was_signaled => old @final_end
    :ended(:killed(15) | :exited(143)) if @final_stop is none => old @final_end
    :ended(end) => some(end)
    else => old @final_end
  }

  claim identical(self, Supervisor { ..old self, final_end: @final_end })

  :ended(end) = ending else return
  may_be_a_shutdown = was_signaled or (end.is_by_sigterm() and @final_stop is none)
  if not may_be_a_shutdown { @final_end = end }
}

// Whether the rule is due when the run is carried on at `now`. Time off adds nothing to the awake
// time, nor to the elapsed time after a boot, and it isn't a sleep.
spec fn Supervisor.passes_while_off(self, rule: Rule, now: Reading, has_booted: Bool) -> Bool {
  uptime = if has_booted { @timeline.latest.uptime } else { now.uptime }
  match rule.trigger {
    :awake(allowance) => @timeline.latest.running - @timeline.first.running >= allowance
    :elapsed(allowance) => uptime - @timeline.first.uptime >= allowance
    :calendar(deadline) => now.calendar >= deadline
    :sleep(_) => false
  }
}

// Carries on a run that was cut off. The job is then to be started, unless a stop has come due,
// which gives the run its final outcome. That start meets any refresh or restart, and uses no
// retry.
pub fn Supervisor.carry_on(
  edit self,
  now: Reading,
  has_booted: Bool,
  grace: Duration,
  retries: Retries = 0,
) {
  require @final_outcome() is none
  require has_booted or now.follows(@timeline.latest)
  claim @timeline.resumes(old @timeline, now, has_booted)
  claim @job is :running and @stopping_for is none and @final_end is none and @grace == grace
  claim @retries_allowed == retries and @retries_used == old @retries_used

  // The limits that have passed leave together, and the others stay as they were set.
  spec before = old self
  spec due = before.pending.filter(rule => before.passes_while_off(rule, now, has_booted))
  claim @pending
    == before.pending.filter(rule => not before.passes_while_off(rule, now, has_booted))
  claim @final_stop
    == if due.any(rule => rule.action is :stop) { rules.strongest(due) } else { none }

  // After a boot there's no telling a correction from the time off.
  claim @journal
    == old @journal
      + @events_of(
        Look { now },
        if has_booted { now } else { old @timeline.latest },
        due,
        rules.strongest(due)?.action else :carry_on,
      ).map(event => @dated(event))

  previous = if has_booted { now } else { @timeline.latest }
  @stopping_for = none
  @job = :running
  @grace = grace
  @retries_allowed = retries
  @timeline.resume(now, has_booted)

  passed = rules.take_due(edit @pending, Progress { start: @timeline.first, previous: now, now })
  chosen = rules.strongest(passed)
  action = chosen?.action else :carry_on
  @note_what_was_seen(Look { now }, previous, passed, action)
  if action is :stop { @final_stop = chosen }
}
