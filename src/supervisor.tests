import ./laptop { after, after_a_boot, morning }

const deadline = Rule { trigger: :elapsed(8h), action: :stop }
const stale = Rule { trigger: :sleep(2h), action: :restart }
const nap = Rule { trigger: :sleep(10m), action: :refresh }

fn with_every_action(retries: Retries = 0) -> Supervisor {
  Supervisor.new(morning(), [nap, deadline, stale], 10s, retries)
}

fn Supervisor.pass(
  edit self,
  awake: Duration = 1s,
  asleep: Duration = 0s,
  ended: JobEnd? = none,
  interrupt: unix.SignalKind? = none,
  is_signal_late: Bool = false,
) -> Order {
  look = Look { now: after(@timeline.latest, awake, asleep), ended, interrupt }
  order = @decide(look)
  if order is :finish(ending) { @settle(ending, is_signal_late) }
  order
}

test "the longer the sleep, the stronger the one action" {
  var supervisor = with_every_action()
  expect supervisor.pass(asleep: 9m) == :wait
  expect supervisor.pass(asleep: 10m) == :refresh
  expect supervisor.pass(asleep: 2h) == :ask_to_quit
  expect supervisor.pass(ended: :exited(0)) == :start_again
  expect supervisor.pass() == :wait
  expect supervisor.pass(asleep: 6h) == :ask_to_quit
  expect supervisor.pass(ended: :exited(0)) == :finish(:stopped(deadline))
}

test "a deadline that passes while the job quits for a restart cancels the restart" {
  var supervisor = with_every_action()
  expect supervisor.pass(asleep: 3h) == :ask_to_quit
  expect supervisor.pass(asleep: 6h, ended: :killed(15)) == :finish(:stopped(deadline))
}

test "sleep uses none of the grace, and the job is killed only once" {
  var supervisor = with_every_action()
  expect supervisor.pass(asleep: 3h) == :ask_to_quit
  expect supervisor.pass(awake: 9.75s, asleep: 3h) == :wait
  expect supervisor.patience(supervisor.timeline.latest) == 250ms
  expect supervisor.pass(awake: 250ms) == :kill
  expect supervisor.pass() == :wait
  expect supervisor.pass(ended: :killed(9)) == :start_again
}

test "a job that ends on waking is started again only if it failed and a restart is due" {
  for (asleep, code, order) in [
    (3h, 1, Order.start_again),
    (3h, 0, Order.finish(:ended(:exited(0)))),
    (1h, 1, Order.finish(:ended(:exited(1)))),
    (9h, 1, Order.finish(:ended(:exited(1)))),
  ] {
    var supervisor = with_every_action()
    expect supervisor.pass(asleep: asleep, ended: :exited(u8(code))) == order
  }
}

fn Supervisor.outranked(self) -> List<Rule> {
  @journal.filter_map(entry => if entry.event is :outranked(rule) { some(rule) } else { none })
}

test "when the job ends on waking, a rule is only outranked by an action that had an effect" {
  cases: List<(Duration, u8, List<Rule>)> = [
    (3h, 0, []),
    (9h, 0, []),
    (3h, 1, [nap]),         // The job is started again.
    (9h, 1, [nap, stale]),  // The deadline keeps it from being started again.
  ]

  for (asleep, code, outranked) in cases {
    var supervisor = with_every_action()
    _ = supervisor.pass(asleep: asleep, ended: :exited(code))
    expect supervisor.outranked() == outranked
  }
}

test "a job that fails is started again until the retries run out" {
  retries = each(0, 1, 100)
  end = each<JobEnd>(:exited(1), :exited(255), :killed(9))
  var supervisor = with_every_action(retries)
  for number in 1..=retries {
    expect supervisor.pass(ended: end) == :start_again and supervisor.final_outcome() is none
    expect supervisor.journal.last_items(2).map(entry => entry.event)
      == [:ended(end), :retried(number, retries)]
  }

  expect supervisor.pass(ended: :exited(7)) == :finish(:ended(:exited(7)))
  expect supervisor.retries_used == retries
}

test "a retry ranks as a restart, but isn't used if a restart or a stop is due" {
  (asleep, code, order, used, outranked) = each<(Duration, u8, Order, Int, List<Rule>)>(
    (1h, 0, :finish(:ended(:exited(0))), 0, []),
    (1h, 1, :start_again, 1, [nap]),
    (3h, 1, :start_again, 0, [nap]),
    (9h, 1, :finish(:ended(:exited(1))), 0, [nap, stale]),
  )

  var supervisor = with_every_action(retries: 3)
  expect supervisor.pass(asleep: asleep, ended: :exited(code)) == order
  expect supervisor.retries_used == used and supervisor.outranked() == outranked
}

test "a job that was asked to quit, or fails as a signal comes, uses no retry" {
  var supervisor = with_every_action(retries: 3)
  expect supervisor.pass(asleep: 3h) == :ask_to_quit
  expect supervisor.pass(ended: :killed(15)) == :start_again
  if each(false, true) {
    expect supervisor.pass(asleep: 6h) == :ask_to_quit
    expect supervisor.pass(ended: :killed(15)) == :finish(:stopped(deadline))
  } else {
    expect supervisor.pass(ended: :killed(15), interrupt: :term) == :finish(:interrupted(:term))
  }

  expect supervisor.retries_used == 0
}

test "a run is put down to the limit that stopped it, and not to one that passed later" {
  later = Rule { trigger: :awake(5s), action: :stop }
  var supervisor = Supervisor.new(morning(), [later, deadline], 10s)
  expect supervisor.pass(asleep: 9h) == :ask_to_quit
  expect supervisor.pass(awake: 5s, ended: :exited(0)) == :finish(:stopped(deadline))
}

test "the last signal names the outcome, even if a limit passed or the job ended with it" {
  var supervisor = with_every_action()
  expect supervisor.pass(asleep: 9h, interrupt: :int) == :ask_to_quit
  expect supervisor.pass(interrupt: :term) == :wait
  expect supervisor.pass(ended: :exited(0)) == :finish(:interrupted(:term))

  supervisor = with_every_action()
  expect supervisor.pass(ended: :exited(0), interrupt: :hup) == :finish(:interrupted(:hup))
}

test "the next look comes within a second, and no later than the nearest limit" {
  var supervisor = with_every_action()
  expect supervisor.patience(morning()) == 1s
  expect supervisor.patience(after(morning(), awake: 400ms)) == 600ms
  expect supervisor.patience(after(morning(), asleep: 9h)) == 0s
  expect supervisor.pass(awake: 8h - 300ms) == :wait
  expect supervisor.patience(supervisor.timeline.latest) == 300ms
}

test "a run is finished by the job's own end, unless it's to be restarted" {
  (asleep, code, outcome) = each<(Duration, u8, Outcome?)>(
    (0h, 3, :ended(:exited(3))),
    (3h, 0, :ended(:exited(0))),
    (3h, 3, none),
    (9h, 3, :ended(:exited(3))),
  )

  var supervisor = with_every_action()
  _ = supervisor.pass(asleep: asleep, ended: :exited(code))
  expect supervisor.final_outcome() == outcome
}

test "a last start that SIGTERM ends leaves the run unfinished, unless a stop has come due" {
  end = each<JobEnd>(:killed(15), :exited(143))
  var supervisor = with_every_action(retries: 1)
  expect supervisor.pass(ended: end) == :start_again and supervisor.retries_used == 1
  (asleep, outcome) = each<(Duration, Outcome?)>((0h, none), (9h, :ended(end)))
  expect supervisor.pass(asleep: asleep, ended: end) == :finish(:ended(end))
  expect supervisor.final_outcome() == outcome
}

test "any other failure finishes the run, and so does SIGTERM if it was saved as having done so" {
  end = each<JobEnd>(:killed(1), :killed(2), :killed(9), :exited(15), :exited(142), :exited(144))
  var supervisor = with_every_action()
  _ = supervisor.pass(ended: end)
  expect supervisor.final_outcome() == :ended(end)
  supervisor.final_end = :killed(15)
  expect supervisor.final_outcome() == :ended(:killed(15))
}

test "a stop finishes the run as it comes due, before or after a signal" {
  var supervisor = with_every_action()
  if each(false, true) { _ = supervisor.pass(interrupt: :term) }
  expect supervisor.final_outcome() is none
  _ = supervisor.pass(asleep: 9h)
  expect supervisor.final_outcome() == :stopped(deadline)
  _ = supervisor.pass(ended: :exited(0), interrupt: :term)
  expect supervisor.final_outcome() == :stopped(deadline)
}

test "a signal leaves the run unfinished, unless the job had succeeded or a stop had come due" {
  (asleep, code, outcome) = each<(Duration, u8, Outcome?)>(
    (0h, 3, none),
    (0h, 0, :ended(:exited(0))),
    (9h, 3, :stopped(deadline)),
    (9h, 0, :ended(:exited(0))),
  )

  var supervisor = with_every_action()
  if each(false, true) {
    _ = supervisor.pass(asleep: asleep, ended: :exited(code), interrupt: :term)
  } else {
    _ = supervisor.pass(asleep: asleep, ended: :exited(code), is_signal_late: true)
  }

  expect supervisor.final_outcome() == outcome
}

test "a job that quits for a signal hasn't succeeded, and runs afresh once it's carried on" {
  var supervisor = with_every_action()
  expect supervisor.pass(interrupt: :term) == :ask_to_quit
  if each(false, true) { _ = supervisor.pass(ended: :exited(0)) }
  expect supervisor.final_outcome() is none

  supervisor.carry_on(after_a_boot(supervisor.timeline.latest), has_booted: true, grace: 1m)
  expect supervisor.pass(awake: 1m) == :wait
  expect supervisor.pass(asleep: 2h) == :ask_to_quit
  expect supervisor.pass(awake: 59s) == :wait and supervisor.pass() == :kill
}

test "limits that pass in the time off come due together, and no sleep rule does" {
  renew = Rule { trigger: :elapsed(1h), action: :refresh }
  redo = Rule { trigger: :elapsed(3h), action: :restart }
  allowance = Rule { trigger: :awake(1m), action: :stop }
  (off, events, outcome) = each<(Duration, List<Event>, Outcome?)>(
    (30m, [], none),
    (2h, [:came_due(renew)], none),
    (4h, [:outranked(renew), :came_due(redo)], none),
    (9h, [:outranked(renew), :outranked(redo), :came_due(deadline)], :stopped(deadline)),
  )

  var supervisor = Supervisor.new(morning(), [allowance, renew, redo, deadline, nap], 10s)
  now = each(after(morning(), awake: off), after(morning(), asleep: off))
  supervisor.carry_on(now, has_booted: false, grace: 10s)
  expect supervisor.journal.map(entry => entry.event) == events
  expect supervisor.final_outcome() == outcome
  expect supervisor.pass(awake: 59s) == :wait
}
