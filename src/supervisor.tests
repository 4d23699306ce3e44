import ./laptop { after, morning }

const deadline = Rule { trigger: :elapsed(8h), action: :stop }
const stale = Rule { trigger: :sleep(2h), action: :restart }
const nap = Rule { trigger: :sleep(10m), action: :refresh }

fn with_every_action() -> Supervisor { Supervisor.new(morning(), [nap, deadline, stale], 10s) }

fn Supervisor.pass(
  edit self,
  awake: Duration = 1s,
  asleep: Duration = 0s,
  ended: JobEnd? = none,
  interrupt: unix.SignalKind? = none,
) -> Order {
  @decide(Look { now: after(@timeline.latest, awake, asleep), ended, interrupt })
}

test "the longer the sleep, the stronger the one action" {
  var supervisor = with_every_action()
  expect supervisor.pass(asleep: 9m) == :wait
  expect supervisor.pass(asleep: 10m) == :refresh
  expect supervisor.pass(asleep: 2h) == :ask_to_quit
  expect supervisor.pass(ended: :exited(0)) == :start_again
  expect supervisor.pass() == :wait
  expect supervisor.pass(asleep: 6h) == :ask_to_quit
  expect supervisor.pass(ended: :exited(0)) == :finish(:stopped(deadline))
}

test "a deadline that passes while the job quits for a restart cancels the restart" {
  var supervisor = with_every_action()
  expect supervisor.pass(asleep: 3h) == :ask_to_quit
  expect supervisor.pass(asleep: 6h, ended: :killed(15)) == :finish(:stopped(deadline))
}

test "sleep uses none of the grace, and the job is killed only once" {
  var supervisor = with_every_action()
  expect supervisor.pass(asleep: 3h) == :ask_to_quit
  expect supervisor.pass(awake: 9.75s, asleep: 3h) == :wait
  expect supervisor.patience(supervisor.timeline.latest) == 250ms
  expect supervisor.pass(awake: 250ms) == :kill
  expect supervisor.pass() == :wait
  expect supervisor.pass(ended: :killed(9)) == :start_again
}

test "a job that ends on waking is started again only if it failed and a restart is due" {
  for (asleep, code, order) in [
    (3h, 1, Order.start_again),
    (3h, 0, Order.finish(:ended(:exited(0)))),
    (1h, 1, Order.finish(:ended(:exited(1)))),
    (9h, 1, Order.finish(:ended(:exited(1)))),
  ] {
    var supervisor = with_every_action()
    expect supervisor.pass(asleep: asleep, ended: :exited(u8(code))) == order
  }
}

fn Supervisor.outranked(self) -> List<Rule> {
  @journal.filter_map(entry => if entry.event is :outranked(rule) { some(rule) } else { none })
}

test "when the job ends on waking, a rule is only outranked by an action that had an effect" {
  cases: List<(Duration, u8, List<Rule>)> = [
    (3h, 0, []),
    (9h, 0, []),
    (3h, 1, [nap]),         // The job is started again.
    (9h, 1, [nap, stale]),  // The deadline keeps it from being started again.
  ]

  for (asleep, code, outranked) in cases {
    var supervisor = with_every_action()
    _ = supervisor.pass(asleep: asleep, ended: :exited(code))
    expect supervisor.outranked() == outranked
  }
}

test "a run is put down to the limit that stopped it, and not to one that passed later" {
  later = Rule { trigger: :awake(5s), action: :stop }
  var supervisor = Supervisor.new(morning(), [later, deadline], 10s)
  expect supervisor.pass(asleep: 9h) == :ask_to_quit
  expect supervisor.pass(awake: 5s, ended: :exited(0)) == :finish(:stopped(deadline))
}

test "the last signal names the outcome, even if a limit passed or the job ended with it" {
  var supervisor = with_every_action()
  expect supervisor.pass(asleep: 9h, interrupt: :int) == :ask_to_quit
  expect supervisor.pass(interrupt: :term) == :wait
  expect supervisor.pass(ended: :exited(0)) == :finish(:interrupted(:term))

  supervisor = with_every_action()
  expect supervisor.pass(ended: :exited(0), interrupt: :hup) == :finish(:interrupted(:hup))
}

test "the next look comes within a second, and no later than the nearest limit" {
  var supervisor = with_every_action()
  expect supervisor.patience(morning()) == 1s
  expect supervisor.patience(after(morning(), awake: 400ms)) == 600ms
  expect supervisor.patience(after(morning(), asleep: 9h)) == 0s
  expect supervisor.pass(awake: 8h - 300ms) == :wait
  expect supervisor.patience(supervisor.timeline.latest) == 300ms
}
