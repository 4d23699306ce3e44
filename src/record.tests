import ./deadline { Deadline }
import ./laptop { after, after_a_boot, morning }
import ./rules { Rule }
import ./supervisor { Look }

fn a_record(sleeps: Int) -> Record {
  nap = Rule { trigger: :sleep(1h), action: :refresh }
  var supervisor = Supervisor.new(morning(), [nap], 10s)
  supervisor.carry_on(after_a_boot(morning(), -1h), has_booted: true, grace: 10s)
  for _ in 0..sleeps {
    _ = supervisor.decide(Look { now: after(supervisor.timeline.latest, awake: 1h, asleep: 2h) })
    supervisor.note(:sent(:hup))
  }

  six = Deadline.parse("06:00") else panic("it's a time")
  terms = Terms { command: ["maps", "north"], rules: [nap], calendar: [(six, :stop)] }
  Record { terms, boot: "first", supervisor }
}

test "a record reads back, even after years of sleeps" {
  saved = a_record(each(0, 3, 10_000))
  expect decode(saved.encode()) == saved
}

test "a record that's cut short, added to or damaged isn't read" {
  whole = a_record(2).encode()
  expect decode(whole + [0]) is none and decode(whole + whole) is none
  for at in 0..whole.size {
    var damaged = copy whole
    damaged[at] ^= 1
    expect decode(whole[..at]) is none and decode(damaged) is none
  }
}
