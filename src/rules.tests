import ./laptop { after, morning, utc }

const allowance = Rule { trigger: :awake(1h), action: :stop }
const elapsed = Rule { trigger: :elapsed(1h), action: :restart }
const long_sleep = Rule { trigger: :sleep(1h), action: :refresh }

fn deadline() -> Rule {
  Rule { trigger: :calendar(utc("2027-01-07T09:00:00")), action: :carry_on }
}

fn one_of_each() -> List<Rule> { [allowance, elapsed, deadline(), long_sleep] }

fn due_at(now: Reading) -> List<Rule> {
  var pending = one_of_each()
  take_due(edit pending, Progress { start: morning(), previous: morning(), now })
}

test "each rule follows its own clock, and is due at its exact time" {
  expect due_at(after(morning(), awake: 1h)) == [allowance, elapsed, deadline()]
  expect due_at(after(morning(), asleep: 1h)) == [elapsed, deadline(), long_sleep]
  expect due_at(after(morning(), set_by: 1h)) == [deadline()]
  expect due_at(after(morning(), awake: 1h, set_by: -900_000h)) == [allowance, elapsed]
  expect due_at(after(morning(), awake: 1h - 1us)).is_empty()
  expect due_at(after(morning(), asleep: 1h - 1us)).is_empty()
}

test "a limit passes once, and a sleep rule applies to every long sleep" {
  var pending = one_of_each(), previous = morning(), due = List<List<Rule>>()
  for (asleep, set_by) in [(2h, 0h), (40m, -5h), (40m, 0h), (9h, 0h)] {
    now = after(previous, asleep: asleep, set_by: set_by)
    due.push(take_due(edit pending, Progress { start: morning(), previous, now }))
    previous = now
  }

  expect due == [[elapsed, deadline(), long_sleep], [], [], [long_sleep]]
}

test "the strongest action wins wherever it stands, and the first of equals is named" {
  expect strongest([]) is none
  expect strongest([deadline(), long_sleep]) == long_sleep
  expect strongest([long_sleep, elapsed, deadline()]) == elapsed
  expect strongest([allowance, elapsed, Rule { trigger: :sleep(1m), action: :stop }]) == allowance
}
