import clock { FakeClock }
import unix { FakeProcess }
import ./laptop { after, morning }

test "a correction that hides a sleep from the calendar hides neither" {
  now = after(morning(), awake: 1s, asleep: 3h, set_by: -3h)
  expect now.sleep_since(morning()) == 3h
  expect now.correction_since(morning()) == -3h
}

test "clocks that are read a little apart show neither a sleep nor a correction" {
  now = after(morning(), awake: 1s, asleep: each(-20ms, 0s, 20ms), set_by: each(-20ms, 0s, 20ms))
  expect now.sleep_since(morning()) is none and now.correction_since(morning()) is none
}

test "each field comes from its own clock"
    with Clock = FakeClock.new(), Process = FakeProcess.new() {
  before = read()
  _ = Timer.sleep(5s)
  Process.time_asleep += 2h
  Clock.ms += 2 * 3_600_000 + 7000
  now = read()
  expect now.awake_since(before) == 5s and now.elapsed_since(before) == 2h + 5s
  expect now.correction_since(before) == 7s
}

test "a reading is taken again if the lid closed partway through it"
    with Clock = FakeClock.new(), Process = FakeProcess.new() {
  before = read()
  Process.read_clock.answer_next(before.uptime.micros() * 1000)
  Process.time_asleep += 2h
  Clock.ms += 2 * 3_600_000
  now = read()
  expect now.sleep_since(before) == 2h and now.correction_since(before) is none
}
