import ./laptop { after, after_a_boot, morning, utc }

test "a sleep is a gap between two stretches, dated by the calendar on each side" {
  var timeline = Timeline.new(morning())
  timeline.advance(after(timeline.latest, awake: 10m))
  timeline.advance(after(timeline.latest, awake: 2s, asleep: 3h, set_by: -1h))
  timeline.advance(after(timeline.latest, awake: 5m))
  expect timeline.spans == [
    Span { state: :awake, from: 0s, to: 601s, began: utc("2027-01-07T08:00:00") },
    Span { state: :asleep, from: 601s, to: 3h + 601s, began: utc("2027-01-07T08:10:01") },
    Span { state: :awake, from: 3h + 601s, to: 3h + 902s, began: utc("2027-01-07T10:10:01") },
  ]
}

test "setting the calendar makes no gap" {
  var timeline = Timeline.new(morning())
  timeline.advance(after(morning(), awake: 1s, set_by: each(-500_000h, -1h, 1h, 500_000h)))
  expect timeline.spans == [Span { state: :awake, from: 0s, to: 1s, began: morning().calendar }]
}

test "time off is elapsed time, whether the laptop was awake or asleep" {
  var timeline = Timeline.new(morning())
  timeline.advance(after(timeline.latest, awake: 10m))
  timeline.resume(after(timeline.latest, awake: 2m, asleep: 3m, set_by: -1h), has_booted: false)
  timeline.advance(after(timeline.latest, awake: 1m))
  expect (timeline.awake(), timeline.elapsed()) == (11m, 16m)
  expect timeline.spans == [
    Span { state: :awake, from: 0s, to: 10m, began: utc("2027-01-07T08:00:00") },
    Span { state: :off, from: 10m, to: 15m, began: utc("2027-01-07T08:10:00") },
    Span { state: :awake, from: 15m, to: 16m, began: utc("2027-01-07T07:15:00") },
  ]
}

test "after a boot it counts as zero, whatever the calendar says" {
  moved = each(-500_000h, 0h, 9h)
  var timeline = Timeline.new(morning())
  timeline.advance(after(timeline.latest, awake: 10m, asleep: 1h))
  timeline.resume(after_a_boot(timeline.latest, moved), has_booted: true)
  timeline.advance(after(timeline.latest, awake: 1m))
  expect (timeline.awake(), timeline.elapsed()) == (11m, 71m)
  expect timeline.spans[3].state == :booted(moved) and timeline.spans[3].length() == 0s
}

fn Timeline.total(self, state: State) -> Duration {
  @spans.filter(span => span.state == state).sum(span => span.length().micros()) * 1us
}

data Step { awake_ms: u16, asleep_seconds: u16, set_by_seconds: i32 }

test "the totals are the time that was really spent awake and asleep" (steps: List<Step>) {
  var timeline = Timeline.new(morning()), awake_total = 0s, asleep_total = 0s
  for step in steps {
    awake = Duration.from_ms(step.awake_ms)
    asleep = Duration.from_seconds(step.asleep_seconds)
    timeline.advance(
      after(timeline.latest, awake, asleep, Duration.from_seconds(step.set_by_seconds))
    )
    awake_total += awake
    asleep_total += asleep
  }

  expect timeline.total(:awake) == awake_total and timeline.total(:asleep) == asleep_total
  expect timeline.spans.size == 1 + 2 * steps.count(step => step.asleep_seconds > 0)
}
