// Divides a run into awake stretches, gaps and times off.
import bytes { Bytes }
import ./clocks { Reading }

pub type State =
  | awake
  | asleep
  | off               // Lidwatch wasn't running.
  | booted(Duration)  // Nor was the laptop, and the calendar moved forward by this much.

// `from` and `to` are elapsed times since the run began, and `began` is what the calendar said at
// `from`.
pub data Span { state: State, from: Duration, to: Duration, began: Moment }

pub fn Span.length(self) -> Duration { @to - @from }

pub type Timeline {
  // It's moved when the run is carried on, so that each clock less this is what the run has used.
  pub readonly first: Reading,
  pub readonly latest: Reading,
  pub readonly spans: List<Span>,
}
  claim @latest.follows(@first)
  // The spans run from the start to the latest reading, and each begins where the last one ended.
  claim @spans.size > 0 and @spans[0].from == 0s
  claim @spans.size > 0 and @spans[@spans.size - 1].to == @latest.uptime - @first.uptime
  claim every span in @spans { 0s <= span.from <= span.to }
  claim every at in 1..@spans.size { @spans[at].from == @spans[at - 1].to }
  // Stretches and gaps take turns, and the laptop was awake when it was last looked at.
  claim every at in 1..@spans.size { @spans[at].state != @spans[at - 1].state }
  claim @spans.size > 0 and @spans[@spans.size - 1].state == :awake

pub Timeline is Bytes

pub fn Timeline.new(start: Reading) -> Timeline {
  claim result.first == start and result.latest == start and result.spans.size == 1

  span = Span { state: :awake, from: 0s, to: 0s, began: start.calendar }
  Timeline { first: start, latest: start, spans: [span] }
}

pub fn Timeline.elapsed(self) -> Duration { @latest.elapsed_since(@first) }
pub fn Timeline.awake(self) -> Duration { @latest.awake_since(@first) }

// Whether this is `earlier`, brought up to `now`. A sleep adds one gap of exactly its length, and
// nothing else adds any. What was already there stays, except that the last stretch may grow.
pub spec fn Timeline.extends(self, earlier: Timeline, now: Reading) -> Bool {
  last = earlier.spans.size - 1
  unseen = (now.uptime - earlier.latest.uptime) - (now.running - earlier.latest.running)
  has_the_gap = if unseen >= 100ms {
    @spans.size == earlier.spans.size + 2
      and @spans[last + 1].state == :asleep
      and @spans[last + 1].length() == unseen
  } else {
    @spans.size == earlier.spans.size
  }

  @first == earlier.first
    and @latest == now
    and has_the_gap
    and @spans[last] == Span { ..earlier.spans[last], to: @spans[last].to }
    and @spans[last].to >= earlier.spans[last].to
    and every at in 0..last { @spans[at] == earlier.spans[at] }
}

pub fn Timeline.advance(edit self, now: Reading) {
  require now.follows(@latest)
  claim @extends(old self, now)

  current = @spans.size - 1
  end = now.elapsed_since(@first)
  if now.sleep_since(@latest) is some(sleep) {
    // The clocks say how long the sleep was, but not when it began. Halfway between the two
    // readings is never far out.
    lead = now.awake_since(@latest) / 2
    closed = @elapsed() + lead
    opened = closed + sleep
    @spans[current].to = closed
    @spans.push(Span { state: :asleep, from: closed, to: opened, began: @latest.calendar + lead })
    @spans.push(Span { state: :awake, from: opened, to: end, began: now.calendar - (end - opened) })
  } else {
    @spans[current].to = end
  }

  @latest = now
}

// Whether this is `earlier`, carried on at `now`. The time off is never awake time. It's elapsed
// time if the uptime could measure it, and otherwise counts as zero.
pub spec fn Timeline.resumes(self, earlier: Timeline, now: Reading, has_booted: Bool) -> Bool {
  off = if has_booted { 0s } else { now.uptime - earlier.latest.uptime }
  state = if has_booted { State.booted(now.calendar - earlier.latest.calendar) } else { State.off }
  at = earlier.spans.size

  @latest == now
    and now.running - @first.running == earlier.latest.running - earlier.first.running
    and now.uptime - @first.uptime == earlier.latest.uptime - earlier.first.uptime + off
    and @spans.size == at + 2
    and @spans[..at] == earlier.spans
    and @spans[at].state == state
    and @spans[at].length() == off
}

// Adds the time off from the latest reading until `now`, which follows it unless `has_booted`.
pub fn Timeline.resume(edit self, now: Reading, has_booted: Bool) {
  require has_booted or now.follows(@latest)
  claim @resumes(old self, now, has_booted)

  from = @elapsed()
  (state, to) = if has_booted {
    (State.booted(now.calendar - @latest.calendar), from)
  } else {
    (State.off, from + now.elapsed_since(@latest))
  }

  @first = Reading { ..@first, running: now.running - @awake(), uptime: now.uptime - to }
  @spans.push(Span { state, from, to, began: @latest.calendar })
  @spans.push(Span { state: :awake, from: to, to, began: now.calendar })
  @latest = now
}

// Each instant of the run is in one span, and in no other.
pub proof fn spans_cover_the_run(timeline: Timeline, instant: Duration) {
  require 0s <= instant < timeline.elapsed()
  claim timeline.spans.count(span => span.from <= instant < span.to) == 1

  counted_once(timeline.spans, instant)
}

proof fn counted_once(spans: [Span], instant: Duration) {
  require spans.size > 0 and spans[0].from <= instant
  require every span in spans { span.from <= span.to }
  require every at in 1..spans.size { spans[at].from == spans[at - 1].to }
  claim spans.count(span => span.from <= instant < span.to)
    == if instant < spans[spans.size - 1].to { 1 } else { 0 }

  if spans.size > 1 { counted_once(spans[..spans.size - 1], instant) }
}
