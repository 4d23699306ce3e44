// Lays out a run for a person to read: how it ended, and each stretch and gap with its events.
import unicode
import unix
import zone { Zone }
import ./job { Job }
import ./journal { Entry, Event }
import ./outcome { JobEnd, Outcome }
import ./rules { Rule }
import ./timeline { Span, State, Timeline }

const unfinished = "the run wasn't over when this was saved"

pub data Report { job: read Job, timeline: read Timeline, journal: [Entry], here: read Zone }

// `ending` is none while the run goes on.
pub fn Report.render(self, ending: Outcome?) -> Text {
  proved require journal.fits(@journal, @timeline.spans)
  claim result.ends_with(unicode.format_table(@rows(), [:right, :right]))

  elapsed = stopwatch(@timeline.elapsed())
  awake = stopwatch(@total(:awake))
  asleep = stopwatch(@total(:asleep))
  was_off = @timeline.spans.any(span => span.state is :off | :booted(_))
  off = if was_off { ", {stopwatch(@total(:off))} off" } else { "" }
  top = summary(
    job: ([@job.program] + @job.arguments).join(" "),
    outcome: if ending is some(known) { @describe_outcome(known) } else { unfinished },
    time: "{elapsed} elapsed, {awake} awake, {asleep} asleep{off}",
  )

  top + "\n" + unicode.format_table(@rows(), [:right, :right])
}

// Returns a report's first three lines. --report knows a report by their labels and padding, so if
// those change, it will refuse to replace the reports that earlier versions left.
fn summary(take job: Text, take outcome: Text, take time: Text) -> Text {
  unicode.format_table([["Job:", job], ["Result:", outcome], ["Time:", time]], [])
}

// Each of those lines begins with one of these: its label, and the padding after it.
const margins: List<Text> = summary("#", "#", "#").lines().map(line => copy line.trim_suffix("#"))

pub const first_label: Text = copy margins[0].trim_end()

// A label with nothing after it isn't padded, and a job's name may be empty.
pub fn could_be_first_line(line: [u8]) -> Bool {
  line.starts_with(margins[0]) or line == first_label
}

pub fn could_be_second_line(line: [u8]) -> Bool { line.starts_with(margins[1]) }

fn Report.total(self, state: State) -> Duration {
  var total = 0s
  for span in @timeline.spans {
    if span.state == state { total += shown_length(span) }
  }

  total
}

type Line = span(Span) | entry(Entry)

spec fn spans_in(lines: [Line]) -> [Span] {
  lines.flat_map(line => if line is :span(span) { [span] } else { [] })
}

spec fn entries_in(lines: [Line]) -> [Entry] {
  lines.flat_map(line => if line is :entry(entry) { [entry] } else { [] })
}

fn lay_out(spans: [Span], entries: [Entry]) -> List<Line> {
  proved require journal.fits(entries, spans)

  // Every span and every entry is there once, in order, and each entry is under its own stretch.
  claim spans_in(result) == spans and entries_in(result) == entries
  claim is_filed_rightly(result)

  var lines = List<Line>(), next_entry = 0
  for position, span in spans {
    invariant spans_in(lines) == spans[..position] and entries_in(lines) == entries[..next_entry]
    invariant next_entry == entries.size or entries[next_entry].span >= position

    lines.push(:span(span))

    while entries.get(next_entry) is some(entry) and entry.span == position {
      invariant spans_in(lines) == spans[..position + 1]
        and entries_in(lines) == entries[..next_entry]

      lines.push(:entry(entry))
      next_entry += 1
    }
  }

  lines
}

// Whether the nearest span above each entry is the one that it names.
spec fn is_filed_rightly(lines: [Line]) -> Bool {
  every at in 0..lines.size {
    if lines[at] is :entry(entry) { spans_in(lines[..at]).size == entry.span + 1 }
  }
}

fn Report.rows(self) -> List<List<Text>> {
  proved require journal.fits(@journal, @timeline.spans)

  // Below the headings, there's a row for each line.
  claim result.size > 0
    and result[1..] == lay_out(@timeline.spans, @journal).map(line => @cells(line))

  headings: List<List<Text>> = [["From", "To", "Calendar", "What happened"]]
  headings + lay_out(@timeline.spans, @journal).map(line => @cells(line))
}

fn Report.cells(self, line: Line) -> List<Text> {
  match line {
    :span(span) => [
      stopwatch(span.from),
      stopwatch(span.to),
      @date(span.began),
      describe_span(span),
    ]
    :entry(entry) => [stopwatch(entry.at), "", @date(entry.calendar), "  {@describe(entry.event)}"]
  }
}

fn Report.date(self, moment: Moment) -> Text { @here.format("%F %T %Z", moment) }

fn describe_span(span: Span) -> Text {
  length = words(shown_length(span))
  match span.state {
    :awake => "awake for {length}"
    :asleep => "asleep for {length}"
    :off => "off for {length}"
    :booted(moved) => {
      direction = if moved < 0s { "back" } else { "forward" }
      "off, and the laptop booted: the calendar moved {direction} by {words(moved.abs())}"
    }
  }
}

fn Report.describe_outcome(self, ending: Outcome) -> Text {
  match ending {
    :ended(end) => describe_end(end)
    :stopped(rule) => "stopped, because {@describe_trigger(rule)}"
    :interrupted(signal) => "stopped, because lidwatch received {signal_name(signal)}"
    :not_started(:missing) => "the job couldn't be started: no such program"
    :not_started(:refused(cause)) => "the job couldn't be started: {cause}"
  }
}

fn Report.describe(self, event: Event) -> Text {
  claim if event is :outranked(_) { result.ends_with("(outranked)") }
  claim if event is :came_due(_) { not result.ends_with("(outranked)") }

  match event {
    :started => "started the job"
    :corrected(jump) if jump < 0s => "the calendar was set back by {words(-jump)}"
    :corrected(jump) => "the calendar was set forward by {words(jump)}"
    :came_due(rule) => "{@describe_trigger(rule)}: {rule.action.word}"
    :outranked(rule) => "{@describe_trigger(rule)}: {rule.action.word} (outranked)"
    :interrupted(signal) => "lidwatch received {signal_name(signal)}"
    :sent(signal) => "sent the job {signal_name(signal)}"
    :not_sent(signal, cause) => "couldn't send the job {signal_name(signal)}: {cause}"
    :ended(end) => describe_end(end)
    :ended_helpers => "ended the helpers that the job left running"
    :retried(number, allowed) => "the job failed: retry {number} of {allowed}"
    :survived(pids) => "the job left processes running: {pids.map(pid => "{pid}").join(", ")}"
    :not_saved(kept, cause) => "couldn't save the {kept.name}: {cause}"
  }
}

fn Report.describe_trigger(self, rule: Rule) -> Text {
  match rule.trigger {
    :awake(allowance) => "the awake limit of {words(allowance)} passed"
    :elapsed(allowance) => "the elapsed limit of {words(allowance)} passed"
    :calendar(deadline) => "the calendar limit of {@date(deadline)} passed"
    :sleep(length) => "the laptop slept for {words(length)} or more"
  }
}

fn describe_end(end: JobEnd) -> Text {
  match end {
    :exited(code) => "the job exited with code {code}"
    :killed(number) => {
      name = unix.SignalKind.of_number(number).map(signal => signal_name(signal))
      "the job was ended by {name else "signal {number}"}"
    }
  }
}

fn signal_name(signal: unix.SignalKind) -> Text { "SIG{signal.name.upper_ascii()}" }

// Times are shown to a tenth of a second, which is also the shortest gap.
const shown_step = 100ms

// The ends are rounded first, so that the lengths and the totals that are shown add up.
fn shown_length(span: Span) -> Duration {
  span.to.round_down(shown_step) - span.from.round_down(shown_step)
}

// Returns a time such as 26:03:07.5.
fn stopwatch(time: Duration) -> Text {
  minutes = time % 1h / 1m
  seconds = time % 1m / 1s
  "{time / 1h}:{minutes.zero_pad(2)}:{seconds.zero_pad(2)}.{time % 1s / shown_step}"
}

// Returns a length such as 1d 2h 7.5s.
fn words(length: Duration) -> Text {
  var parts = List<Text>(), rest = length
  for (unit, letter) in [(24h, "d"), (1h, "h"), (1m, "m")] {
    if rest >= unit { parts.push("{rest / unit}{letter}") }
    rest %= unit
  }

  if rest >= 1ms or parts.is_empty() { parts.push("{F64(rest.ms()) / 1000.0}s") }
  parts.join(" ")
}
