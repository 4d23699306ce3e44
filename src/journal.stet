// What was seen and done during a run, for the report.
import unix
import ./outcome { JobEnd }
import ./rules { Retries, Rule }
import ./timeline { Span }

// What lidwatch can keep in a file.
pub type Kept = report | record

pub type Event =
  | started
  | corrected(Duration)  // The calendar was set forward by this much.
  | came_due(Rule)
  | outranked(Rule)  // It came due, but a stronger action was taken, or was under way.
  | interrupted(unix.SignalKind)
  | sent(unix.SignalKind)
  | not_sent(unix.SignalKind, Text)
  | ended(JobEnd)
  | survived(List<Int>)  // These processes were still running after the job's end.
  | not_saved(Kept, Text)
  | retried(number: Retries, allowed: Retries)
  | ended_helpers  // They outlasted their grace, after the job's first process had ended by itself.

// `span` is the position in the timeline of the awake stretch in which the event was noticed, and
// `at` is the elapsed time.
pub data Entry { span: Size, at: Duration, calendar: Moment, event: Event }

// Whether the entries are in order, and each lies within the awake stretch that it names.
pub spec fn fits(entries: [Entry], spans: [Span]) -> Bool {
  is_in_order = every at in 1..entries.size { entries[at - 1].span <= entries[at].span }

  is_in_order and every entry in entries {
    entry.span < spans.size
      and spans[entry.span].state == :awake
      and spans[entry.span].from <= entry.at <= spans[entry.span].to
  }
}
