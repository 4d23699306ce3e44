// A run of the job: what was asked for and how far it has got, and that as a report or a record.
import unix
import zone { Zone }
import ./job { Job }
import ./outcome { Outcome }
import ./record { Record }
import ./report { Report }
import ./rules { Retries }
import ./supervisor { Supervisor }
import ./survivors/traces { Traces }
import ./terms { Terms }

pub data Plan {
  job: Job,
  retries: Retries,
  refresh_signal: unix.SignalKind,
  here: Zone,
  report_path: Path?,
}

// Where the record is kept, and what it holds besides the supervisor.
pub data Recording { path: Path, terms: Terms, boot: Text }

// `recording` is none without --resume.
pub data Run { plan: Plan, recording: Recording?, supervisor: Supervisor, traces: Traces }

pub fn Run.report(self, ending: Outcome?) -> Text {
  claim before Report.render(shown, shown_ending) {
    shown.journal == @supervisor.journal
      and shown.timeline.spans == @supervisor.timeline.spans
      and shown_ending == ending
  }

  Report {
    job: @plan.job,
    timeline: @supervisor.timeline,
    journal: @supervisor.journal,
    here: @plan.here,
  }.render(ending)
}

pub fn Run.record(self, recording: Recording) -> List<u8> {
  claim before Record.encode(saved) {
    saved.supervisor == @supervisor and saved.boot == recording.boot
  }

  Record {
    terms: recording.terms,
    boot: recording.boot,
    supervisor: @supervisor,
    traces: @traces,
  }.encode()
}
