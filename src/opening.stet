// Begins a run, or takes up the one that's in the file for --resume. It saves and starts nothing.
import io
import system
import zone
import ./clocks
import ./options { Options }
import ./outcome { Outcome }
import ./record { Record }
import ./record_file
import ./rules { Rule }
import ./run { Plan, Recording, Run }
import ./supervisor { Supervisor }
import ./survivors/traces { Traces }

pub type Standing =
  | ready                // The job is to be started.
  | called_off(Outcome)  // A stop came due in the time off, or the last copy is still running.
  | finished(Outcome)    // It was saved as finished.

pub data Opening { run: Run, standing: Standing }

pub fn find_run(given: Options) -> Opening {
  claim if succeeds {
    (result.run.plan.report_path is none) == (given.report is none)
  }

  plan = given.plan(zone.local(system.time_zone()))
  file = given.resume else return begin(plan, given.new_rules(Clock.now(), plan.here), none)

  recording = Recording { path: file.path(), terms: given.terms(), boot: clocks.boot() }
  match record_file.load(recording.path, recording.terms, plan.report_path) {
    some(saved) => resume(plan, saved, recording)
    none => begin(plan, given.new_rules(Clock.now(), plan.here), recording)
  }
}

// The limits count from this call.
fn begin(plan: Plan, given_rules: [Rule], recording: Recording?) -> Opening {
  claim before Supervisor.new(_, all_rules, grace, retries) {
    all_rules == given_rules and grace == plan.job.grace and retries == plan.retries
  }

  supervisor = Supervisor.new(clocks.read(), given_rules, plan.job.grace, plan.retries)
  Opening { run: Run { plan, recording, supervisor, traces: Traces.new() }, standing: :ready }
}

// Carries on the run in `saved`, unless it's finished.
fn resume(plan: Plan, take saved: Record, recording: Recording) -> Opening {
  // The run goes on from just where it was saved, and the clocks of two boots are never compared.
  spec earlier = (old saved).supervisor
  claim if succeeds {
    if earlier.final_outcome() is some(ending) {
      result.standing == :finished(ending) and result.run.supervisor == earlier
    } else {
      result.standing is not :finished(_)
        and (last clocks.read returned now
          and result.run.supervisor.timeline.resumes(
            earlier.timeline,
            now,
            (old saved).boot != recording.boot or not now.follows(earlier.timeline.latest),
          ))
    }
  }

  claim if succeeds { result.run.recording is not none }

  // The retries that were used count against the number that's given this time.
  claim if succeeds { result.run.supervisor.retries_used == earlier.retries_used }
  claim before Supervisor.carry_on(_, _, _, _, retries) { retries == plan.retries }

  is_same_boot = saved.boot == recording.boot
  var run = Run { plan, recording, supervisor: take saved.supervisor, traces: take saved.traces }
  if run.supervisor.final_outcome() is some(ending) {
    return Opening { run, standing: :finished(ending) }
  }

  found = run.traces.search(io.real_path(recording.path), is_same_boot)

  now = clocks.read()
  has_booted = not (is_same_boot and now.follows(run.supervisor.timeline.latest))
  run.supervisor.carry_on(now, has_booted, plan.job.grace, plan.retries)
  if found.event() is some(event) { run.supervisor.note(event) }

  ending = run.supervisor.final_outcome() else found.refusal()
  Opening { run, standing: if ending is some(early) { :called_off(early) } else { :ready } }
}
