// lidwatch [OPTIONS] PROGRAM [ARGUMENT...]
//
// Supervises a job on a laptop that often sleeps.
import cli
import ./job { Job }
import ./options { Options }
import ./outcome { Outcome, StartFailure, own_failure_code }

fn run(work: Job) -> Outcome {
  child = work.start() catch StartFailure(cause) { return :not_started(cause) }
  :ended(job.wait_for_end(child) else panic("nothing cancels the wait"))
}

fn main() -> u8 {
  given = cli.read<Options>("lidwatch") catch e {
    _ = cli.report(e)
    return own_failure_code
  }

  run(given.job()).exit_code()
}
