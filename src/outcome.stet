// The ways that a run can end, and their exit codes, which are those of timeout(1).
import unix
import ./rules { Rule }

// lidwatch couldn't do its own part, or its command line is wrong.
pub const own_failure_code: u8 = 125

pub type JobEnd = exited(u8) | killed(unix.SignalNumber)

// A shell exits with 143 when SIGTERM has killed its last command.
pub fn JobEnd.is_by_sigterm(self) -> Bool { self is :killed(15) | :exited(143) }

pub type StartFailure = missing | refused(Text)

pub type Outcome =
  | ended(JobEnd)  // The job ended by itself.
  | stopped(Rule)
  | interrupted(unix.SignalKind)  // lidwatch itself was told to stop.
  | not_started(StartFailure)

pub fn Outcome.exit_code(self) -> u8 {
  // Only a job that succeeded by itself counts as a success.
  claim (result == 0) == (self is :ended(:exited(0)))

  // These are the codes that README.md gives.
  claim if self is :ended(:exited(code)) { result == code }
  claim if self is :ended(:killed(number)) { result == 128 + number }
  claim if self is :interrupted(signal) { result == 128 + signal.number }
  claim if self is :stopped(_) { result == 124 }
  claim if self is :not_started(why) {
    result == if why is :missing { 127 } else { 126 }
  }

  match self {
    :ended(:exited(code)) => code
    :ended(:killed(signal)) => u8(128 + signal)
    :stopped(_) => 124
    :interrupted(signal) => signal.exit_code()
    :not_started(:refused(_)) => 126
    :not_started(:missing) => 127
  }
}

expect Outcome.ended(:killed(9)).exit_code() == 137
