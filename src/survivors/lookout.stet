// Finds the survivors of the copies that this lidwatch has started. Stet's runtime gives up on a
// process that it can't kill, and loses them all if the process that tracks them is killed. Either
// way they become lidwatch's own children.
import exec
import unix
import ../job { Exit }
import ../outcome { JobEnd }
import ./finding { Finding }

// `strangers` has the children that are known not to be the job's, such as the reader in
// `2> >(tee log)`, or a daemon that it has left. They're never reaped, so their IDs aren't used
// again. It's none if the system can't list them.
pub type Lookout { strangers: List<Int>? }

// Call it before the job is first started.
pub fn Lookout.new() -> Lookout {
  Lookout { strangers: if Exec.adopt_orphans() is :done { adopted() } else { none } }
}

// The job's orphans pass to its tracker for as long as that lives, so until then any that pass to
// lidwatch are somebody else's.
pub fn Lookout.watch(edit self, child: exec.Child) {
  claim @strangers == old @strangers or last Exec.has_ended returned false
  claim before Exec.has_ended { Exec.adopted returned _ }

  if @strangers is not none and adopted() is some(running) and not Exec.has_ended(child) {
    @strangers = running
  }
}

// Looks for the survivors of the copy that has just ended with `exit`.
pub fn Lookout.search(edit self, exit: Exit) -> Finding {
  claim if result is not :unknown {
    last Exec.adopted returned listed
      and listed is :ok(running)
      and old @strangers is some(others)
      and (if result is :still_running(found) { found } else { [] })
        == running.filter(pid => may_leave_survivors(exit) and not others.has(pid))
  }

  strangers = @strangers else return :unknown
  running = adopted() else return :unknown
  if not may_leave_survivors(exit) {
    @strangers = running
    return :all_gone
  }

  survivors = running.filter(pid => not strangers.has(pid))
  if survivors.is_empty() { :all_gone } else { :still_running(survivors) }
}

// After any other end, the tracker has seen every one of the job's processes go.
fn may_leave_survivors(exit: Exit) -> Bool { exit.was_forced or may_be_the_trackers(exit.end) }

// If the tracker is killed or crashes, its own end is given as the job's.
fn may_be_the_trackers(end: JobEnd) -> Bool {
  match end {
    :killed(number) => unix.SignalKind.of_number(number)
      is some(:kill | :ill | :trap | :abrt | :bus | :fpe | :segv | :sys)
    :exited(code) => code == panic_code or code == out_of_memory_code
  }
}

// Any Stet program exits with these, and the tracker is one.
const panic_code = 101
const out_of_memory_code = 102

fn adopted() -> List<Int>? {
  if Exec.adopted() is :ok(pids) { pids } else { none }
}
