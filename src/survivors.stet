// Finds the processes that are still running after the job's end has been reported. Stet's runtime
// gives up on one that it can't kill, and loses them all if the process that tracks them is killed.
// Either way they become lidwatch's own children.
import exec

// `inherited` has the children that lidwatch began with, such as the reader in `2> >(tee log)`.
// It's none if the system can't list them.
pub type Lookout { inherited: List<Int>? }

// Call it before the job is first started.
pub fn Lookout.new() -> Lookout {
  Lookout { inherited: if Exec.adopt_orphans() is :done { adopted() } else { none } }
}

// Returns their process IDs, or none if there's no telling.
pub fn Lookout.survivors(self) -> List<Int>? {
  claim if result is some(found) {
    last Exec.adopted returned listed
      and listed is :ok(running)
      and @inherited is some(others)
      and found == running.filter(pid => not others.has(pid))
  }

  inherited = try @inherited
  (try adopted()).filter(pid => not inherited.has(pid))
}

fn adopted() -> List<Int>? {
  if Exec.adopted() is :ok(pids) { pids } else { none }
}
