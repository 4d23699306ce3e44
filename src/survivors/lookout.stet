// Finds the survivors of the copies that this lidwatch has started. Stet's runtime gives up on a
// process that it can't kill, and loses them all if the process that tracks them is killed. Either
// way they become lidwatch's own children.
import exec

// `strangers` has the children that are known not to be the job's, such as the reader in
// `2> >(tee log)`, or a daemon that it has left. They're never reaped, so their IDs aren't used
// again. It's none if the system can't list them.
pub type Lookout { strangers: List<Int>? }

// Call it before the job is first started.
pub fn Lookout.new() -> Lookout {
  Lookout { strangers: if Exec.adopt_orphans() is :done { adopted() } else { none } }
}

// The job's orphans pass to its tracker for as long as that lives, so until then any that pass to
// lidwatch are somebody else's.
pub fn Lookout.watch(edit self, child: exec.Child) {
  claim @strangers == old @strangers or last Exec.has_ended returned false
  claim before Exec.has_ended { Exec.adopted returned _ }

  if @strangers is not none and adopted() is some(running) and not Exec.has_ended(child) {
    @strangers = running
  }
}

// Returns the IDs of the processes that may be the job's, or none if there's no telling. After an
// end that `is_clean`, none are.
pub fn Lookout.survivors(edit self, is_clean: Bool) -> List<Int>? {
  claim if result is some(found) {
    last Exec.adopted returned listed
      and listed is :ok(running)
      and old @strangers is some(others)
      and found == running.filter(pid => not is_clean and not others.has(pid))
  }

  strangers = try @strangers
  running = try adopted()
  if not is_clean { return running.filter(pid => not strangers.has(pid)) }
  @strangers = running
  []
}

fn adopted() -> List<Int>? {
  if Exec.adopted() is :ok(pids) { pids } else { none }
}
