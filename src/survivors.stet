// Finds the processes that are still running after the job's end has been reported. Stet's runtime
// gives up on one that it can't kill, and loses them all if the process that tracks them is killed.
// Either way they become lidwatch's own children. If lidwatch itself is killed, the next one looks
// for them by the IDs in the record.
import exec
import io
import tasks

// `inherited` has the children that lidwatch began with, such as the reader in `2> >(tee log)`.
// It's none if the system can't list them.
pub type Lookout { inherited: List<Int>? }

// Call it before the job is first started.
pub fn Lookout.new() -> Lookout {
  Lookout { inherited: if Exec.adopt_orphans() is :done { adopted() } else { none } }
}

// Returns their process IDs, or none if there's no telling.
pub fn Lookout.survivors(self) -> List<Int>? {
  claim if result is some(found) {
    last Exec.adopted returned listed
      and listed is :ok(running)
      and @inherited is some(others)
      and found == running.filter(pid => not others.has(pid))
  }

  inherited = try @inherited
  (try adopted()).filter(pid => not inherited.has(pid))
}

fn adopted() -> List<Int>? {
  if Exec.adopted() is :ok(pids) { pids } else { none }
}

// `ids` has the job's process group until it's known to have gone, and any survivors. `file` is the
// real path of the record's file, since a copy of that has no processes of its own.
pub data Traces { file: Text = "", ids: List<Int> = [] }

// When lidwatch is killed so is the job, but that takes a moment.
const time_to_die = 2s

// Returns the processes that still have one of these IDs, or are in a group that has.
pub fn outlasting(ids: [Int]) -> List<Int> {
  if ids.is_empty() { return [] }
  began = Clock.monotonic()
  loop {
    pids = io.list_names("/proc").filter_map(name => name.to_int())
    found = pids.filter(pid => group_of(pid) is some(group) and (ids.has(pid) or ids.has(group)))
    if found.is_empty() or Clock.monotonic() - began >= time_to_die { return found }
    _ = tasks.sleep(50ms)
  }
}

// Returns none if the process has ended. The file reads "PID (NAME) STATE PARENT GROUP ...".
fn group_of(pid: Int) -> Int? {
  // One that can't be read, as while it's ending, is known only by its own ID.
  status = io.read("/proc/{pid}/stat") catch e {
    return if e.reason is :missing { none } else { pid }
  }

  [state, _, group, ..] = (try status.cut_last(')').1).words().list() else return none
  if state == "Z" { none } else { group.to_int() }
}
