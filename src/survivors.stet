// Finds the processes that are still running after the job's end has been reported. Stet's runtime
// gives up on one that it can't kill, and loses them all if the process that tracks them is killed.
// Either way they become lidwatch's own children. If lidwatch itself is killed, the next one looks
// for them by the traces in the record, and by a variable in their environment.
import exec
import io
import tasks
import unix

// `strangers` has the children that are known not to be the job's, such as the reader in
// `2> >(tee log)`, or a daemon that it has left. They're never reaped, so their IDs aren't used
// again. It's none if the system can't list them.
pub type Lookout { strangers: List<Int>? }

// Call it before the job is first started.
pub fn Lookout.new() -> Lookout {
  Lookout { strangers: if Exec.adopt_orphans() is :done { adopted() } else { none } }
}

// The job's orphans pass to its tracker for as long as that lives, so until then any that pass to
// lidwatch are somebody else's.
pub fn Lookout.watch(edit self, child: exec.Child) {
  claim @strangers == old @strangers or last Exec.has_ended returned false
  claim before Exec.has_ended { Exec.adopted returned _ }

  if @strangers is not none and adopted() is some(running) and not Exec.has_ended(child) {
    @strangers = running
  }
}

// Returns the IDs of the processes that may be the job's, or none if there's no telling. After an
// end that `is_clean`, none are.
pub fn Lookout.survivors(edit self, is_clean: Bool) -> List<Int>? {
  claim if result is some(found) {
    last Exec.adopted returned listed
      and listed is :ok(running)
      and old @strangers is some(others)
      and found == running.filter(pid => not is_clean and not others.has(pid))
  }

  strangers = try @strangers
  running = try adopted()
  if not is_clean { return running.filter(pid => not strangers.has(pid)) }
  @strangers = running
  []
}

fn adopted() -> List<Int>? {
  if Exec.adopted() is :ok(pids) { pids } else { none }
}

// `ids` has the job's process group until it's known to have gone, and any survivors. `file` is the
// real path of the record's file, since a copy of that has no processes of its own. If lidwatch is
// killed, the `tracker` kills all of the job's processes, and then exits.
pub data Traces {
  file: Text = "",
  ids: List<Int> = [],
  tracker: Int? = none,
  // By ID. One may be used again, but not with the same start time.
  start_times: Map<Int, Int> = Map(),
}

// The job finds the record's real path in this variable. That marks its processes from their first
// instant, which is before their traces can be saved, and even if the tracker is killed.
pub const mark = "LIDWATCH_RESUME"

// Notes a copy of the job that has just been started.
pub fn Traces.begin(edit self, first_process: Int) {
  @add([first_process])
  @tracker = status_of(first_process)?.parent
  if @tracker is some(pid) { @note_start_time(pid) }
}

// Notes the processes that were `left` at that copy's end, or none if there's no telling.
pub fn Traces.end(edit self, left: List<Int>?) {
  @tracker = none
  pids = left else return
  if pids.is_empty() {
    @ids = []
    @start_times = Map()
  }

  @add(pids)
}

pub fn Traces.add(edit self, pids: [Int]) {
  for pid in pids {
    @ids.push_unique(pid)
    @note_start_time(pid)
  }
}

fn Traces.note_start_time(edit self, pid: Int) {
  if status_of(pid)?.start_time is some(time) { @start_times[pid] = time }
}

// When lidwatch is killed so is the job, but that takes a moment.
const time_to_die = 2s

// Returns the processes that are still running of the last copy of the job, and its tracker.
pub fn outlasting(traces: Traces) -> List<Int> {
  began = Clock.monotonic()
  loop {
    found = traces.search()
    if found.is_empty() or Clock.monotonic() - began >= time_to_die { return found }
    _ = tasks.sleep(50ms)
  }
}

fn Traces.search(self) -> List<Int> {
  ids = @ids.filter(id => not @is_reused(id))
  tracker = if @tracker is some(id) and @is_reused(id) { none } else { @tracker }
  io.list_names("/proc").filter_map(name => name.to_int()).filter(pid => {
    status = status_of(pid) else return false
    has_an_id = ids.has(pid) or ids.has(status.group)
    is_tracked = tracker == pid or tracker == status.parent
    status.is_running and pid != Process.pid() and (has_an_id or is_tracked or @is_marked(pid))
  })
}

// Another user's environment can't be read, and nor can that of a process that's ending.
fn Traces.is_marked(self, pid: Int) -> Bool {
  variables = io.read("/proc/{pid}/environ") catch _ { return false }
  variables.split(0).has("{mark}={@file}")
}

// The kernel doesn't give an ID out again until the group with that ID has gone too.
fn Traces.is_reused(self, id: Int) -> Bool {
  @start_times.get(id) is some(then) and status_of(id)?.start_time is some(now) and now != then
}

type Status { is_running: Bool, parent: Int, group: Int, start_time: Int? }

// Returns none if the process has gone. The file reads "PID (NAME) STATE PARENT GROUP ...".
fn status_of(pid: Int) -> Status? {
  // One that can't be read, as while it's ending, is known only by its own ID.
  line = io.read("/proc/{pid}/stat") catch e {
    if e.reason is :missing { return none }
    return Status { is_running: true, parent: pid, group: pid, start_time: none }
  }

  fields = (try line.cut_last(')').1).words().list()
  [state, parent, group, ..] = fields else return none
  threads = try fields.get(17)

  // A process whose main thread has ended looks like a zombie, while its other threads run on.
  Status {
    is_running: state != "Z" or threads != "1",
    parent: try parent.to_int(),
    group: try group.to_int(),
    start_time: fields.get(19)?.to_int(),
  }
}
