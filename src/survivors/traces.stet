// What a copy of the job can be found by if its lidwatch is killed. The next lidwatch looks for the
// IDs in the record, and for a variable in each process's environment.
import tasks
import unix
import ./proc { status_of }

// `ids` has the job's process group until it's known to have gone, and any survivors. `file` is the
// real path of the record's file, since a copy of that has no processes of its own. If lidwatch is
// killed, the `tracker` kills all of the job's processes, and then exits.
pub data Traces {
  file: Text = "",
  ids: List<Int> = [],
  tracker: Int? = none,
  // By ID. One may be used again, but not with the same start time.
  start_times: Map<Int, Int> = Map(),
}

// The job finds the record's real path in this variable. That identifies its processes from their
// first instant, which is before their traces can be saved, and even if the tracker is killed.
pub const resume_variable = "LIDWATCH_RESUME"

// Notes a copy of the job that has just been started.
pub fn Traces.begin(edit self, first_process: Int) {
  @add([first_process])
  @tracker = status_of(first_process)?.parent
  if @tracker is some(pid) { @note_start_time(pid) }
}

// Notes the processes that were `left` at that copy's end, or none if there's no telling.
pub fn Traces.end(edit self, left: List<Int>?) {
  @tracker = none
  pids = left else return
  if pids.is_empty() {
    @ids = []
    @start_times = Map()
  }

  @add(pids)
}

pub fn Traces.add(edit self, pids: [Int]) {
  for pid in pids {
    @ids.push_unique(pid)
    @note_start_time(pid)
  }
}

fn Traces.note_start_time(edit self, pid: Int) {
  if status_of(pid)?.start_time is some(time) { @start_times[pid] = time }
}

// When lidwatch is killed so is the job, but that takes a moment.
const time_to_die = 2s

// Returns the processes that are still running of the last copy of the job, and its tracker.
pub fn outlasting(traces: Traces) -> List<Int> {
  began = Clock.monotonic()
  loop {
    found = traces.search()
    if found.is_empty() or Clock.monotonic() - began >= time_to_die { return found }
    _ = tasks.sleep(50ms)
  }
}

fn Traces.search(self) -> List<Int> {
  ids = @ids.filter(id => not @is_reused(id))
  tracker = if @tracker is some(id) and @is_reused(id) { none } else { @tracker }
  proc.all_ids().filter(pid => {
    status = status_of(pid) else return false
    has_an_id = ids.has(pid) or ids.has(status.group)
    is_tracked = tracker == pid or tracker == status.parent
    status.is_running
      and pid != Process.pid()
      and (has_an_id or is_tracked or proc.has_variable(pid, resume_variable, @file))
  })
}

// The kernel doesn't give an ID out again until the group with that ID has gone too.
fn Traces.is_reused(self, id: Int) -> Bool {
  @start_times.get(id) is some(then) and status_of(id)?.start_time is some(now) and now != then
}
