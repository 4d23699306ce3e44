// What a copy of the job can be found by if its lidwatch is killed. The next lidwatch looks for the
// IDs in the record, and for a variable in each process's environment.
import bytes { Bytes }
import tasks
import unix
import ./finding { Finding }
import ./proc { status_of }

// The job finds the record's real path in this variable. That identifies its processes from their
// first instant, which is before their traces can be saved, and even if the tracker is killed.
pub const resume_variable = "LIDWATCH_RESUME"

pub type Traces {
  // The real path of the record that these belong to. A copy of that has no processes of its own.
  file: Text = "",
  // The job's process group, until it's known to have gone, and any survivors.
  ids: List<Int> = [],
  // If lidwatch is killed, the tracker kills all of the job's processes, and then exits.
  tracker: Int? = none,
  // By ID. One may be used again, but not with the same start time.
  start_times: Map<Int, Int> = Map(),
}

pub Traces is Bytes

// These lead to no process yet.
pub fn Traces.new(real_path: Str = "") -> Traces { Traces { file: real_path } }

// Returns the traces of a copy of the job that has just been started.
pub fn Traces.of_new_copy(first_process: Int, real_path: Str) -> Traces {
  var traces = Traces.new(real_path)
  traces.add([first_process])
  traces.tracker = status_of(first_process)?.parent
  if traces.tracker is some(pid) { traces.note_start_time(pid) }
  traces
}

// Takes in what the lookout found at that copy's end.
pub fn Traces.note_the_end(edit self, found: Finding) {
  @tracker = none
  match found {
    :all_gone => self = Traces.new(@file)
    :still_running(survivors) => @add(survivors)
    :unknown => {}
  }
}

// Looks for the copy that left these traces, which were read from the record at `real_path`. They
// keep any survivors, for the lidwatch after this one.
pub fn Traces.search(edit self, real_path: Str, is_same_boot: Bool) -> Finding {
  if not is_same_boot or @file != real_path { self = Traces.new(real_path) }
  running = @outlasting()
  if running.is_empty() {
    self = Traces.new(real_path)
    return :all_gone
  }

  survivors = running.filter(pid => pid != @tracker)
  @add(survivors)
  :still_running(survivors)
}

fn Traces.add(edit self, pids: [Int]) {
  for pid in pids {
    @ids.push_unique(pid)
    @note_start_time(pid)
  }
}

fn Traces.note_start_time(edit self, pid: Int) {
  if status_of(pid)?.start_time is some(time) { @start_times[pid] = time }
}

// When lidwatch is killed so is the job, but that takes a moment.
const time_to_die = 2s

// Returns the copy's processes, and its tracker, if they're still running after that.
fn Traces.outlasting(self) -> List<Int> {
  began = Clock.monotonic()
  loop {
    running = @running()
    if running.is_empty() or Clock.monotonic() - began >= time_to_die { return running }
    _ = tasks.sleep(50ms)
  }
}

fn Traces.running(self) -> List<Int> {
  ids = @ids.filter(id => not @is_reused(id))
  tracker = if @tracker is some(id) and @is_reused(id) { none } else { @tracker }
  proc.all_ids().filter(pid => {
    status = status_of(pid) else return false
    has_an_id = ids.has(pid) or ids.has(status.group)
    is_tracked = tracker == pid or tracker == status.parent
    status.is_running
      and pid != Process.pid()
      and (has_an_id or is_tracked or proc.has_variable(pid, resume_variable, @file))
  })
}

// The kernel doesn't give an ID out again until the group with that ID has gone too.
fn Traces.is_reused(self, id: Int) -> Bool {
  @start_times.get(id) is some(then) and status_of(id)?.start_time is some(now) and now != then
}
