// Reads what the kernel says about processes in /proc.
import io

// `start_time` tells a process from a later one with the same ID.
internal data Status { is_running: Bool, parent: Int, group: Int, start_time: Int? }

// The fields of /proc/PID/stat that are used, as proc(5) numbers them. The first two are the ID and
// the name in parentheses, which may hold anything.
table Field  | number: Int {
  state      | 3
  parent     | 4
  group      | 5
  threads    | 20
  start_time | 22
}

fn find(after_the_name: [[u8]], field: Field) -> [u8]? {
  try after_the_name.get(field.number - Field.state.number)
}

internal fn all_ids() -> List<Int> { io.list_names("/proc").filter_map(name => name.to_int()) }

// Returns none if the process has gone.
internal fn status_of(pid: Int) -> Status? {
  // One that can't be read, as while it's ending, is known only by its own ID.
  line = io.read("/proc/{pid}/stat") catch e {
    if e.reason is :missing { return none }
    return Status { is_running: true, parent: pid, group: pid, start_time: none }
  }

  fields = (try line.cut_last(')').1).words().list()
  state = try find(fields, :state)
  threads = try find(fields, :threads)

  // A process whose main thread has ended looks like a zombie, while its other threads run on.
  Status {
    is_running: state != "Z" or threads != "1",
    parent: try find(fields, :parent)?.to_int(),
    group: try find(fields, :group)?.to_int(),
    start_time: find(fields, :start_time)?.to_int(),
  }
}

// Another user's environment can't be read, and nor can that of a process that's ending.
internal fn has_variable(pid: Int, name: Str, value: Str) -> Bool {
  variables = io.read("/proc/{pid}/environ") catch _ { return false }
  variables.split(0).has("{name}={value}")
}
