// Answers the question that comes before any start but a run's first: may the last copy of the job
// still be running? The lookout asks it about a copy that this lidwatch started, and the traces
// about one that an earlier lidwatch did.
//
// A *copy* is one start of the job, with all of its processes.
// A *helper* is any of those but the first.
// The *tracker* is the process of Stet's runtime that's above them all, and that ends them.
// A *survivor* is one of them that's still running after the copy's end, or its lidwatch's.
// A *stranger* is a process that was never the job's.
import ../journal { Event }
import ../outcome { Outcome }

pub type Finding =
  | all_gone
  | still_running(survivors: List<Int>)  // It's empty if only the tracker is.
  | unknown

// Returns how the run ends in place of another start, or none if that's safe.
pub fn Finding.refusal(self) -> Outcome? {
  claim (result is none) == (self is :all_gone)

  match self {
    :all_gone => none
    :still_running(_) => :not_started(:refused("its last copy is still running"))
    :unknown => :not_started(:refused("its last copy may still be running"))
  }
}

// Returns the report's row for any survivors.
pub fn Finding.event(self) -> Event? {
  if self is :still_running(pids) and not pids.is_empty() { :survived(pids) } else { none }
}
