// Starts the user's command, and waits for it.
import exec
import tasks
import ./outcome { JobEnd, StartFailure }
import ./survivors/traces { resume_variable }

// `grace` is how long the job's processes have to quit, between SIGTERM and SIGKILL. Its helpers
// have as long to finish before that, if its first process ends by itself.
pub data Job { program: Text, arguments: List<Text>, grace: Duration }

// `number` says which start of the run this is, from 1. `record` is the real path of any record.
pub fn Job.start(self, number: Int, record: Text?) -> exec.Child {
  var env: List<exec.Variable> = [exec.Variable { name: "LIDWATCH_START", value: "{number}" }]
  if record is some(path) {
    env.push(exec.Variable { name: resume_variable, value: path })
  }

  options = exec.Start {
    env,
    // A restarted job would get only what the earlier one had left unread, so none gets any input.
    input: :discard,
    output: :inherit,
    error: :inherit,
    // A tree has ended only once all of its processes have, but for any survivors.
    group: :tree(@grace),
    ends_group: :after(@grace),
  }

  match exec.start(exec.any_program(@program, @arguments), options) {
    :started(child) => child
    :failed(:missing) => fail StartFailure.missing
    :not_runnable => fail StartFailure.refused("it isn't a program")
    :failed(cause) => fail StartFailure.refused("{cause}")
  }
}

// `end` is that of the job's first process. It `was_forced` if any of the job's processes had to be
// ended by Stet's runtime, or killed.
pub data Exit { end: JobEnd, was_forced: Bool }

// Returns none if the wait was canceled while the job was still running.
pub fn wait_for_end(child: exec.Child) -> Exit? {
  claim last exec.wait_and_kill_leftovers returned told and told == result?.was_forced
  claim if result is some(exit) {
    last exec.wait_for_end returned seen and match exit.end {
      :exited(code) => seen is :exited(number) and number == code
      :killed(signal) => seen is :killed(number) and number == signal
    }
  }

  was_forced = try exec.wait_and_kill_leftovers(child)
  end: JobEnd = match tasks.uncanceled(forever, () => exec.wait_for_end(child)) {
    :exited(code) => :exited(u8(code))
    :killed(signal) => :killed(signal)
    :timed_out | :gone => panic("the job has ended, and its end is only collected once")
  }

  Exit { end, was_forced }
}
