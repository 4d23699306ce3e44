// Starts the user's command, and waits for it.
import exec
import ./outcome { JobEnd, StartFailure }

// `grace` is how long the job's processes have to quit, between SIGTERM and SIGKILL.
pub data Job { program: Text, arguments: List<Text>, grace: Duration }

// `number` says which start of the run this is, from 1.
pub fn Job.start(self, number: Int) -> exec.Child {
  options = exec.Start {
    env: [exec.Variable { name: "LIDWATCH_START", value: "{number}" }],
    // A restarted job would get only what the earlier one had left unread, so none gets any input.
    input: :discard,
    output: :inherit,
    error: :inherit,
    // A tree has ended only once all of its processes have, but for those in survivors.stet.
    group: :tree(0s),
    ends_group: :after(@grace),
  }

  match exec.start(exec.any_program(@program, @arguments), options) {
    :started(child) => child
    :failed(:missing) => fail StartFailure.missing
    :not_runnable => fail StartFailure.refused("it isn't a program")
    :failed(cause) => fail StartFailure.refused("{cause}")
  }
}

// Returns none if the wait was canceled while the job was still running.
pub fn wait_for_end(child: exec.Child) -> JobEnd? {
  claim last exec.wait_for_end returned seen and match result {
    some(:exited(code)) => seen is :exited(number) and number == code
    some(:killed(signal)) => seen is :killed(number) and number == signal
    none => seen is :timed_out
  }

  match exec.wait_for_end(child) {
    :exited(code) => :exited(u8(code))
    :killed(signal) => :killed(signal)
    :timed_out => none
    :gone => panic("a job's end is only collected once")
  }
}
