// These tests run the real main with a fake job and simulated time. The scripts in test/ use real
// processes.
import exec { FakeExec, FakeStreams, Script, Scripts }
import system { FakeEnv, FakeLog }

with Env = FakeEnv { vars: Map(), arguments: [] },
  Exec, Scripts = FakeExec.new(),
  Net = FakeStreams.new(),
  Log = FakeLog.new()

fn lidwatch(arguments: Str) -> u8 {
  Env.arguments = arguments.words().map(word => copy word)
  main()
}

test "the job gets its own options, and its exit code is passed on" {
  Exec.register("maps", Script { steps: [:sleep(1m)], code: 3 })
  expect lidwatch("--grace 1s maps --grace north") == 3
  expect Exec.calls == [["maps", "--grace", "north"]]
}

test "a job that can't be started has the shell's exit codes" {
  Exec.register("notes", Script { runnable: false })
  expect lidwatch("notes") == 126
  expect lidwatch("absent") == 127
}

test "a wrong command line starts nothing" {
  Exec.register("maps", Script {})
  expect lidwatch(each("", "--grace 0s maps", "--grace soon maps")) == 125
  expect Exec.calls.is_empty()
}
