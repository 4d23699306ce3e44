// --retry, by itself and in a run that's carried on.
import codec
import exec { Script }
import io
import ../main { boot, cut_off, lidwatch, printed, start_numbers, timed, what_happened }

with main

// Registers the job "flaky", which fails after 20s with these codes in turn, and then succeeds.
fn fail_with(codes: [Int]) {
  Exec.register("flaky", Script { steps: [:sleep(20s)] })
  for code in codes {
    Exec.register_once("flaky", Script { steps: [:sleep(20s)], code })
  }
}

fn retry_rows() -> List<Text> {
  printed().lines().filter(row => row.contains("the job failed")).map(row => what_happened(row))
}

test "a job that fails is started again at once, and the last start gives the exit code" {
  (option, code, starts) = each<(Str, u8, Int)>(
    ("", 11, 1),
    ("--retry 0", 11, 1),
    ("--retry 2", 13, 3),
    ("--retry 3", 0, 4),
    ("--retry 100", 0, 4),
  )

  fail_with([11, 12, 13])
  expect timed("{option} flaky") == (code, starts * 20s)
  expect start_numbers() == List.filled_by(starts, at => "{at + 1}")
}

test "a wrong number of retries is refused by name" {
  expect lidwatch("--retry {each("101", "-1", "1.5", "1s", "many", "99999999999999999999")} maps")
    == 125
  expect Log.lines[0].contains("--retry") and Exec.calls.is_empty()
}

test "the report has a row for each retry, and a restart uses none" {
  fail_with([11, 12, 13])
  expect timed("--retry 1 --awake 10s=restart flaky") == (13, 50s)
  expect printed().lines()[6..].map(row => what_happened(row)) == [
    "started the job",
    "the awake limit of 10s passed: restart",
    "sent the job SIGTERM",
    "the job was ended by SIGTERM",
    "started the job",
    "the job exited with code 12",
    "the job failed: retry 1 of 1",
    "started the job",
    "the job exited with code 13",
  ]
}

test "a retry doesn't renew the allowance, and a job that was stopped isn't retried" {
  fail_with([11, 12, 13])
  expect timed("--retry 5 --awake 30s flaky") == (124, 30s) and Exec.calls.size == 2
}

test "a job that couldn't be started isn't retried" {
  Exec.register("notes", Script { runnable: false })
  (program, code) = each<(Str, u8)>(("notes", 126), ("absent", 127))
  expect lidwatch("--retry 2 {program}") == code
  expect start_numbers() == ["1"] and not printed().contains("retry")
}

test "a signal ends the retries, even of a job that fails at once" {
  Exec.register("flaky", Script { code: 3 })
  Exec.register_once("flaky", Script { steps: [:sleep(20s)], code: 3 })
  Signals.after(20s, :int)
  expect timed("--retry 100 flaky") == (130, 20s) and Signals.exit_signal == :int
  expect Exec.calls.size == 1
}

test "a signal that the wait missed as the job failed still prevents the retry" {
  Exec.register("flaky", Script { code: 3 })
  Signals.received.answer_next(:quiet)
  Signals.received.answer_next(:ok(:term))
  expect timed("--retry 100 flaky") == (143, 0s)
  expect Exec.calls.size == 1 and not printed().contains("retry")
}

test "the retries that were used count against the number given when a run is carried on" {
  Exec.register("flaky", Script { steps: [:sleep(20s)], code: 3 })
  cut_off("--retry 2 flaky", 50s)
  if each(false, true) { boot() }
  (option, more) = each<(Str, List<Text>)>(
    ("", []),
    ("--retry 1", []),
    ("--retry 2", []),
    ("--retry 4", ["the job failed: retry 3 of 4", "the job failed: retry 4 of 4"]),
  )

  expect timed("--resume run {option} flaky") == (3, (1 + more.size) * 20s)
  expect start_numbers() == List.filled_by(4 + more.size, at => "{at + 1}")
  expect retry_rows() == ["the job failed: retry 1 of 2", "the job failed: retry 2 of 2"] + more

  // That finished the run.
  expect timed("--resume run --retry 100 flaky") == (3, 0s)
}

test "carrying a run on without --retry gives none back" {
  Exec.register("flaky", Script { steps: [:sleep(20s)], code: 3 })
  cut_off("--retry 1 flaky", 30s)
  cut_off("flaky", 10s)
  expect timed("--resume run --retry 1 flaky") == (3, 20s)
  expect retry_rows() == ["the job failed: retry 1 of 1"]
}

test "a retry whose start fails is used, and leaves the run to be carried on" {
  Exec.register_once("flaky", Script { code: 3 })
  expect lidwatch("--resume run --retry 1 flaky") == 127
  expect start_numbers() == ["1", "2"]
  Exec.register("flaky", Script { code: 4 })
  expect lidwatch("--resume run --retry 1 flaky") == 4 and start_numbers() == ["1", "2", "2"]
}

// The last version without --retry saved this for `--awake 10s=restart maps`, after the restart.
const record_before_retries = """
  6c69647761746368207265636f72640a840e24417156d227da88de33dd69d68bff9eb6e123e683e608f2e08336035681
  c090831c0032a39ea91a8096981a8096981e8016763a766406a104610ab815c74ae76a1a80969800c0cce31e0080dd39
  766406831c0032a39ea900001e0080dd39766406e0a504af2ead429ea9c0abc0c7db001e0080dd3976640600c1700f82
  42479beac1cce31a809698c070ef1a8096981e8016763a76640600c11ecdc019bc1a8096981e8016763a76640600c10b
  a5c1e5d20f1a8096981e8016763a76640600c0c7db1a8096981e8016763a76640600e01a80969860c032a34666697273
  740a832f279ea9ebd9a10242479beac1cce31a809698c070ef6061446d61707382a645a9fdea0101093d00492f686572
  652f72756e92516cc9
  """

test "a record from before there were retries is carried on, and has used none" {
  io.save("run", codec.from_hex(record_before_retries.replace("\n", "")) else panic("it's hex"))
  boot()
  Exec.register("maps", Script { code: 3 })
  expect lidwatch("--resume run --retry 2 --awake 10s=restart maps") == 3
  expect start_numbers() == ["3", "4", "5"]
}
