// No restart, retry or run that's carried on meets the job's last copy, and no stranger holds one
// up.
import exec { Orphan, Script }
import io
import sim
import tasks
import ../main { boot, cut_off, lidwatch, lidwatch_and, printed, start_numbers, timed }

with main

// Has processes pass to lidwatch. Each Bool is one, and says whether it's still running.
fn adopt(processes: [Bool], first_pid: Int) {
  for at, is_running in processes {
    Exec.orphans.push(Orphan { pid: first_pid + at, is_running, ignores_signals: true })
  }
}

// The job "flaky" fails after 10.5s, and process 600 passes to lidwatch just before that's seen.
fn lidwatch_leaving_a_process(arguments: Str, code: Int = 3, was_forced: Bool = true) -> u8 {
  sim.set_max_delay(0ms)
  Exec.register("flaky", Script {})
  Exec.register_once("flaky", Script { steps: [:sleep(10.5s)], code, ignores_signals: true })
  Exec.killed_leftovers.answer_next(was_forced)
  lidwatch_and(arguments, [], 10.25s, () => adopt([true], 600))
}

// Puts a process in /proc.
fn list_process(
  pid: Int,
  state: Str = "S",
  parent: Int = 1,
  group: Int = 9,
  threads: Int = 1,
  start_time: Int = 100,
) {
  fields = "{state} {parent} {group} {"0 ".repeat(14)}{threads} 0 {start_time} 0"
  Fs.write_file("/proc/{pid}/stat", "{pid} (a) b) {fields}\n")
}

// Leaves a record in which the job's first process is 700, and its tracker is 699.
fn cut_off_a_tracked_job() {
  list_process(699, group: 699)
  list_process(700, parent: 699, group: 700)
  Exec.pid.answer_next(700)
  cut_off("maps", 1s)
  io.remove_tree("/proc/700")
}

test "a job isn't retried beside a new orphan if its end may be its tracker's" {
  if each(false, true) { Exec.wait.answer_next(:killed(each(4, 6, 7, 9, 11))) }
  code = lidwatch_leaving_a_process("--retry 2 flaky", each(101, 102), was_forced: false)
  expect code == 126 and Exec.calls.size == 1
}

test "a job isn't retried beside a process that it left" {
  expect lidwatch_leaving_a_process("--retry 2 flaky") == 126 and Exec.calls.size == 1
}

// Each Bool is a process, as for `adopt`.
type FewProcesses = List<Bool> where it.size <= 3

// What passes to lidwatch while one copy of the job runs. Those that come `early` can only be
// strangers, and so can those that come `late`, with its end, unless that `was_forced`.
data Adoptions { early: FewProcesses, late: FewProcesses, was_forced: Bool }

// Those `inherited` were lidwatch's children before it began.
test "the job is started again just when no process that may be an earlier copy's is running" (
  inherited: FewProcesses,
  copies: [Adoptions; 4],
  is_restarted: Bool,
) {
  sim.set_max_delay(0ms)
  adopt(inherited, 500)
  Exec.register("job", Script { steps: [:sleep(10.5s)], code: 3, ignores_signals: true })
  for each_copy in copies { Exec.killed_leftovers.answer_next(each_copy.was_forced) }
  (options, last_code) = if is_restarted {
    ("--awake 10s=restart --awake 20.5s=restart --awake 31s=restart --awake 41.5s", 124)
  } else {
    ("--retry 3", 3)
  }

  code = lidwatch_and("{options} job", [], 0s, () => {
    for at, each_copy in copies {
      _ = tasks.sleep(9.75s)
      adopt(each_copy.early, 600 + at * 10)
      _ = tasks.sleep(0.5s)
      adopt(each_copy.late, 700 + at * 10)
      _ = tasks.sleep(0.25s)
    }
  })

  at = copies.find_where(each_copy => each_copy.was_forced and each_copy.late.has(true)) else {
    expect (code, Exec.calls.size) == (last_code, 4) and not printed().contains("processes running")
    return
  }

  named = [0, 1, 2].filter(n => copies[at].late.get(n) == true).map(n => "{700 + at * 10 + n}")
  expect (code, Exec.calls.size) == (if at < 3 { 126 } else { last_code }, at + 1)
  expect printed().count("the job left processes running") == 1
  expect printed().contains("the job left processes running: {named.join(", ")}\n")
}

test "what passes to lidwatch as the tracker dies is never taken for a stranger" {
  Exec.register("flaky", Script { steps: [:sleep(1.5s)], code: 3 })
  Exec.killed_leftovers.answer_next(true)
  Exec.has_ended.answer_next(true)
  code = lidwatch_and("--retry 1 flaky", [], 0.5s, () => adopt([true], 600))
  expect code == 126 and Exec.calls.size == 1
}

test "the job isn't started again if its processes can't be looked for" {
  if each(false, true) {
    Exec.adopt_orphans.answer_next(:failed(:unsupported))
  } else {
    Exec.adopted.answer_next(:ok([]))
    for _ in 0..100 { Exec.adopted.answer_next(:failed(:unsupported)) }
  }

  expect lidwatch("--awake 1m=restart maps") == 126 and Exec.calls.size == 1
  expect printed().contains("its last copy may still be running")
}

test "a run isn't carried on beside a process that its last copy left, until that has gone" {
  arguments = "--resume run --awake 10s=restart flaky"
  code = lidwatch_leaving_a_process(arguments)
  list_process(600)
  for _ in 0..2 { expect lidwatch(arguments) == 126 }

  expect code == 126 and Exec.calls.size == 1
  expect printed().ends_with("the job left processes running: 600\n")

  match each("ended", "is a zombie", "is from another boot") {
    "ended" => io.remove_tree("/proc/600")
    "is a zombie" => list_process(600, "Z")
    else => boot()
  }

  expect lidwatch(arguments) == 0 and start_numbers() == ["1", "2"]
}

test "a run isn't carried on while its last tracker is there, and only the job's are named" {
  cut_off_a_tracked_job()
  list_process(701, parent: 699)
  expect timed("--resume run maps") == (126, 2s)
  expect printed().ends_with("the job left processes running: 701\n")

  // The tracker has given up on it.
  io.remove_tree("/proc/699")
  list_process(701)
  expect lidwatch("--resume run maps") == 126 and Exec.calls.size == 1
}

test "a run is carried on as soon as its last tracker has gone" {
  cut_off_a_tracked_job()
  code = lidwatch_and("--resume run maps", [], 1s, () => {
    if Exec.calls.size == 1 { list_process(699, "Z") }
  })

  expect code == 0 and Exec.calls.size == 2 and not printed().contains("the job left")
}

test "a later process with an ID from the record is a stranger, and so are its group and children" {
  cut_off_a_tracked_job()
  io.remove_tree("/proc/699")
  id = each(699, 700)
  list_process(id, group: id, start_time: 101)
  list_process(701, parent: id, group: id, start_time: 102)
  expect lidwatch("--resume run maps") == 0 and not printed().contains("the job left")
}

test "a process is known for the job's by its variable, even if no trace of it was saved" {
  cut_off("maps", 1s)
  file = io.real_path("run")
  expect Exec.start_settings[0].env.any(set => set.name == "LIDWATCH_RESUME" and set.value == file)
  (variable, code) = each<(Text, u8)>(
    ("LIDWATCH_RESUME={file}", 126),
    ("LIDWATCH_RESUME={file}2", 0),
    ("OLD_LIDWATCH_RESUME={file}", 0),
  )

  list_process(701)
  Fs.write_file("/proc/701/environ", "HOME=/\0{variable}\0")
  expect lidwatch("--resume run maps") == code
}
