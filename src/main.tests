import exec { Orphan, Script }
import io
import sim
import system
import tasks
import unix
import ./model { Behavior, Cut, GivenRule, Interrupt, Interrupts, Second, Story, Work }

with main

test "the job gets its own options, and its exit code is passed on" {
  Exec.register("maps", Script { steps: [:sleep(1m)], code: 3 })
  expect lidwatch("--grace 1s maps --grace north") == 3
  expect Exec.calls == [["maps", "--grace", "north"]]
}

test "a job that can't be started has the shell's exit codes" {
  Exec.register("notes", Script { runnable: false })
  expect lidwatch("notes") == 126
  expect lidwatch("absent") == 127
  expect printed().contains("Result:  the job couldn't be started: no such program")
}

test "a wrong command line starts nothing" {
  expect lidwatch(
    each(
      "",
      "--grace 0s maps",
      "--grace soon maps",
      "--awake 0s maps",
      "--awake=-1h maps",
      "--awake 5 maps",
      "--elapsed 1h= maps",
      "--elapsed 1h=pause maps",
      "--after-sleep 1h maps",
      "--refresh-signal kill maps",
    )
  ) == 125
  expect Exec.calls.is_empty()
}

test "every save has the syncs that slow_save aims at" {
  expect lidwatch("{each("--report", "--resume")} file maps") == 0
  expect Disk.sync_yielding.calls.size == Disk.draft.calls.size * Sync.all.size
}

test "a calendar limit that has passed, or an unknown time zone, starts nothing" {
  expect lidwatch("--calendar 2027-01-07T07:00 maps") == 125
  expect Log.lines
    == ["lidwatch: --calendar 2027-01-07T07:00 has already passed: it's 2027-01-07 08:00:00 UTC"]
  Env.vars["TZ"] = "Nowhere/Steppe"
  expect lidwatch("--calendar 09:00 maps") == 125
  expect Exec.calls.is_empty()
}

// The job "flaky" fails after 10.5s, and process 600 passes to lidwatch just before that's seen.
fn lidwatch_leaving_a_process(arguments: Str, code: Int = 3, was_forced: Bool = true) -> u8 {
  sim.set_max_delay(0ms)
  Exec.register("flaky", Script {})
  Exec.register_once("flaky", Script { steps: [:sleep(10.5s)], code, ignores_signals: true })
  Exec.killed_leftovers.answer_next(was_forced)
  lidwatch_and(arguments, [], 10.25s, () => adopt([true], 600))
}

test "a job isn't retried beside a new orphan if its end may be its tracker's" {
  if each(false, true) { Exec.wait.answer_next(:killed(each(4, 6, 7, 9, 11))) }
  code = lidwatch_leaving_a_process("--retry 2 flaky", each(101, 102), was_forced: false)
  expect code == 126 and Exec.calls.size == 1
}

test "a job isn't retried beside a process that it left" {
  expect lidwatch_leaving_a_process("--retry 2 flaky") == 126 and Exec.calls.size == 1
}

// Each Bool is a process, and says whether it's still running.
type FewProcesses = List<Bool> where it.size <= 3

// What passes to lidwatch while one copy of the job runs. Those that come `early` can only be
// strangers, and so can those that come `late`, with its end, unless that `was_forced`.
data Adoptions { early: FewProcesses, late: FewProcesses, was_forced: Bool }

fn adopt(processes: [Bool], first_pid: Int) {
  for at, is_running in processes {
    Exec.orphans.push(Orphan { pid: first_pid + at, is_running, ignores_signals: true })
  }
}

// Those `inherited` were lidwatch's children before it began.
test "the job is started again just when no process that may be an earlier copy's is running" (
  inherited: FewProcesses,
  copies: [Adoptions; 4],
  is_restarted: Bool,
) {
  sim.set_max_delay(0ms)
  adopt(inherited, 500)
  Exec.register("job", Script { steps: [:sleep(10.5s)], code: 3, ignores_signals: true })
  for each_copy in copies { Exec.killed_leftovers.answer_next(each_copy.was_forced) }
  (options, last_code) = if is_restarted {
    ("--awake 10s=restart --awake 20.5s=restart --awake 31s=restart --awake 41.5s", 124)
  } else {
    ("--retry 3", 3)
  }

  code = lidwatch_and("{options} job", [], 0s, () => {
    for at, each_copy in copies {
      _ = tasks.sleep(9.75s)
      adopt(each_copy.early, 600 + at * 10)
      _ = tasks.sleep(0.5s)
      adopt(each_copy.late, 700 + at * 10)
      _ = tasks.sleep(0.25s)
    }
  })

  at = copies.find_where(each_copy => each_copy.was_forced and each_copy.late.has(true)) else {
    expect (code, Exec.calls.size) == (last_code, 4) and not printed().contains("processes running")
    return
  }

  named = [0, 1, 2].filter(n => copies[at].late.get(n) == true).map(n => "{700 + at * 10 + n}")
  expect (code, Exec.calls.size) == (if at < 3 { 126 } else { last_code }, at + 1)
  expect printed().count("the job left processes running") == 1
  expect printed().contains("the job left processes running: {named.join(", ")}\n")
}

test "what passes to lidwatch as the tracker dies is never taken for a stranger" {
  Exec.register("flaky", Script { steps: [:sleep(1.5s)], code: 3 })
  Exec.killed_leftovers.answer_next(true)
  Exec.has_ended.answer_next(true)
  code = lidwatch_and("--retry 1 flaky", [], 0.5s, () => adopt([true], 600))
  expect code == 126 and Exec.calls.size == 1
}

test "the job isn't started again if its processes can't be looked for" {
  if each(false, true) {
    Exec.adopt_orphans.answer_next(:failed(:unsupported))
  } else {
    Exec.adopted.answer_next(:ok([]))
    for _ in 0..100 { Exec.adopted.answer_next(:failed(:unsupported)) }
  }

  expect lidwatch("--awake 1m=restart maps") == 126 and Exec.calls.size == 1
  expect printed().contains("its last copy may still be running")
}

// Puts a process in /proc.
fn list_process(
  pid: Int,
  state: Str = "S",
  parent: Int = 1,
  group: Int = 9,
  threads: Int = 1,
  start_time: Int = 100,
) {
  fields = "{state} {parent} {group} {"0 ".repeat(14)}{threads} 0 {start_time} 0"
  Fs.write_file("/proc/{pid}/stat", "{pid} (a) b) {fields}\n")
}

test "a run isn't carried on beside a process that its last copy left, until that has gone" {
  arguments = "--resume run --awake 10s=restart flaky"
  code = lidwatch_leaving_a_process(arguments)
  list_process(600)
  for _ in 0..2 { expect lidwatch(arguments) == 126 }

  expect code == 126 and Exec.calls.size == 1
  expect printed().ends_with("the job left processes running: 600\n")

  match each("ended", "is a zombie", "is from another boot") {
    "ended" => io.remove_tree("/proc/600")
    "is a zombie" => list_process(600, "Z")
    else => boot()
  }

  expect lidwatch(arguments) == 0 and start_numbers() == ["1", "2"]
}

// Leaves a record in which the job's first process is 700, and its tracker is 699.
fn cut_off_a_tracked_job() {
  list_process(699, group: 699)
  list_process(700, parent: 699, group: 700)
  Exec.pid.answer_next(700)
  cut_off("maps", 1s)
  io.remove_tree("/proc/700")
}

test "a run isn't carried on while its last tracker is there, and only the job's are named" {
  cut_off_a_tracked_job()
  list_process(701, parent: 699)
  expect timed("--resume run maps") == (126, 2s)
  expect printed().ends_with("the job left processes running: 701\n")

  // The tracker has given up on it.
  io.remove_tree("/proc/699")
  list_process(701)
  expect lidwatch("--resume run maps") == 126 and Exec.calls.size == 1
}

test "a run is carried on as soon as its last tracker has gone" {
  cut_off_a_tracked_job()
  code = lidwatch_and("--resume run maps", [], 1s, () => {
    if Exec.calls.size == 1 { list_process(699, "Z") }
  })

  expect code == 0 and Exec.calls.size == 2 and not printed().contains("the job left")
}

test "a later process with an ID from the record is a stranger, and so are its group and children" {
  cut_off_a_tracked_job()
  io.remove_tree("/proc/699")
  id = each(699, 700)
  list_process(id, group: id, start_time: 101)
  list_process(701, parent: id, group: id, start_time: 102)
  expect lidwatch("--resume run maps") == 0 and not printed().contains("the job left")
}

test "a process is known for the job's by its variable, even if no trace of it was saved" {
  cut_off("maps", 1s)
  file = io.real_path("run")
  expect Exec.start_settings[0].env.any(set => set.name == "LIDWATCH_RESUME" and set.value == file)
  (variable, code) = each<(Text, u8)>(
    ("LIDWATCH_RESUME={file}", 126),
    ("LIDWATCH_RESUME={file}2", 0),
    ("OLD_LIDWATCH_RESUME={file}", 0),
  )

  list_process(701)
  Fs.write_file("/proc/701/environ", "HOME=/\0{variable}\0")
  expect lidwatch("--resume run maps") == code
}

fn script_of(behavior: Behavior) -> Script {
  (lasts, code) = behavior.own_end()
  Script { steps: [:sleep(lasts * 1ms)], code, ignores_signals: behavior.is_stubborn }
}

// Schedules the story's signals that come after the awake time `from`, and returns its incidents.
fn take_up(story: Story, from: Int) -> List<Incident> {
  for (at, request) in story.arrivals() {
    if at > from { Signals.after((at - from) * 1ms, request.signal) }
  }

  var incidents = List<Incident>()
  for at, second in story.seconds {
    (slept, jump) = second.shifts()
    time = at * 1s + 0.5s - from * 1ms
    if time > 0s {
      incidents.push(Incident { at: time, asleep: slept * 1s, set_by: jump * 1s })
    }
  }

  incidents
}

fn retry_option(retries: Int) -> Text {
  if retries == 0 { "" } else { "--retry {retries}" }
}

// A test can't kill lidwatch, so it ends that by a signal, and then puts the record back.
fn play_until_the_cut(arguments: Str, story: Story, turn: model.Turn) {
  sim.set_max_delay(0ms)
  incidents = take_up(story, turn.from)
  lasts = (turn.to - turn.from) * 1ms

  // The fake doesn't wake a wait that began before its signal was scheduled.
  Signals.after(lasts + 1ms, :term)
  _ = tasks.all(
    () => lidwatch("{retry_option(turn.retries)} {arguments}"),
    () => {
      _ = tasks.race(() => play(incidents), () => tasks.sleep(lasts))
      left = io.read("run") catch e { panic("{e}") }
      stay_off(5s)
      Fs.write_file("run", left)
    },
  )

  Signals.timed = []
  Signals.scheduled = []
  Stderr.bytes = []
  (slept, jump) = turn.cut.meanwhile.shifts()
  Process.time_asleep += slept * 1s
  Clock.ms += (slept + jump) * 1000
  if turn.cut.boots { boot() }
}

fn expect_to_agree_with_the_model(take story: Story, cuts: [Cut] = []) {
  // This rule makes sure that the run ends.
  story.rules.push(GivenRule { kind: :awake, seconds: 50, strength: 3 })

  Exec.register("job", script_of(model.tireless))
  for behavior in story.copies {
    Exec.register_once("job", script_of(behavior))
    Exec.killed_leftovers.answer_next(behavior.leaves_helpers)
  }

  expected = story.expected(cuts)
  resume = if cuts.is_empty() { "" } else { "--resume run" }
  arguments = "{resume} {story.rules.map(rule => rule.argument()).join(" ")} --grace 3s job"
  for turn in expected.turns { play_until_the_cut(arguments, story, turn) }
  expect timed(
    "{retry_option(expected.last_retries)} {arguments}",
    take_up(story, expected.last_from),
  ) == (expected.ending.code, (expected.awake - expected.last_from) * 1ms)
  expect start_numbers() == List.filled_by(expected.starts, at => "{at + 1}")
  expect Exec.calls.size == expected.starts

  // The job gets more signals where a test stands in for a power cut, but they aren't in the
  // report.
  if cuts.is_empty() { expect Exec.signals == expected.signals }

  report = printed().lines().map(line => copy line)
  expect report[1] == "Result:  {expected.ending.words}"
  expect report[5..].map(row => what_happened(row)) == expected.lines
}

// With nothing to cut them short, these runs are the longest.
test "a whole run of a job that won't quit agrees with the model" (
  rules: List<GivenRule>,
  seconds: List<Second>,
) {
  expect_to_agree_with_the_model(Story { rules, seconds })
}

test "a whole run of any job agrees with the model" (
  rules: List<GivenRule>,
  seconds: List<Second>,
  copies: List<Behavior>,
) {
  expect_to_agree_with_the_model(Story { rules, seconds, copies })
}

test "a whole run that may be interrupted agrees with the model" (story: Story) {
  expect_to_agree_with_the_model(story)
}

type Cuts = List<Cut> where 1 <= it.size <= 4

test "a run that's cut off and carried on agrees with the model" (story: Story, cuts: Cuts) {
  expect_to_agree_with_the_model(story, cuts)
}

// With few rules and a job that won't quit, most of these cuts find the run unfinished.
test "a long run that's cut off and carried on agrees with the model" (
  rule: GivenRule,
  seconds: List<Second>,
  cuts: Cuts,
) {
  expect_to_agree_with_the_model(Story { rules: [rule], seconds }, cuts)
}

// Here every copy fails, so that the retries can run out and the cuts can come between them.
test "a failing run that's cut off and carried on agrees with the model" (
  rule: GivenRule,
  seconds: List<Second>,
  retries: model.FewRetries,
  lasts: model.Soon,
  is_shut_down: Bool,
  cuts: Cuts,
) {
  work: Work = if is_shut_down { :shut_down_after(lasts) } else { :fails_after(lasts) }
  copies = List.filled(12, Behavior { work, is_stubborn: false })
  expect_to_agree_with_the_model(Story { rules: [rule], seconds, copies, retries }, cuts)
}

test "every way to meet a job on waking agrees with the model" {
  work = each<Work>(:succeeds_after(1), :fails_after(1), :succeeds_after(3), :endless)
  first = Behavior { work, is_stubborn: each(false, true) }
  rules = [0, 1, 2, 3]
    .filter(_ => each(false, true))
    .map(strength => GivenRule { kind: :after_sleep, seconds: 5, strength })
  interrupts = each<Interrupts>([], [Interrupt { second: 1, request: :ctrl_c }])
  copies: List<Behavior> = [first, Behavior { work: :succeeds_after(0), is_stubborn: false }]
  retries = each(0, 1)
  expect_to_agree_with_the_model(Story {
    rules,
    seconds: [:quiet, :sleep(5)],
    copies,
    interrupts,
    retries,
  })
}
