import exec { Orphan, Script }
import io
import sim
import system
import tasks
import unix
import ./model { Behavior, Cut, GivenRule, Interrupt, Interrupts, Second, Story, Work }

with main

test "the job gets its own options, and its exit code is passed on" {
  Exec.register("maps", Script { steps: [:sleep(1m)], code: 3 })
  expect lidwatch("--grace 1s maps --grace north") == 3
  expect Exec.calls == [["maps", "--grace", "north"]]
}

test "a job that can't be started has the shell's exit codes" {
  Exec.register("notes", Script { runnable: false })
  expect lidwatch("notes") == 126
  expect lidwatch("absent") == 127
  expect printed().contains("Result:  the job couldn't be started: no such program")
}

test "a wrong command line starts nothing" {
  expect lidwatch(
    each(
      "",
      "--grace 0s maps",
      "--grace soon maps",
      "--awake 0s maps",
      "--awake=-1h maps",
      "--awake 5 maps",
      "--elapsed 1h= maps",
      "--elapsed 1h=pause maps",
      "--after-sleep 1h maps",
      "--refresh-signal kill maps",
    )
  ) == 125
  expect Exec.calls.is_empty()
}

test "every save has the syncs that slow_save aims at" {
  expect lidwatch("{each("--report", "--resume")} file maps") == 0
  expect Disk.sync_yielding.calls.size == Disk.draft.calls.size * Sync.all.size
}

test "a calendar limit that has passed, or an unknown time zone, starts nothing" {
  expect lidwatch("--calendar 2027-01-07T07:00 maps") == 125
  expect Log.lines
    == ["lidwatch: --calendar 2027-01-07T07:00 has already passed: it's 2027-01-07 08:00:00 UTC"]
  Env.vars["TZ"] = "Nowhere/Steppe"
  expect lidwatch("--calendar 09:00 maps") == 125
  expect Exec.calls.is_empty()
}

fn script_of(behavior: Behavior) -> Script {
  (lasts, code) = behavior.own_end()
  Script { steps: [:sleep(lasts * 1ms)], code, ignores_signals: behavior.is_stubborn }
}

// Schedules the story's signals that come after the awake time `from`, and returns its incidents.
fn take_up(story: Story, from: Int) -> List<Incident> {
  for (at, request) in story.arrivals() {
    if at > from { Signals.after((at - from) * 1ms, request.signal) }
  }

  var incidents = List<Incident>()
  for at, second in story.seconds {
    (slept, jump) = second.shifts()
    time = at * 1s + 0.5s - from * 1ms
    if time > 0s {
      incidents.push(Incident { at: time, asleep: slept * 1s, set_by: jump * 1s })
    }
  }

  incidents
}

fn retry_option(retries: Int) -> Text {
  if retries == 0 { "" } else { "--retry {retries}" }
}

// A test can't kill lidwatch, so it ends that by a signal, and then puts the record back.
fn play_until_the_cut(arguments: Str, story: Story, turn: model.Turn) {
  sim.set_max_delay(0ms)
  incidents = take_up(story, turn.from)
  lasts = (turn.to - turn.from) * 1ms

  // The fake doesn't wake a wait that began before its signal was scheduled.
  Signals.after(lasts + 1ms, :term)
  _ = tasks.all(
    () => lidwatch("{retry_option(turn.retries)} {arguments}"),
    () => {
      _ = tasks.race(() => play(incidents), () => tasks.sleep(lasts))
      left = io.read("run") catch e { panic("{e}") }
      stay_off(5s)
      Fs.write_file("run", left)
    },
  )

  Signals.timed = []
  Signals.scheduled = []
  Stderr.bytes = []
  (slept, jump) = turn.cut.meanwhile.shifts()
  Process.time_asleep += slept * 1s
  Clock.ms += (slept + jump) * 1000
  if turn.cut.boots { boot() }
}

fn expect_to_agree_with_the_model(take story: Story, cuts: [Cut] = []) {
  // This rule makes sure that the run ends.
  story.rules.push(GivenRule { kind: :awake, seconds: 50, strength: 3 })

  Exec.register("job", script_of(model.tireless))
  for behavior in story.copies {
    Exec.register_once("job", script_of(behavior))
    Exec.killed_leftovers.answer_next(behavior.leaves_helpers)
  }

  expected = story.expected(cuts)
  resume = if cuts.is_empty() { "" } else { "--resume run" }
  arguments = "{resume} {story.rules.map(rule => rule.argument()).join(" ")} --grace 3s job"
  for turn in expected.turns { play_until_the_cut(arguments, story, turn) }
  expect timed(
    "{retry_option(expected.last_retries)} {arguments}",
    take_up(story, expected.last_from),
  ) == (expected.ending.code, (expected.awake - expected.last_from) * 1ms)
  expect start_numbers() == List.filled_by(expected.starts, at => "{at + 1}")
  expect Exec.calls.size == expected.starts

  // The job gets more signals where a test stands in for a power cut, but they aren't in the
  // report.
  if cuts.is_empty() { expect Exec.signals == expected.signals }

  report = printed().lines().map(line => copy line)
  expect report[1] == "Result:  {expected.ending.words}"
  expect report[5..].map(row => what_happened(row)) == expected.lines
}

// With nothing to cut them short, these runs are the longest.
test "a whole run of a job that won't quit agrees with the model" (
  rules: List<GivenRule>,
  seconds: List<Second>,
) {
  expect_to_agree_with_the_model(Story { rules, seconds })
}

test "a whole run of any job agrees with the model" (
  rules: List<GivenRule>,
  seconds: List<Second>,
  copies: List<Behavior>,
) {
  expect_to_agree_with_the_model(Story { rules, seconds, copies })
}

test "a whole run that may be interrupted agrees with the model" (story: Story) {
  expect_to_agree_with_the_model(story)
}

type Cuts = List<Cut> where 1 <= it.size <= 4

test "a run that's cut off and carried on agrees with the model" (story: Story, cuts: Cuts) {
  expect_to_agree_with_the_model(story, cuts)
}

// With few rules and a job that won't quit, most of these cuts find the run unfinished.
test "a long run that's cut off and carried on agrees with the model" (
  rule: GivenRule,
  seconds: List<Second>,
  cuts: Cuts,
) {
  expect_to_agree_with_the_model(Story { rules: [rule], seconds }, cuts)
}

// Here every copy fails, so that the retries can run out and the cuts can come between them.
test "a failing run that's cut off and carried on agrees with the model" (
  rule: GivenRule,
  seconds: List<Second>,
  retries: model.FewRetries,
  lasts: model.Soon,
  is_shut_down: Bool,
  cuts: Cuts,
) {
  work: Work = if is_shut_down { :shut_down_after(lasts) } else { :fails_after(lasts) }
  copies = List.filled(12, Behavior { work, is_stubborn: false })
  expect_to_agree_with_the_model(Story { rules: [rule], seconds, copies, retries }, cuts)
}

test "every way to meet a job on waking agrees with the model" {
  work = each<Work>(:succeeds_after(1), :fails_after(1), :succeeds_after(3), :endless)
  first = Behavior { work, is_stubborn: each(false, true) }
  rules = [0, 1, 2, 3]
    .filter(_ => each(false, true))
    .map(strength => GivenRule { kind: :after_sleep, seconds: 5, strength })
  interrupts = each<Interrupts>([], [Interrupt { second: 1, request: :ctrl_c }])
  copies: List<Behavior> = [first, Behavior { work: :succeeds_after(0), is_stubborn: false }]
  retries = each(0, 1)
  expect_to_agree_with_the_model(Story {
    rules,
    seconds: [:quiet, :sleep(5)],
    copies,
    interrupts,
    retries,
  })
}
