// Plays one of the model's stories on the real main, and compares the two runs.
import exec { Script }
import io
import sim
import tasks
import unix { Process }
import ../main {
  Incident, boot, lidwatch, play, printed, start_numbers, stay_off, timed, what_happened,
}
import ../model { Behavior, Cut, GivenRule, Story }

with main

fn script_of(behavior: Behavior) -> Script {
  (lasts, code) = behavior.own_end()
  Script { steps: [:sleep(lasts * 1ms)], code, ignores_signals: behavior.is_stubborn }
}

// Schedules the story's signals that come after the awake time `from`, and returns its incidents.
fn take_up(story: Story, from: Int) -> List<Incident> {
  for (at, request) in story.arrivals() {
    if at > from { Signals.after((at - from) * 1ms, request.signal) }
  }

  var incidents = List<Incident>()
  for at, second in story.seconds {
    (slept, jump) = second.shifts()
    time = at * 1s + 0.5s - from * 1ms
    if time > 0s {
      incidents.push(Incident { at: time, asleep: slept * 1s, set_by: jump * 1s })
    }
  }

  incidents
}

fn retry_option(retries: Int) -> Text {
  if retries == 0 { "" } else { "--retry {retries}" }
}

// A test can't kill lidwatch, so it ends that by a signal, and then puts the record back.
fn play_until_the_cut(arguments: Str, story: Story, turn: model.Turn) {
  sim.set_max_delay(0ms)
  incidents = take_up(story, turn.from)
  lasts = (turn.to - turn.from) * 1ms

  // The fake doesn't wake a wait that began before its signal was scheduled.
  Signals.after(lasts + 1ms, :term)
  _ = tasks.all(
    () => lidwatch("{retry_option(turn.retries)} {arguments}"),
    () => {
      _ = tasks.race(() => play(incidents), () => tasks.sleep(lasts))
      left = io.read("run") catch e { panic("{e}") }
      stay_off(5s)
      Fs.write_file("run", left)
    },
  )

  Signals.timed = []
  Signals.scheduled = []
  Stderr.bytes = []
  (slept, jump) = turn.cut.meanwhile.shifts()
  Process.time_asleep += slept * 1s
  Clock.ms += (slept + jump) * 1000
  if turn.cut.boots { boot() }
}

pub fn expect_to_agree_with_the_model(take story: Story, cuts: [Cut] = []) {
  // This rule makes sure that the run ends.
  story.rules.push(GivenRule { kind: :awake, seconds: 50, strength: 3 })

  Exec.register("job", script_of(model.tireless))
  for behavior in story.copies {
    Exec.register_once("job", script_of(behavior))
    Exec.killed_leftovers.answer_next(behavior.leaves_helpers)
  }

  expected = story.expected(cuts)
  resume = if cuts.is_empty() { "" } else { "--resume run" }
  arguments = "{resume} {story.rules.map(rule => rule.argument()).join(" ")} --grace 3s job"
  for turn in expected.turns { play_until_the_cut(arguments, story, turn) }
  expect timed(
    "{retry_option(expected.last_retries)} {arguments}",
    take_up(story, expected.last_from),
  ) == (expected.ending.code, (expected.awake - expected.last_from) * 1ms)
  expect start_numbers() == List.filled_by(expected.starts, at => "{at + 1}")
  expect Exec.calls.size == expected.starts

  // The job gets more signals where a test stands in for a power cut, but they aren't in the
  // report.
  if cuts.is_empty() { expect Exec.signals == expected.signals }

  report = printed().lines().map(line => copy line)
  expect report[1] == "Result:  {expected.ending.words}"
  expect report[5..].map(row => what_happened(row)) == expected.lines
}
