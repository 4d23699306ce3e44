// A model of a whole run, written from SPEC.md, README.md and NOTES.md. It shares no code with the
// program. Its times are milliseconds of awake time, and the job has 3 seconds of grace.
//
// Sleeps, signals and the job's own end each come at their own part of a second, so that the order
// of two things is never left to chance. The last two come between a sleep and the next whole
// second, so they're often the first thing that lidwatch sees on waking.
import unix

pub type Kind = awake | elapsed | calendar | after_sleep
pub type Seconds = Int where 1 <= it <= 50
pub type Strength = Int where 0 <= it <= 3
pub type Jump = Int where -60 <= it <= 60
pub data GivenRule { kind: Kind, seconds: Seconds, strength: Strength }

const action_words = ["continue", "refresh", "restart", "stop"]

pub fn GivenRule.argument(self) -> Text {
  when = if @kind is :calendar { "08:00:{@seconds.zero_pad(2)}" } else { "{@seconds}s" }
  "--{@kind.name.replace("_", "-")} {when}={action_words[@strength]}"
}

fn GivenRule.reason(self) -> Text {
  match @kind {
    :awake | :elapsed => "the {@kind.name} limit of {@seconds}s passed"
    :calendar => "the calendar limit of 2027-01-07 08:00:{@seconds.zero_pad(2)} UTC passed"
    :after_sleep => "the laptop slept for {@seconds}s or more"
  }
}

// What happens to the laptop halfway through a second.
pub type Second = quiet | sleep(Seconds) | set_calendar(Jump) | both(Seconds, Jump)

// Returns the seconds slept, and the seconds by which the calendar was set forward.
pub fn Second.shifts(self) -> (Int, Int) {
  match self {
    :quiet => (0, 0)
    :sleep(slept) => (slept, 0)
    :set_calendar(jump) => (0, jump)
    :both(slept, jump) => (slept, jump)
  }
}

pub type Soon = Int where 0 <= it <= 7
pub type Work = succeeds_after(Soon) | fails_after(Soon) | shut_down_after(Soon) | endless

// How one copy of the job behaves. A stubborn one ignores every signal but SIGKILL, and any other
// dies of the first that it gets. The time that it takes includes any wait for its helpers.
pub data Behavior { work: Work, is_stubborn: Bool, leaves_helpers: Bool = false }

pub const tireless = Behavior { work: :endless, is_stubborn: true }

// Returns how long it takes if it's left alone, and its exit code.
pub fn Behavior.own_end(self) -> (Int, u8) {
  match @work {
    :succeeds_after(seconds) => (seconds * 1000 + 701, 0)
    :fails_after(seconds) => (seconds * 1000 + 701, 3)
    :shut_down_after(seconds) => (seconds * 1000 + 701, 143)
    :endless => (300_000, 0)
  }
}

pub table Request | signal: unix.SignalKind | code: u8 {
  ctrl_c          | :int                    | 130
  terminate       | :term                   | 143
  hang_up         | :hup                    | 129
  quit            | :quit                   | 131
}

pub data Interrupt { second: Soon, request: Request }
pub type Interrupts = List<Interrupt> where it.size <= 2

pub type FewRetries = Int where 0 <= it <= 3

// Any copies of the job after those in `copies` are tireless.
pub data Story {
  rules: List<GivenRule>,
  seconds: List<Second>,
  copies: List<Behavior> = [],
  interrupts: Interrupts = [],
  retries: FewRetries = 0,
}

pub fn Story.arrivals(self) -> List<(Int, Request)> {
  var arrivals = List<(Int, Request)>()
  for at, interrupt in @interrupts {
    arrivals.push((interrupt.second * 1000 + 750 + at * 100, interrupt.request))
  }

  arrivals
}

// What the job ends with, or the run: an exit code, and the report's words for it.
pub data Ending { code: u8, words: Text }

// `lines` is the report's last column, without the lengths of the awake stretches and times off.
// After the `turns` that are cut off, the last lidwatch takes up the run at the awake time
// `last_from`, and allows `last_retries`.
pub data Expected {
  ending: Ending,
  turns: List<Turn>,
  last_from: Int,
  last_retries: Int,
  awake: Int,
  starts: Int,
  signals: List<unix.SignalKind>,
  lines: List<Text>,
}

type Run {
  story: Story,
  pending: List<GivenRule>,
  retries_allowed: Int,
  retries_used: Int = 0,
  awake: Int = 0,
  elapsed: Int = 0,
  calendar: Int = 0,
  starts: Int = 0,
  signals: List<unix.SignalKind> = [],
  lines: List<Text> = ["awake"],
  is_stubborn: Bool = false,
  leaves_helpers: Bool = false,
  job_ends_at: Int = 0,
  job_ending: Ending = Ending { code: 0, words: "" },
  asked_at: Int? = none,
  stopping: Ending? = none,
  // What the run gives from then on, once it's finished for good.
  finished: Ending? = none,
}

fn Run.start_job(edit self) {
  behavior = @story.copies.get(@starts) else tireless
  (lasts, code) = behavior.own_end()
  @starts += 1
  @is_stubborn = behavior.is_stubborn
  @leaves_helpers = behavior.leaves_helpers
  @job_ends_at = @awake + lasts
  @job_ending = Ending { code, words: "the job exited with code {code}" }
  @asked_at = none
  @lines.push("started the job")
}

fn Run.send(edit self, signal: unix.SignalKind) {
  @signals.push(signal)
  @lines.push("sent the job {name_of(signal)}")
  if signal is :kill or not @is_stubborn {
    @job_ends_at = @awake
    words = "the job was ended by {name_of(signal)}"
    @job_ending = Ending { code: u8(128 + signal.number), words }
  }
}

fn name_of(signal: unix.SignalKind) -> Text { "SIG{signal.name.upper_ascii()}" }

// It's none for a sleep rule.
fn Run.time_left(self, rule: GivenRule) -> Int? {
  match rule.kind {
    :awake => rule.seconds * 1000 - @awake
    :elapsed => rule.seconds * 1000 - @elapsed
    :calendar => rule.seconds * 1000 - @calendar
    :after_sleep => none
  }
}

fn Run.next_look(self) -> Int {
  var times: List<Int> = [@awake + 1000, @job_ends_at]
  times.extend(@pending.filter_map(rule => @time_left(rule).map(left => @awake + left)))
  times.extend(@story.arrivals().map(((at, _)) => at).filter(at => at > @awake))
  if @asked_at is some(asked) { times.push(asked + 3000) }
  times.min() else panic("the list isn't empty")
}

// Moves the clocks on to that time, and returns the rules that came due.
fn Run.pass_until(edit self, time: Int) -> List<GivenRule> {
  second = (@awake + 500) / 1000
  happening = if second * 1000 + 500 < time { @story.seconds.get(second) } else { none }
  (slept, jump) = (happening else Second.quiet).shifts()
  @elapsed += time - @awake + slept * 1000
  @calendar += time - @awake + (slept + jump) * 1000
  @awake = time

  if slept > 0 { @lines.extend(["asleep for {slept}s", "awake"]) }
  @note_correction(jump)
  @take_due(slept)
}

fn Run.note_correction(edit self, jump: Int) {
  if jump == 0 { return }
  parts = [(jump.abs() / 60, "m"), (jump.abs() % 60, "s")].filter(((count, _)) => count > 0)
  length = parts.map(((count, unit)) => "{count}{unit}").join(" ")
  @lines.push("the calendar was set {if jump < 0 { "back" } else { "forward" }} by {length}")
}

fn Run.note_due(edit self, due: [GivenRule], strength: Int) {
  for rule in due {
    mark = if rule.strength < strength { " (outranked)" } else { "" }
    @lines.push("{rule.reason()}: {action_words[rule.strength]}{mark}")
    if rule.strength == 3 {
      stopped = Ending { code: 124, words: "stopped, because {rule.reason()}" }
      @stopping = @stopping else stopped
      @finished = @finished else stopped
    }
  }
}

fn Run.take_due(edit self, slept: Int) -> List<GivenRule> {
  var due = List<GivenRule>(), still_pending = List<GivenRule>()
  for rule in @pending {
    is_due = if @time_left(rule) is some(left) { left <= 0 } else { slept >= rule.seconds }
    if is_due { due.push(rule) }
    if not is_due or rule.kind is :after_sleep { still_pending.push(rule) }
  }

  @pending = still_pending
  due
}

// Returns how the run ends, if it does at the next look.
fn Run.look(edit self) -> Ending? {
  previous = @awake
  due = @pass_until(@next_look())
  request =
    @story.arrivals().first_where(((at, _)) => previous < at <= @awake).map(found => found.1)
  has_ended = @job_ends_at == @awake
  ended_by_itself = has_ended and @asked_at is none and request is none

  var strength = due.map(rule => Int(rule.strength)).max() else 0
  could_retry = ended_by_itself and @job_ending.code != 0 and @retries_used < @retries_allowed
  is_retried = could_retry and strength < 2
  if could_retry {
    strength = max(strength, 2)
  } else if ended_by_itself and (@job_ending.code == 0 or not due.any(rule => rule.strength == 2)) {
    strength = 0
  }

  if @asked_at is not none { strength = max(strength, 2) }
  if @stopping is not none or request is not none { strength = 3 }

  @note_due(due, strength)
  has_succeeded = has_ended and @asked_at is none and @job_ending.code == 0
  is_final = @job_ending.code != 143 or @finished is not none
  if has_succeeded or (ended_by_itself and strength != 2 and is_final) { @finished = @job_ending }

  if request is some(received) {
    words = "lidwatch received {name_of(received.signal)}"
    @lines.push(words)
    @stopping = Ending { code: received.code, words: "stopped, because {words}" }
  }

  if has_ended {
    if @leaves_helpers and @asked_at is none {
      @lines.push("ended the helpers that the job left running")
    }

    @lines.push(@job_ending.words)
    if strength != 2 {
      return if ended_by_itself { @job_ending } else { @stopping }
    }

    if is_retried {
      @retries_used += 1
      @lines.push("the job failed: retry {@retries_used} of {@retries_allowed}")
    }

    @start_job()
  } else if @asked_at is some(asked) {
    if @awake == asked + 3000 { @send(:kill) }
  } else if strength >= 2 {
    @send(:term)
    @signals.push(:cont)
    @asked_at = @awake
  } else if strength == 1 {
    @send(:hup)
  }

  none
}

// The power fails a third of a second after a whole one, `later` seconds into a lidwatch's work, if
// that lasts so long. The next one starts once `meanwhile` has happened, and 5s awake have gone by.
// It's given its own number of `retries`.
pub data Cut { later: Soon, meanwhile: Second, boots: Bool, retries: FewRetries }

// One lidwatch takes up the run at the awake time `from`, and its power fails at `to`.
pub data Turn { from: Int, to: Int, retries: Int, cut: Cut }

// Returns the run as it was last saved, if the power fails at that time.
fn Run.until(take self, time: Int) -> Run {
  var run = self, saved = copy run
  while run.next_look() < time {
    ending = run.look()
    if run.lines != saved.lines { saved = run }
    if ending is not none { break }
  }

  saved
}

fn Run.carry_on(edit self, turn: Turn) {
  var (slept, jump) = turn.cut.meanwhile.shifts()
  for at, second in @story.seconds {
    if @awake < at * 1000 + 500 < turn.to {
      slept += second.shifts().0
      jump += second.shifts().1
    }
  }

  off = turn.to - @awake + (5 + slept) * 1000
  @calendar += off + jump * 1000
  if turn.cut.boots {
    @lines.extend(["off, and the laptop booted", "awake"])
  } else {
    @elapsed += off
    @lines.extend(["off", "awake"])
    @note_correction(jump)
  }

  @stopping = none
  @retries_allowed = turn.cut.retries
  due = @take_due(slept: 0)
  @note_due(due, due.map(rule => Int(rule.strength)).max() else 0)
  if @finished is none { @start_job() }
}

// The story has to have a limit that stops the job.
pub fn Story.expected(self, cuts: [Cut] = []) -> Expected {
  var run = Run {
    story: self,
    pending: @rules.sorted_by(rule => Int(rule.kind)),
    retries_allowed: @retries,
  }

  var turns = List<Turn>()
  run.start_job()
  for cut in cuts {
    turn = Turn {
      from: run.awake,
      to: (run.awake / 1000 + 1 + cut.later) * 1000 + 333,
      retries: run.retries_allowed,
      cut,
    }

    turns.push(turn)
    if run.finished is none { run = run.until(turn.to) }
    if run.finished is none { run.carry_on(turn) }
  }

  last_from = run.awake
  var ending = run.finished
  loop {
    if ending is some(reached) {
      return Expected {
        ending: reached,
        turns,
        last_from,
        last_retries: run.retries_allowed,
        awake: run.awake,
        starts: run.starts,
        signals: run.signals,
        lines: run.lines,
      }
    }

    ending = run.look()
  }
}
