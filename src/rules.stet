// The user's limits and sleep rules, when each comes due, and which action wins.
import ./clocks { Reading }

pub table Action | word: Str  | strength: Int {
  carry_on       | "continue" | 0
  refresh        | "refresh"  | 1
  restart        | "restart"  | 2
  stop           | "stop"     | 3
}

// The first three are limits, each on its own clock. `sleep` is any one sleep of at least that
// long.
pub type Trigger = awake(Duration) | elapsed(Duration) | calendar(Moment) | sleep(Duration)

pub data Rule { trigger: Trigger, action: Action }

// How many times a job that failed may be started again, or has been.
pub type Retries = Int where 0 <= it <= 100

// The readings from when the run began, from the last look at the clocks, and from this one.
pub data Progress { start: Reading, previous: Reading, now: Reading }

pub fn Rule.is_due(self, progress: Progress) -> Bool {
  claim result == match @trigger {
    :awake(allowance) => progress.now.running - progress.start.running >= allowance
    :elapsed(allowance) => progress.now.uptime - progress.start.uptime >= allowance
    :calendar(deadline) => progress.now.calendar >= deadline
    :sleep(length) => (progress.now.uptime - progress.now.running)
        - (progress.previous.uptime - progress.previous.running)
      >= max(length, 100ms)
  }

  if @time_left(progress.start, progress.now) is some(left) { return left <= 0s }
  @trigger is :sleep(length)
    and progress.now.sleep_since(progress.previous) is some(slept)
    and slept >= length
}

// Returns how long it is until a limit passes, if the laptop stays awake and nobody sets the date.
// It's none for a sleep rule.
pub fn Rule.time_left(self, start: Reading, now: Reading) -> Duration? {
  match @trigger {
    :awake(allowance) => allowance - now.awake_since(start)
    :elapsed(allowance) => allowance - now.elapsed_since(start)
    :calendar(deadline) => deadline - now.calendar
    :sleep(_) => none
  }
}

// Returns the rules that have come due. A limit passes only once, even if the calendar is set back
// afterward, so it leaves `pending`. A sleep rule stays for the next sleep.
pub fn take_due(edit pending: List<Rule>, progress: Progress) -> List<Rule> {
  claim result == (old pending).filter(rule => rule.is_due(progress))
  claim pending
    == (old pending).filter(rule => rule.trigger is :sleep(_) or not rule.is_due(progress))

  due = pending.filter(rule => rule.is_due(progress))
  pending.retain(rule => rule.trigger is :sleep(_) or not rule.is_due(progress))
  due
}

pub fn strongest(due: [Rule]) -> Rule? {
  claim (result is none) == due.is_empty()
  claim if result is some(chosen) { due.has(chosen) }

  // The order is spelled out here, so that a slip in the table can't change it.
  claim if result is some(chosen) {
    every rule in due {
      match rule.action {
        :stop => chosen.action is :stop
        :restart => chosen.action is :stop | :restart
        :refresh => chosen.action is :stop | :restart | :refresh
        :carry_on => true
      }
    }
  }

  due.max_by(rule => rule.action.strength)
}
