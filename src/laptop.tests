// Readings of an imaginary laptop's clocks, for the other tests.
import time
import ./clocks { Reading }

pub fn utc(text: Str) -> Moment { time.parse("{text}Z") else panic("{text} isn't a time") }

// The laptop has slept before, so its clocks already differ.
pub fn morning() -> Reading {
  Reading { running: 5h, uptime: 70h, calendar: utc("2027-01-07T08:00:00") }
}

pub fn after(
  from: Reading,
  awake: Duration = 0s,
  asleep: Duration = 0s,
  set_by: Duration = 0s,
) -> Reading {
  Reading {
    running: from.running + awake,
    uptime: from.uptime + awake + asleep,
    calendar: from.calendar + awake + asleep + set_by,
  }
}

// The clocks have started again, and the calendar has `moved` forward since `from`.
pub fn after_a_boot(from: Reading, moved: Duration = 0s) -> Reading {
  Reading { running: 20s, uptime: 20s, calendar: from.calendar + moved }
}
