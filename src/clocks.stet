// The system's three clocks, and what it means when they disagree.
//
//                   while asleep   when the date is set
//   running clock   stands still   isn't affected          CLOCK_MONOTONIC
//   uptime          goes on        isn't affected          CLOCK_BOOTTIME
//   calendar        goes on        jumps                   CLOCK_REALTIME
import io
import unix

// The kernel counts nanoseconds in 63 bits, which is under 300 years.
pub type SinceBoot = Duration where 0s <= it <= 2_628_000h

// A run that was carried on may have begun before the clocks did.
pub type ClockTime = Duration where -2_628_000h <= it <= 2_628_000h

pub data Reading { running: ClockTime, uptime: ClockTime, calendar: Moment }

// The clocks are read one after another, but within this time.
const max_spread = 10ms

// The shortest sleep or correction that's noticed. It's well above `max_spread`, so that reading
// the clocks slowly can't look like either.
pub const resolution = 100ms

fn read_uptime() -> SinceBoot { Process.read_clock(:since_boot) / 1000 * 1us }

// The lid may close between two clocks, and a reading that mixed both sides of a sleep would look
// like a correction. The uptime counts every kind of delay, so it's read before and after.
pub fn read() -> Reading {
  loop {
    reading = Reading {
      uptime: read_uptime(),
      running: Clock.monotonic_micros() * 1us,
      calendar: Clock.now(),
    }

    if read_uptime() - reading.uptime <= max_spread { return reading }
  }
}

// Returns a name for this boot. The running clock and the uptime start again at the next.
pub fn boot() -> Text { io.read_text("/proc/sys/kernel/random/boot_id") }

// The kernel never turns these two clocks back, until the next boot.
pub fn Reading.follows(self, earlier: Reading) -> Bool {
  @running >= earlier.running and @uptime >= earlier.uptime
}

pub fn Reading.awake_since(self, earlier: Reading) -> Duration { @running - earlier.running }
pub fn Reading.elapsed_since(self, earlier: Reading) -> Duration { @uptime - earlier.uptime }

// Returns how long the laptop slept, if it did.
pub fn Reading.sleep_since(self, earlier: Reading) -> Duration? {
  unseen = @elapsed_since(earlier) - @awake_since(earlier)
  if unseen >= resolution { unseen } else { none }
}

// Returns how far the calendar was set forward, if it was set. Backward is negative.
pub fn Reading.correction_since(self, earlier: Reading) -> Duration? {
  jump = (@calendar - earlier.calendar) - @elapsed_since(earlier)
  if jump.abs() >= resolution { jump } else { none }
}

// Whatever mix of work, sleep and corrections lies between two readings, each is told apart.
pub proof fn sleep_is_told_from_a_correction(
  before: Reading,
  after: Reading,
  awake: SinceBoot,
  asleep: SinceBoot,
  set_by: Duration,
) {
  require after.running == before.running + awake
  require after.uptime == before.uptime + awake + asleep
  require (after.calendar - before.calendar).micros()
    == awake.micros() + asleep.micros() + set_by.micros()

  claim after.sleep_since(before) == if asleep >= 100ms { some(asleep) } else { none }
  claim after.correction_since(before) == if set_by.abs() >= 100ms { some(set_by) } else { none }
}
