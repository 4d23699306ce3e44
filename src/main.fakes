// A fake laptop, for the tests that run the real main with a fake job and simulated time. They're
// in main.tests and whole_run/. The scripts in test/ use real processes.
import clock { FakeClock }
import exec { FakeExec, FakeStreams, Script, Scripts }
import io
import sim
import sockets { FakeSignals }
import system { Disks, FakeDisk, FakeEnv, FakeLog }
import tasks
import unix { FakeProcess, FakeStderr }

fn jobs() -> FakeExec {
  var fake = FakeExec.new()
  fake.register("maps", Script { steps: [:sleep(5m)] })
  fake.register("stubborn", Script { steps: [:sleep(5m)], ignores_signals: true })
  fake
}

const boot_file = "/proc/sys/kernel/random/boot_id"

fn disk() -> FakeDisk {
  var fake = FakeDisk.new()
  fake.write_file(boot_file, "first\n")
  fake
}

with Env = FakeEnv { vars: Map.of_pairs([("TZ", "UTC")]), arguments: [] },
  Fs, Disk, Disks, FileInfo, FileControl = disk(),
  Exec, Scripts = jobs(),
  Clock = FakeClock { ms: 1_799_308_800_000 },  // 2027-01-07 08:00 UTC
  Process = FakeProcess.new(),
  Signals = FakeSignals.new(),
  Net = FakeStreams.new(),
  Stderr = FakeStderr.new(),
  Log = FakeLog.new()

// Something that happens to the laptop, once it has been awake for `at`.
pub data Incident { at: Duration, asleep: Duration = 0s, set_by: Duration = 0s }

pub fn play(incidents: [Incident]) {
  began = Clock.monotonic()
  for incident in incidents {
    if tasks.sleep(incident.at - (Clock.monotonic() - began)) is not :woke { return }
    Process.time_asleep += incident.asleep
    Clock.ms += (incident.asleep + incident.set_by).ms()
  }

  _ = tasks.sleep(forever)
}

pub fn lidwatch(arguments: Str, incidents: [Incident] = []) -> u8 {
  Env.arguments = arguments.words().map(word => copy word)
  tasks.cancel_when(() => main(), () => play(incidents))
}

// Runs lidwatch with the arguments that the test has put in `Env.arguments`.
pub fn lidwatch_as_set_up() -> u8 { main() }

// Returns the exit code, and how long the laptop was awake during the run. So that this is exact,
// calls of the fakes take no time.
pub fn timed(arguments: Str, incidents: [Incident] = []) -> (u8, Duration) {
  sim.set_max_delay(0ms)
  began = Clock.monotonic()
  code = lidwatch(arguments, incidents)
  (code, Clock.monotonic() - began)
}

// Runs lidwatch, and does something else once the laptop has been awake for `time`.
pub fn lidwatch_and(
  arguments: Str,
  incidents: [Incident],
  time: Duration,
  meanwhile: concurrent fn(),
) -> u8 {
  tasks.all(
    () => lidwatch(arguments, incidents),
    () => {
      _ = tasks.sleep(time)
      meanwhile()
    },
  ).0
}

// Runs lidwatch with the record "run", and then puts back what that held after `time` awake, as if
// the power had failed then. The clocks have gone on until the run's end.
pub fn cut_off(arguments: Str, time: Duration, incidents: [Incident] = []) {
  sim.set_max_delay(0ms)
  _ = lidwatch_and("--resume run {arguments}", incidents, time, () => {
    Fs.files["cut"] = Fs.files["run"]
  })

  io.save("run", io.read("cut"))
  Stderr.bytes = []
}

// Lidwatch isn't running for this long, while the laptop is awake.
pub fn stay_off(time: Duration) { _ = tasks.sleep(time) }

// The clocks of the fakes go on, so only the boot's name shows that they can't be trusted.
pub fn boot(calendar_moved: Duration = 0s) {
  Fs.write_file(boot_file, io.read_text(boot_file) + "again\n")
  Clock.ms += calendar_moved.ms()
}

pub fn printed() -> Text { Stderr.bytes.utf8_lossy() }

// Returns what's in the file for `--report report`.
pub fn saved() -> Text { io.read_text("report") }

// Returns a row's last column, without the length of an awake stretch or a time off.
pub fn what_happened(row: Str) -> Text {
  what = (row.cut_text(" UTC  ").1 else panic("{row} has no date")).trim()
  if what.starts_with("off,") { return copy what.cut(':').0 }
  if what.starts_with("off for") { return "off" }
  if what.starts_with("awake for") { "awake" } else { copy what }
}

// Returns what each copy of the job found in LIDWATCH_START.
pub fn start_numbers() -> List<Text> {
  Exec.start_settings
    .flat_map(start => start.env.filter(given => given.name == "LIDWATCH_START"))
    .map(given => given.value)
}

// A save syncs the file's contents, and then its name.
pub type Sync = contents | name

// A run's saves of one file are numbered in turn. Number 0 comes before the job starts.
pub const save_after_the_start = 1

// Returns the fault for `simulate` that holds up that save for `delay`.
pub fn slow_save(number: Int, delay: Duration, sync: Sync = :contents) -> Text {
  "slow(Disk.sync_yielding, {number * Sync.all.size + Int(sync) + 1}, {delay})"
}
