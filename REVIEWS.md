# Reviews

## 2027-01-07, at 6ffe016

Two bugs, both seen in the built program.

### 1. A process that was never the job's blocks a retry, a restart and carrying on

A boot script starts something that later leaves a daemon, as a dialer might, and then execs
lidwatch:

    sh -c '(sleep 0.5; sleep 12 &) &
      exec lidwatch --resume run --retry 3 sh -c "sleep 1; [ \$LIDWATCH_START = 2 ]"'

**Right answer:** a second start, and exit code 0, as there is without `exec`. The job failed, had
retries left, and left nothing running. README.md says that it's started again at once.

**What it did:** it used retry 1, made no second start, and exited with 126, "its last copy is still
running". The report says "the job left processes running", with the ID of the `sleep 12`. Carrying
the run on while that process lived was refused in the same way. `--awake 1s=restart` ends a healthy
job and then refuses to start it. It also happens without `exec`, if the reader in `> >(…)` leaves a
process in the background.

### 2. A paused helper can be killed without the chance to clean up

    lidwatch --awake 1s --grace 3s sh -c \
      'setsid sh -c "trap \"echo cleaned; exit\" TERM; kill -STOP \$\$; sleep 9" & wait'

**Right answer:** it prints "cleaned" after 1s, as it does without `setsid`. NOTES.md says "SIGTERM
goes to all of its processes, and is followed by SIGCONT in case they're paused."

**What it did:** the helper stayed paused, printed nothing, and was killed at 4s. The same goes for
a helper under bash's `set -m`. A paused helper that's left when the job ends by itself isn't woken
either, even in the job's own process group.

### For the owner to decide

README.md or NOTES.md allows each of these, but they could hurt. Each was seen.

- **Output is cut short, and the run succeeds.** A helper gets SIGTERM as soon as the job's first
  process ends. `lidwatch bash -c 'exec > >(gzip > log.gz); seq 200000'` left a broken file with
  121,717 lines, 11 times of 11, and exited with 0. The report doesn't mention the helper. Without
  lidwatch the file is whole. Should helpers get a moment to finish, or the report a row?
- **A shutdown can finish a run for good.** With `--resume` and no retry left, a job that died of
  SIGTERM 0.1s before lidwatch was to get its own was saved as finished, and not started again.
- **So can a wrong date.** A run with `--calendar 06:00` was carried on once with the date a year
  ahead. It stopped, and still gave 124 once the date was right.
- **So can a mistyped `--report`.** `--resume w --elapsed 2s --report no/rep` gives 125, but begins
  the run. The corrected command, 2s later, gave 124, and the job never ran.
- **`--report` replaces even the job's program.** `--report job ./job` destroyed the script.
  Forgetting FILE, as in `--report ./make-maps north`, names the program in the same way.
- **A power cut can give back every retry,** and not just one, if the job fails faster than the disk
  saves. With each sync taking 0.2s and `--retry 3`, a copy of the record taken in the fourth start
  allowed three more retries, and repeated starts 2 to 4.
- **Runs that are cut off within a minute may use no awake time.** Under `--awake 2s`, a job ran for
  1.5s four times, with lidwatch killed each time, and was never stopped.
- **Work that succeeded is done again** if a restart comes due while a helper lingers.
- **Removing FILE during a run lets a second copy start** beside the first, until the next save.
- **Retries can be gone before the link is back.** A job that fails at once used all 100 in 0.2s.
  The ticket asks for "at once", but its link "drops for a moment". Is a pause wanted?

### What else was tried, and was right

- Odd values for `--retry`, lengths and calendar times. Time zones, summer time both ways, and 1970.
- Arguments that look like options or aren't UTF-8, also through a record. The job's environment and
  resource limits, nohup, an ignored SIGCHLD, closed streams, and 50 MB through a slow pipe.
- The job's end together with a stop, a restart or SIGTERM, 600 times under load. A failure together
  with a sleep and a correction. Ctrl-C and Ctrl-Z on a terminal. SIGTERM to lidwatch, its tracker
  and the job at once. One lidwatch inside another. A grace of 80s.
- A record cut at every length, and with each byte changed. Pipes, folders, link loops and 255-byte
  names as FILE, and its folder moved or made again during the run.
- 100 retries with 960 KB of arguments (1.6s), and 3,000 limits.

Sleeps and dates were simulated by test/shift_clocks.c, and power cuts by copying the record or
killing lidwatch. No real suspend, boot or power cut was tried.
