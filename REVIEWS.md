# Reviews

## 2027-01-07, at 6ffe016

Two bugs, both seen in the built program.

### 1. A process that was never the job's blocks a retry, a restart and carrying on

A boot script starts something that later leaves a daemon, as a dialer might, and then execs
lidwatch:

    sh -c '(sleep 0.5; sleep 12 &) &
      exec lidwatch --resume run --retry 3 sh -c "sleep 1; [ \$LIDWATCH_START = 2 ]"'

**Right answer:** a second start, and exit code 0, as there is without `exec`. The job failed, had
retries left, and left nothing running. README.md says that it's started again at once.

**What it did:** it used retry 1, made no second start, and exited with 126, "its last copy is still
running". The report says "the job left processes running", with the ID of the `sleep 12`. Carrying
the run on while that process lived was refused in the same way. `--awake 1s=restart` ends a healthy
job and then refuses to start it. It also happens without `exec`, if the reader in `> >(…)` leaves a
process in the background.

### 2. A paused helper can be killed without the chance to clean up

    lidwatch --awake 1s --grace 3s sh -c \
      'setsid sh -c "trap \"echo cleaned; exit\" TERM; kill -STOP \$\$; sleep 9" & wait'

**Right answer:** it prints "cleaned" after 1s, as it does without `setsid`. NOTES.md says "SIGTERM
goes to all of its processes, and is followed by SIGCONT in case they're paused."

**What it did:** the helper stayed paused, printed nothing, and was killed at 4s. The same goes for
a helper under bash's `set -m`. A paused helper that's left when the job ends by itself isn't woken
either, even in the job's own process group.

### For the owner to decide

README.md or NOTES.md allows each of these, but they could hurt. Each was seen.

- **Output is cut short, and the run succeeds.** A helper gets SIGTERM as soon as the job's first
  process ends. `lidwatch bash -c 'exec > >(gzip > log.gz); seq 200000'` left a broken file with
  121,717 lines, 11 times of 11, and exited with 0. The report doesn't mention the helper. Without
  lidwatch the file is whole. Should helpers get a moment to finish, or the report a row?
- **A shutdown can finish a run for good.** With `--resume` and no retry left, a job that died of
  SIGTERM 0.1s before lidwatch was to get its own was saved as finished, and not started again.
- **So can a wrong date.** A run with `--calendar 06:00` was carried on once with the date a year
  ahead. It stopped, and still gave 124 once the date was right.
- **So can a mistyped `--report`.** `--resume w --elapsed 2s --report no/rep` gives 125, but begins
  the run. The corrected command, 2s later, gave 124, and the job never ran.
- **`--report` replaces even the job's program.** `--report job ./job` destroyed the script.
  Forgetting FILE, as in `--report ./make-maps north`, names the program in the same way.
- **A power cut can give back every retry,** and not just one, if the job fails faster than the disk
  saves. With each sync taking 0.2s and `--retry 3`, a copy of the record taken in the fourth start
  allowed three more retries, and repeated starts 2 to 4.
- **Runs that are cut off within a minute may use no awake time.** Under `--awake 2s`, a job ran for
  1.5s four times, with lidwatch killed each time, and was never stopped.
- **Work that succeeded is done again** if a restart comes due while a helper lingers.
- **Removing FILE during a run lets a second copy start** beside the first, until the next save.
- **Retries can be gone before the link is back.** A job that fails at once used all 100 in 0.2s.
  The ticket asks for "at once", but its link "drops for a moment". Is a pause wanted?

### What else was tried, and was right

- Odd values for `--retry`, lengths and calendar times. Time zones, summer time both ways, and 1970.
- Arguments that look like options or aren't UTF-8, also through a record. The job's environment and
  resource limits, nohup, an ignored SIGCHLD, closed streams, and 50 MB through a slow pipe.
- The job's end together with a stop, a restart or SIGTERM, 600 times under load. A failure together
  with a sleep and a correction. Ctrl-C and Ctrl-Z on a terminal. SIGTERM to lidwatch, its tracker
  and the job at once. One lidwatch inside another. A grace of 80s.
- A record cut at every length, and with each byte changed. Pipes, folders, link loops and 255-byte
  names as FILE, and its folder moved or made again during the run.
- 100 retries with 960 KB of arguments (1.6s), and 3,000 limits.

Sleeps and dates were simulated by test/shift_clocks.c, and power cuts by copying the record or
killing lidwatch. No real suspend, boot or power cut was tried.

## 2027-01-07, second review, at ede7e8f

Three more bugs, all seen in the built program. The code hasn't changed since the review above, and
what that found isn't repeated.

### 1. A refresh kills a job that's given its input as README.md advises

README.md says to "write `sh -c './make-maps < fields'`". Here make-maps handles SIGHUP:

    #!/usr/bin/env python3
    import signal, time
    signal.signal(signal.SIGHUP, lambda *_: print("refreshed"))
    time.sleep(2)
    print("done")

    lidwatch --resume run --awake 1s=refresh sh -c './make-maps < fields'

**Right answer:** "refreshed", "done" and exit code 0, as with plain `./make-maps`, or with `exec`
before it. README.md says only that the job has to handle the signal, and this one does.

**What it did:** it printed nothing, and exited after 1s with 129, "the job was ended by SIGHUP".
The run was finished for good, so the same command gave 129 again without a start. dash and bash
both do this, and `--after-sleep 1h=refresh` kills the job at the first such sleep. NOTES.md does
say that a refresh goes to the first process alone, but README.md doesn't, and leads the user here.

### 2. A run that's carried on at once starts beside its last copy

Only lidwatch is killed, and not its tracker. This is maps.py:

    import os, subprocess
    if os.environ["LIDWATCH_START"] == "1":
        held = b"x" * (2 << 30)
        subprocess.run("while :; do echo old copy; sleep 0.01; done", shell=True)

    set -- --resume run sh -c 'echo start $LIDWATCH_START; timeout 1h python3 maps.py; exit'
    lidwatch "$@" & sleep 4; kill -KILL $!; wait; lidwatch "$@"

**Right answer:** no "old copy" after "start 2", as without `timeout`, which makes a process group
of its own. Rules 6 and 8 forbid two copies, and NOTES.md says "If lidwatch is killed, they're all
killed at once." README.md admits to missing such a process only if the tracker was killed too.

**What it did:** the old copy printed 6 to 8 more lines after "start 2", 5 times of 5, and the exit
code was 0. In a like job that takes a lock with `flock -n`, the new copy found it still held. The
overlap is about 0.1s, so it takes a script or a service that starts lidwatch again at once.

### 3. A run is carried on beside a known survivor whose main thread has ended

This is rare, since it also takes a killed tracker or the like. This is helper.c:

    #include <pthread.h>
    #include <unistd.h>
    void *work(void *_) { sleep(15); return 0; }
    int main() { pthread_t t; pthread_create(&t, 0, work, 0); pthread_exit(0); }

    set -- --resume run --retry 1 sh -c 'echo start $LIDWATCH_START
      [ $LIDWATCH_START = 2 ] && exit; ./helper & sleep 1; kill -KILL $PPID; wait'
    lidwatch "$@"; lidwatch "$@"

**Right answer:** 126 both times, as with `sleep 15` for the helper. It's in the job's group, and
the first report names it as left running. NOTES.md says that the job then isn't started.

**What it did:** 126, and then "start 2" and exit code 0, while the helper's thread still ran.

### For the owner to decide

README.md or NOTES.md allows each of these, or says nothing, but they could hurt. Each was seen.

- **A run can succeed with no work done,** and with `--resume` that's final.
  - A job that detaches is ended at once. `lidwatch setsid sh -c 'sleep 1; echo done'` printed
    nothing and gave 0.
  - Input is dropped without a word. `lidwatch sort < fields > sorted` gave an empty file and 0.
  - The folder isn't compared. After `--resume ../run ./make-maps` in north/, the same command in
    south/ gave north's 0, and never ran south's program.
- **A date that's behind at the start finishes the run.** With the date ten days behind, as after a
  flat battery, `--calendar 06:00` was fixed in the past. Setting the date right stopped the job
  after 1s, for good.
- **A battery that dies in a sleep hides that sleep.** Under `--elapsed 8h --after-sleep 1h=stop`, a
  run that was carried on three days later, after a boot, started its job.
- **A refresh can come before a new start is ready for it.** `--awake 1s=restart --awake
  1.01s=refresh` killed the make-maps above, with 129, for good.
- **A password goes to the shell.** A job that asks for one is paused until a limit stops it, and
  what was typed is then run as a command. A job that only changes the terminal's modes, as with
  `stty`, is paused too, which NOTES.md doesn't mention. Neither pause is in the report.
- **Ctrl-Z on `lidwatch … | cat > out` pauses only the reader.** No prompt came back, and the job
  used up its awake allowance on a full pipe. The reverse also happens: lidwatch was paused in a
  background pipeline, and its job worked for 3s under `--awake 1s`, and gave 0.
- **SIGUSR1, SIGUSR2, SIGALRM or SIGPWR kills lidwatch and the job,** with no grace and no report.
  With `--refresh-signal usr1`, a user might well send that one to lidwatch.
- **If the tracker is killed, the job's helpers run on with no limit.** Lidwatch names them and
  exits. If it's killed too, a helper under `timeout` ran to its end beside the next start.
- **Putting a copy of FILE in its place during a run,** as a sync tool might, fails the last save.
  The job succeeded, the exit code was 125, and the next command did the work again.
- **A stranger with the job's old process ID blocks the run,** with 126, after lidwatch was killed.
- **A slow start holds up the limits, and one that fails isn't in the report's times.** With the
  job's `execve` taking 6s, `--awake 1s` acted at 6s. At 40s the result was 126, "it's busy", with
  "0:00:00.0 elapsed". A first save of 3s is left out in the same way if the program is missing.

### What else was tried, and was right

- 800 kills of lidwatch at random moments, each carried on at once, with a small job that holds a
  lock: no overlap.
- Restarts of 3,000 helpers in their own sessions, a chain 300 deep, and a helper that keeps
  forking. A helper whose main thread has ended, a first process that changes its group, `kill 0`.
- A job dying of each signal that can kill it. Blocked signals, and several during a grace of 80s.
  Graces of up to 1,000 years, and a calendar limit in 9999.
- Saves that take 35s, a sleep during the first save, and a report that outgrows `ulimit -f`. One
  CPU, 32 descriptors, little address space or stack, and lidwatch's own file replaced in mid-run.
- FILE through `.`, `..` and links, and with odd bytes. `--report /dev/stdout` onto a log. Odd PATHs
  and forms of TZ, and a working folder that's gone. Two idle minutes took 0.06s of CPU.

Sleeps, dates and boots were simulated by test/shift_clocks.c, and slow calls by strace. No real
suspend, boot or power cut was tried, nor a job that runs as another user.
