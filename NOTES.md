# Notes

## Rules that must always hold
1. Sleep never uses up my awake-time allowance, nor the time that my job, or any process that it
   leaves behind, is given to finish or to quit.
2. Changing the calendar, even while the laptop is off, never alters an elapsed-time limit, and is
   never taken for a sleep.
3. When several limits pass during one sleep, only the strongest action is taken.
4. The awake stretches, the gaps and the times off in the report cover the run, without overlap.
5. A limit that has passed is never missed, and never acts twice.
6. Two copies of my job never run at once, however soon a run is carried on, and however many
   lidwatches are given its `--resume` FILE. This has a known gap, which README.md gives under
   "What's only tested". It stays, since the job gets no extra open file, and FILE no lock file.
7. A job that's been stopped is never started again, and nor is that of a run saved as finished.
8. However often a run is cut off and carried on, no saved awake time is given back, and time off
   uses none of my awake allowance.
9. A run never gets more retries than I allowed, and carrying it on gives back none that was saved
   as used.
10. When a run succeeds, either my job's helpers finished or the report says that they were ended.
    One that couldn't be killed is also named there, as left running.
11. Whatever my file held at the start, `--report` never destroys it, unless it was a report.
12. A process that was never the job's holds up no start and isn't named in the report, unless
    lidwatch can't tell whose it is. README.md says when that is.

## Other rules
- A restart or a retry doesn't renew the limits, so a job that keeps being started again still has
  to finish within its allowance.
- If the job ends just as the laptop wakes, before it can be restarted, it's done if it succeeded.
  If it failed, the sleep may have broken it, so the restart goes ahead.
- If the job has just ended by itself, a rule is only marked "outranked" if the job is started
  again, or a stop keeps it from being.
- A job isn't done while a helper lingers, even if its first process has succeeded. A limit that
  passes meanwhile still gives 124, or restarts the job, and a signal leaves the run unfinished.
  A refresh reaches nobody then, though the report shows it as sent.
- Lidwatch stays under the terminal's job control, so that Ctrl-C works. In a background pipeline
  where another program reads the terminal, it's paused too, and the job has no limits until `fg`.
- `--report` only looks at its file at the start, and refuses one that it can't read. It accepts an
  empty file that the job's output goes to, and replaces that output.
- A file begins as a report does if its first two lines have the labels "Job:" and "Result:", padded
  as in a report. The streams are /dev/stdin, /dev/stdout, /dev/stderr and /dev/fd/N.
- In a new run, a calendar limit that has already passed is refused before the job starts, since the
  laptop's date may be wrong. An unknown time zone is always refused.
- A calendar limit becomes a fixed moment at the start. If summer time repeats it, it's the first
  one still to come, and if summer time skips it, it moves forward with the clocks.
- A sleep rule looks at each sleep by itself. Short sleeps don't add up, and a `continue` rule for
  a long sleep doesn't cancel a stronger rule for a shorter one.
- A job that ends by itself before lidwatch has acted keeps its own exit code, even if a limit has
  just passed. One that was asked to quit never counts as a success, even if it exits with 0.
- While the job is quitting, a refresh or another restart adds nothing, but a stop cancels the
  restart.
- A refresh goes to the job's first process alone. SIGTERM goes to all of its processes, and is
  followed by SIGCONT to its process group, in case that's paused.
- The job counts as running until its last process has gone. If lidwatch is killed, they're all
  killed at once.
- The row for ended helpers comes just before the job's end. A job that was asked to quit gets none,
  since the signals that it was sent have rows.
- A process that can't be killed, as under sudo, is given up on, and the report gives its ID. If the
  job was to be restarted or retried, it isn't, and the run ends with 126 without waiting for it.
  The same goes if lidwatch can't look for such processes.
- The job gets no open files but its three standard streams. If it reads from the terminal, as for a
  password, it's paused. The report doesn't say so, and that time counts as awake.
- SIGINT, SIGTERM, SIGHUP and SIGQUIT stop the job as a limit would, and lidwatch then ends by that
  signal, or by the last of several. That holds even if a limit has passed too, or the job has just
  ended, though one that comes after the end was noticed isn't in the report. Ctrl-Z is ignored,
  since it would leave the job running without limits.
- The result names the rule that stopped the job, and not one that passed while it was quitting.
- If the report's file can't be written at the start, the job isn't started. A later failure doesn't
  disturb the job. If the last save fails, the report is printed and the exit code is 125. It's 125
  too if the report can't be printed, unless that's because its reader has left, as `head` does.
- A slow save holds up no limit or signal, but lidwatch doesn't exit until the last one is over. The
  first save comes before the job starts, and its time counts toward the limits.

### With `--retry`
- A job that lidwatch asked to quit hasn't failed, however it ends. One that dies of a refresh has.
- If the job fails just as a restart comes due, that's a restart, and uses no retry. A refresh that
  comes due just as the job is retried isn't sent, and is marked "outranked".
- A job that fails just as a stop comes due isn't retried. The exit code is its own, and not 124.
- A retry is used up even if the job then can't be started. The run ends with 126 or 127 and is
  unfinished, so carrying it on makes the start that the retry paid for.
- A job that a shutdown kills before lidwatch gets its own signal has failed like any other, and
  uses a retry. The signal then stops the new start.
- A retry's row keeps the N that was given at the time. A larger N doesn't reopen a finished run.

### With `--resume`
- The record is saved like the report, by the last two rules above, and before it. A slow save of
  one doesn't hold up the other, until the last saves.
- A restart or a retry doesn't wait until the record is saved. So a power cut before that save is
  over can repeat that start's `LIDWATCH_START`, and give that retry back.
- A run is finished once the job has ended by itself and isn't to be started again, or a stop has
  come due, even while the job was quitting for a signal. Its report then gives that as the result.
- A last start that dies of SIGTERM or exits with 143 leaves the run unfinished. If a stop came due
  just then, it's finished, with 143. So is a run that an earlier version saved as finished.
- A job that exits with 0 just as lidwatch gets a signal has succeeded, and so finishes the run, if
  lidwatch hadn't yet asked it to quit.
- If the job has failed for the last time, a signal before the last save leaves the run unfinished.
  If it comes during that save, the run stays finished, with the job's code.
- Time off runs from the last save. It's never awake time and triggers no sleep rule. It counts as
  elapsed, or as zero after a boot. Clocks that are behind the record's also mean a boot.
- Limits that passed in the time off come due together, and the weaker ones are marked "outranked".
  A stop gives 124 without a start, and a refresh or a restart is met by the start itself.
- Limits and sleep rules are compared by meaning and in any order, so `90m` is `1.5h=stop`. But
  `06:00` differs from a date, even one for the same moment. The working folder isn't compared.
- A start that failed isn't counted in `LIDWATCH_START`. The first save counts its start in advance,
  so a power cut or a signal just then can skip a number.
- FILE has to be writable, even if its run is finished. If it's removed during the run, the next
  save makes it again. If another file has taken its place, saves fail and leave that one alone.
- If a process from FILE's last copy of the job is still running after 2s, the job isn't started,
  and the exit code is 126. The same goes for that copy's tracker, which the report doesn't name.
