# Notes

## Rules that must always hold
1. Sleep never uses up my awake-time allowance, nor the time that my job or its helpers are given to
   finish or to quit.
2. Changing the calendar, even while the laptop is off, never alters an elapsed-time limit, and is
   never taken for a sleep.
3. When several limits pass during one sleep, only the strongest action is taken.
4. The awake stretches, the gaps and the times off in the report cover the run, without overlap.
5. A limit that has passed is never missed, and never acts twice.
6. Two copies of my job never run at once, however soon a run is carried on, and however many
   lidwatches are given its `--resume` FILE. This has the gaps that README.md gives under "Known
   limits". They stay, since the job gets no extra open file, and FILE no lock file.
7. A job that's been stopped is never started again, and nor is that of a run saved as finished.
8. However often a run is cut off and carried on, no saved awake time is given back, and time off
   uses none of my awake allowance.
9. A run never gets more retries than I allowed, and carrying it on gives back none that was saved
   as used.
10. When a run succeeds, either my job's helpers finished or the report says that they were ended.
    One that couldn't be killed is also named there, as left running.
11. Whatever my file held at the start, `--report` never destroys it, unless it was a report.
12. A process that was never the job's holds up no start and isn't named in the report, unless
    lidwatch can't tell whose it is. README.md says when that is, under "Known limits".

## Other rules

### Limits and actions
- In a new run, a calendar limit that has already passed is refused before the job starts, since the
  laptop's date may be wrong. An unknown time zone is always refused.
- A calendar limit becomes a fixed moment at the run's first start. If summer time repeats it, it's
  the first one still to come, and if summer time skips it, it moves forward with the clocks.
- A sleep rule looks at each sleep by itself. Short sleeps don't add up, and a `continue` rule for
  a long sleep doesn't cancel a stronger rule for a shorter one.
- A refresh goes to the job's first process alone. SIGTERM goes to all of its processes, and is
  followed by SIGCONT to its process group, in case that's paused.
- While the job is quitting, a refresh or another restart adds nothing, but a stop cancels the
  restart. The result names the rule that stopped the job, and not one that passed meanwhile.
- A job that lidwatch asked to quit has neither succeeded nor failed, however it ends. One that dies
  of a refresh has failed.
- SIGINT, SIGTERM, SIGHUP and SIGQUIT stop the job as a limit would, and lidwatch then ends by that
  signal, or by the last of several. That holds even if a limit has passed too, or the job has just
  ended, though one that comes after the end was noticed isn't in the report.
- The job gets no open files but its three standard streams. If it reads from the terminal, the
  report doesn't say that it was paused, and that time counts as awake.

### A job that ends just as a rule comes due
- If it succeeded, it's done. If it failed, a restart goes ahead and uses no retry, since the sleep
  may have broken it.
- If that rule is a stop, the job is neither restarted nor retried. The exit code is its own.
- A refresh isn't sent. A rule is only marked "outranked" if the job is started again, or a stop
  keeps it from being.

### Helpers
- A job isn't done while a helper lingers, even if its first process has succeeded, and it ends as
  soon as they've gone, with that process's code. A limit that passes meanwhile still gives 124, or
  restarts the job, and a signal leaves the run unfinished. A refresh reaches nobody then, though
  the report shows it as sent.
- A stop, a restart or a signal to lidwatch asks the helpers to quit at once.
- The row for ended helpers comes just before the job's end. A job that was asked to quit gets none,
  since the signals that it was sent have rows.
- A process that can't be killed, as under sudo, is given up on. If the job was to be restarted or
  retried, the run ends with 126 without waiting for it, as it does if lidwatch can't look for such
  processes.

### Saving and printing
- `--report` only looks at its file at the start, and refuses one that it can't read. It accepts an
  empty file, or one whose first two lines have the labels "Job:" and "Result:", padded as in a
  report. It replaces whatever was added to that file, even by the job. A refusal changes no file.
- A stream gets each save in turn. The streams are /dev/stdin, /dev/stdout, /dev/stderr and
  /dev/fd/N.
- If the report or the record can't be written at the start, the job isn't started. A later failure
  doesn't disturb the job. If a last save fails, the report is printed and the exit code is 125.
  It's 125 too if the report can't be printed, unless its reader has left, as `head` does.
- A slow save holds up no limit or signal, but lidwatch doesn't exit until the last one is over. The
  first save's time counts toward the limits.
- The record is saved before the report. A slow save of one doesn't hold up the other, until the
  last saves.
- A run that was carried on is reported from its first start, and its Time line ends with the total
  time off.

### With `--retry`
- A job that couldn't be started isn't retried, and leaves the run unfinished. A retry that led to
  that start is used up, so carrying the run on makes the start that it paid for.
- A job that a shutdown kills before lidwatch gets its own signal has failed like any other, and
  uses a retry. The signal then stops the new start.
- The retries that a run has used count against whatever N is given when it's carried on. A retry's
  row keeps the N that was given at the time.

### With `--resume`
- FILE holds the whole run, so a copy serves as well. It's refused if it's also the report's file.
- FILE has to be writable, even if its run is finished. If it's removed during the run, the next
  save makes it again. If another file has taken its place, saves fail and leave that one alone.
- The job, its arguments, the limits and the sleep rules have to match FILE's, and other options may
  differ. Limits and sleep rules are compared by meaning and in any order, so `90m` is `1.5h=stop`.
  But `06:00` differs from a date, even one for the same moment.
- A stop finishes the run even if it comes due while the job is quitting for a signal, and the
  report then gives it as the result. If it comes due just as SIGTERM ends the last start, the run
  is finished with 143.
- A signal before the last save leaves the run unfinished, unless a stop has come due, or the job
  exited with 0 before it was asked to quit. A signal during that save reopens nothing.
- Time off runs from the last save. Clocks that are behind the record's are taken for a boot.
- Limits that passed in the time off come due together, and the weaker ones are marked "outranked".
  A stop gives 124 without a start, and a refresh or a restart is met by the start itself.
- A start that failed isn't counted in `LIDWATCH_START`. The first save counts its start in advance,
  so a power cut or a signal just then can skip a number. A restart or a retry doesn't wait for its
  save, so a power cut just then can repeat one.
- If a process from FILE's last copy of the job is still running after 2s, the job isn't started,
  and the exit code is 126. The same goes for that copy's tracker, which the report doesn't name.
