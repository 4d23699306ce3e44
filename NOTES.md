# Notes

## Open questions
SPEC.md is a brief, so these were decided without the owner.

- **Does a restart renew the limits?** No. They count from the start of the whole run, so a job
  that keeps being restarted still has to finish within its allowance.
- **What if the job ends just as the laptop wakes, before it can be restarted?** If it succeeded,
  it's done. If it failed, the sleep may have broken it, so the restart goes ahead.
- **Is a rule "outranked" if the job has just ended by itself?** Only if the job is started again,
  or a stop keeps it from being. Otherwise no action is taken, so no rule is marked.
- **Should a run outlive a power cut?** It doesn't. The uptime starts again at each boot, so only
  the calendar would be left to measure elapsed time by. Running the same command again replaces
  the report that the power cut left.
- **Is a job done when its first process succeeds, if a helper lingers?** No. A limit that passes
  during that helper's grace still gives 124, or restarts the job. The alternative is to count it
  as done, but Stet's runtime doesn't say when the first process ends.
- **Should a restart wait for a process that can't be killed?** It doesn't, and the run ends, since
  one under sudo may never go. Waiting would suit one that's only stuck on a slow disk.
- **Should lidwatch leave the terminal's job control?** It doesn't, so that Ctrl-C works. But if
  it's in a background pipeline and another program there reads the terminal, it's paused too, and
  the job runs without limits until `fg`. Stet can't catch that signal.
- **Should `--report` refuse the file that the job's output goes to?** It doesn't, so with
  `--report log ... > log` the report replaces that output.

## Rules that must always hold
1. Sleep never uses up my awake-time allowance, nor the time that my job, or any process that it
   leaves behind, is given to quit.
2. Changing the calendar never alters an elapsed-time limit, and is never taken for a sleep.
3. When several limits pass during one sleep, only the strongest action is taken.
4. The awake stretches and the gaps in the report cover the run, without overlap.
5. A limit that has passed is never missed, and never acts twice.
6. Two copies of my job never run at once, and a job that's been stopped is never started again.

## Other rules
- A calendar limit that has already passed is refused before the job starts, since the laptop's date
  may be wrong. So is an unknown time zone.
- A calendar limit becomes a fixed moment at the start. If summer time repeats it, it's the first
  one still to come, and if summer time skips it, it moves forward with the clocks.
- A sleep rule looks at each sleep by itself. Short sleeps don't add up, and a `continue` rule for
  a long sleep doesn't cancel a stronger rule for a shorter one.
- A job that ends by itself before lidwatch has acted keeps its own exit code, even if a limit has
  just passed. One that was asked to quit never counts as a success, even if it exits with 0.
- While the job is quitting, a refresh or another restart adds nothing, but a stop cancels the
  restart.
- A refresh goes to the job's first process alone. SIGTERM goes to all of its processes, and is
  followed by SIGCONT in case they're paused. With a grace of over a minute, those that outlive the
  first process may get a second SIGTERM after that minute.
- The job counts as running until its last process has gone. Those that it leaves behind get
  SIGTERM, and are killed after the grace. If lidwatch is killed, they're all killed at once.
- A process that can't be killed, as under sudo, is given up on, and the report gives its ID. If the
  job was to be restarted, it isn't, and the run ends with 126. The same goes if lidwatch can't
  look for such processes.
- The job gets no open files but its three standard streams. If it reads from the terminal, as for a
  password, it's paused. The report doesn't say so, and that time counts as awake.
- SIGINT, SIGTERM, SIGHUP and SIGQUIT stop the job as a limit would, and lidwatch then ends by that
  signal, or by the last of several. That holds even if a limit has passed too, or the job has just
  ended, though one that comes after the end was noticed isn't in the report. Ctrl-Z is ignored,
  since it would leave the job running without limits.
- The result names the rule that stopped the job, and not one that passed while it was quitting.
- If the report's file can't be written at the start, the job isn't started. A later failure doesn't
  disturb the job. If the last save fails, the report is printed and the exit code is 125. It's 125
  too if the report can't be printed, unless that's because its reader has left, as `head` does.
- A slow save holds up no limit or signal, but lidwatch doesn't exit until the last one is over. The
  first save comes before the job starts, and its time counts toward the limits.
