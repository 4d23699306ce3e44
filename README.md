# lidwatch

Lidwatch runs a long job on a Linux laptop that often sleeps, and stops it if it overruns. "Four
hours" could mean four hours of work or four hours on the wall, so each limit names the clock that
it follows. You can also have the job refreshed or restarted after a long sleep, retried if it
fails, and carried on after the battery dies. A report shows when the laptop was awake and asleep,
and what was done.

## Running a job

Build lidwatch, and then give it your limits, followed by the job's command:

    stet release -o out/lidwatch
    out/lidwatch --awake 2s sleep 60

This job may have two seconds of awake time, so lidwatch stops it, exits with 124, and prints a
report like this one:

    Job:     sleep 60
    Result:  stopped, because the awake limit of 2s passed
    Time:    0:00:02.0 elapsed, 0:00:02.0 awake, 0:00:00.0 asleep

         From         To  Calendar                 What happened
    0:00:00.0  0:00:02.0  2027-01-07 08:00:00 UTC  awake for 2s
    0:00:00.0             2027-01-07 08:00:00 UTC    started the job
    0:00:02.0             2027-01-07 08:00:02 UTC    the awake limit of 2s passed: stop
    0:00:02.0             2027-01-07 08:00:02 UTC    sent the job SIGTERM
    0:00:02.0             2027-01-07 08:00:02 UTC    the job was ended by SIGTERM

A night's work might get four hours awake, be restarted after any sleep of two hours or more, and
have to end by six. Put your own job in place of `echo mapped`:

    out/lidwatch --awake 4h --after-sleep 2h=restart --calendar 06:00 echo mapped

The job's output passes through. Its input is empty, so write `sh -c 'exec ./make-maps < fields'` to
give it some. Without `exec`, a refresh would kill the shell. The variable `LIDWATCH_START` tells
the job which start of the run this is, from 1, so that it can pick up its own work.

The exit code is the job's own, or 128 plus the signal that ended it. Otherwise it's 124 if a limit
or a rule stopped the job, 125 if lidwatch itself failed or was given a wrong option, 126 if the job
couldn't be run or safely started again, and 127 if it wasn't found.

## Limits and actions

| Limit | During sleep | When the date is set |
|-|-|-|
| `--awake 4h` | It stands still. | It isn't affected. |
| `--elapsed 8h` | It goes on. | It isn't affected. |
| `--calendar 06:00` | It goes on. | It moves with the date. |

A calendar time is `06:00` (the next one), `2027-01-08T06:00` (local) or
`2027-01-08T06:00:00+08:00`. A limit counts from the start of the run, across restarts and retries.
It stops the job, unless it names another action, as in `--elapsed 3h=refresh`. A sleep rule, such
as `--after-sleep 30m=restart`, acts after every sleep of at least that length.

All four options can be repeated. Of the rules that come due together, only the strongest action is
taken. The actions run from weakest to strongest:

| Action | What lidwatch does |
|-|-|
| `continue` | It only notes the rule in the report. |
| `refresh` | It sends SIGHUP, or `--refresh-signal usr1` or `usr2`. A job that doesn't handle that dies. |
| `restart` | It ends the job as `stop` does, and starts it again. |
| `stop` | It sends SIGTERM, and SIGKILL after a grace of 10s awake, or `--grace LENGTH`. |

Any other processes that the job starts are its *helpers*. When its first process ends by itself,
they get the grace to finish. Any that remain get SIGTERM and another grace, and the report says so.

## Retrying a job that fails

With `--retry N`, a job that exits with a code other than 0, or dies of a signal, is started again,
up to N times in a run. N is from 0 to 100, and is 0 by default. The last start gives the exit code.

## Carrying a run on

With `--resume FILE`, lidwatch keeps the run in FILE, so you can give the same command at each boot:

    out/lidwatch --resume north.run --awake 4h --calendar 06:00 echo mapped

| If FILE | Then |
|-|-|
| doesn't exist | A new run begins. To begin another later, remove FILE. |
| has an unfinished run | The job starts again, with the allowances and retries that were left. |
| has a finished run | The job isn't started, and you get that run's report and exit code again. |
| has another job or other rules, isn't a record, or is in use | Lidwatch exits with 125, and changes nothing. |

A run is finished once the job has ended by itself and isn't to be started again, or a stop has come
due. A power cut leaves it unfinished, and so does a shutdown's SIGTERM, to lidwatch or to the job.
**A job that catches SIGTERM shouldn't exit with 0 unless its work is done,** since that can finish
the run.

The time off is never awake time, and triggers no sleep rule. It counts as elapsed time, but **after
a boot it counts as zero,** since only the calendar could measure it. To count the hours that a
battery lay flat, use `--calendar`.

## The report

The report has a row for each awake stretch, sleep, time off and event. It's printed on standard
error at the end. With `--report FILE` it's kept in that file instead, so there's one to read even
if the battery dies. **An earlier report there is replaced,** but a file that holds anything else is
refused with 125. Both this file and that of `--resume` are saved before the job starts, after each
event and each awake minute, and at the end.

[NOTES.md](NOTES.md) gives the rules for rarer cases.

## Known limits

These can affect any run:

- The clocks are read once a second, so an action can come up to a second after waking. A sleep's
  place is only known to half a second, and sleeps within the same second count as one. A sleep or a
  correction of under 0.1s isn't noticed.
- Retries have no pause, so a job that fails at once uses them all at once.
- A job that asks for a password is paused, and what you type goes to the shell.
- A paused helper outside the job's process group isn't woken, so it's killed without a chance to
  clean up. So is any paused helper that's left when the job ends by itself.
- SIGUSR1, SIGUSR2, SIGALRM or SIGPWR kills lidwatch and the job, with no grace, as SIGKILL does.
- A paused lidwatch holds the job to no limit. It ignores Ctrl-Z, but SIGSTOP pauses it, and so does
  being in a background pipeline where another program reads the terminal.

These come with `--resume`:

- The working folder isn't compared, so one FILE used from two folders gives the first one's result.
- A wrong date, at the start or at one boot, can finish a `--calendar` run for good.
- A power cut gives back the awake time and the retries that were used since the last save.
- Lidwatch can't know why a job died. One that you end with a plain `kill`, or that exits with 143,
  is started again by the next command. One that a shutdown ends in another way before lidwatch is
  signaled, as by SIGKILL, finishes the run. If its first process has succeeded, helpers that a
  shutdown kills that early are taken to have finished.

**Two copies of the job can overlap, in rare cases.** Before it starts the job again, lidwatch looks
for the last copy's processes, and exits with 126 if it finds one. If lidwatch is killed, the next
one looks by the IDs in FILE, and by the job's variable `LIDWATCH_RESUME`, which has FILE's real
path. That can miss a process that's another user's, or that has dropped the variable, as under
`env -i`:

- It's missed if lidwatch was killed between that start and its save.
- It's missed if it left the job's process group, and the job's *tracker* was killed too or gave up
  on it. The tracker is the process named stet-exec, which ends the job when lidwatch is killed.

Removing FILE during a run also lets a second lidwatch start the job, until the next save.

**Another program's process can be taken for the job's.** Lidwatch then exits with 126 in place of a
start, and names that process in the report. That happens in these cases:

- Lidwatch was given a child, as when a script starts something and then execs it, and that leaves
  an orphan in the last second of a copy that ends badly. A copy ends badly if any of its processes
  had to be ended or killed, it died of SIGKILL or crashed, or it exited with 101 or 102.
- Another process group has come to have an ID that's in FILE, and has lost its leader. In a FILE
  that's too old to have start times, any process with such an ID counts.
- The process has FILE's real path in `LIDWATCH_RESUME`.

## What's proved

Here a job has "ended" only once its helpers have too. For any readings of the clocks, it's proved
of lidwatch's decisions that:

- Sleep uses up neither an awake-time allowance nor the grace before lidwatch sends SIGKILL.
- Setting the calendar never changes when an awake or elapsed limit is due, and changes no decision
  in a run that has no calendar limit. Sleeps and corrections of 0.1s or more are told apart, and
  measured exactly.
- A running job gets the strongest action that's due, and no other. A limit stays in force until it
  passes, and passes only once. The next look at the clocks is planned within a second, and no later
  than the nearest limit or the end of the grace.
- A job that ended before it was asked to quit keeps its own exit code, unless it's to be started
  again or lidwatch has received a signal. A stopped job's result names the signal or the rule.
- A retry is granted exactly when the job has failed by itself, a retry is left, and no restart,
  stop or signal came with its end. Nothing else uses one up.
- Each instant of the run is in exactly one awake stretch, sleep or time off.
- Carrying a run on keeps its saved awake time and used retries, and adds the time off to its
  elapsed time, or nothing after a boot. Just the limits that have passed by then come due.
- A stop that has come due finishes the run. Without one, a job that dies of SIGTERM or exits with
  143 never does.
- If Stet's runtime says that it had to end helpers, the run never succeeds without a row for that.

It's proved of the code around those decisions that:

- Each parsed limit and sleep rule keeps its own clock and action, and `--retry` its number.
- Each decision is given fresh clocks, and lidwatch tries once to send each signal that's decided
  on. The loop that does so touches no file and prints nothing.
- The job is only started again once its last copy is reported to have ended and a search has found
  none of its processes, and never after a stop or once its run was saved as finished.
- A record reads back just as it was written. Nothing is saved once the file for `--resume` has been
  found unfit, and nothing is started or saved until the file for `--report` has passed its check.
- Each outcome has the exit code that's given above.
- The report has one row for each stretch, sleep, time off and recorded event. Each retry, and each
  rule that came due, is recorded once. A rule is marked "(outranked)" exactly when a stronger
  action was taken or under way, where a retry ranks as a restart.

## What's only tested

- Stet's runtime finds the job's helpers, times their graces and ends them, so the proofs stop
  there. Whether a search finds every process of the last copy, and no other, is only tested, and so
  is the lock that keeps a second lidwatch from using FILE.
- The tests check when the files are saved, that a power cut leaves the record whole, that a damaged
  record is refused and an earlier version's is read, and which files `--report` may replace.
- They check reading the clocks, waking on time, noticing a boot, parsing the options and handing
  them to the run, and working out a calendar limit's moment.
- They check that a signal is seen in time to prevent a retry or to leave a run unfinished, that
  lidwatch ends by it, and that a job that couldn't be started isn't retried.
- They check `LIDWATCH_START`, the report's wording and totals, printing it, the exit code 125, and
  whether a job that couldn't be started gives 126 or 127.

The tests compare whole simulated runs with a model. The scripts in test/ run the built program on
real processes, with the kernel's clocks shifted as a sleep would shift them. None of them really
suspends or boots a machine. That the clocks for awake and elapsed time never go back is checked at
each look.
