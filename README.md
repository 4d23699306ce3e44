# lidwatch

Supervises a job on a Linux laptop that often sleeps. It compares three clocks to tell a sleep from
a clock correction, holds the job to limits that each follow one clock, and reports every awake
stretch and gap.

Build it with `stet release -o out/lidwatch`. Then, with your own job in place of `./make-maps`:

    out/lidwatch --awake 4h --after-sleep 2h=restart --elapsed 3h=refresh --calendar 06:00 ./make-maps north

To see a limit pass without waiting for hours:

    out/lidwatch --awake 2s sleep 60

## Limits and rules

| Option | Follows | During sleep | When the date is set |
|-|-|-|-|
| `--awake 4h` | the running clock | stands still | isn't affected |
| `--elapsed 8h` | the uptime | goes on | isn't affected |
| `--calendar 06:00` | the calendar | goes on | moves with it |

A calendar time is `06:00` (the next one), `2027-01-08T06:00` (local) or
`2027-01-08T06:00:00+08:00`. A limit counts from the start of the run, across restarts, and passes
once. It stops the job, unless it names another action, as in `--elapsed 3h=refresh`.

`--after-sleep 30m=restart` acts after every sleep of at least that length. With no such rule the
job just continues. All four options can be repeated. Of the rules that come due together, only the
strongest action is taken. From weakest to strongest:

| Action | What it does |
|-|-|
| `continue` | Only notes it in the report. |
| `refresh` | Sends SIGHUP, or `--refresh-signal usr1` or `usr2`. The job has to handle it, or it will die. |
| `restart` | Ends the job as `stop` does, and starts it again. |
| `stop` | Sends SIGTERM, and SIGKILL after 10s of awake time, or `--grace LENGTH`. |

The job's output passes through. Its input is empty, since a restart couldn't replay it, so write
`sh -c 'exec ./make-maps < fields'` to give it some. Without `exec`, a refresh would go to the shell
and kill it. The job finds in `LIDWATCH_START` which start of the run this is, from 1 and counting
restarts and retries, so that it can pick up its own work.

When the job's first process ends by itself, whether or not it failed, its helpers get the length of
`--grace`, in awake time, to finish undisturbed. The job ends as soon as they have. Any that are
still there get SIGTERM and another grace, and the report says "ended the helpers that the job left
running". The exit code is still the job's own. A stop, a restart or a signal to lidwatch doesn't
wait for them, and asks them to quit at once.

**A paused lidwatch holds the job to no limit.** It ignores Ctrl-Z, but SIGSTOP pauses it, and so
does being in a background pipeline where another program reads the terminal. The job runs on.

The exit code is the job's own, or 128 plus the signal that ended it. Otherwise it's 124 if a limit
or a rule stopped the job, 125 if lidwatch itself failed or was given a wrong option, 126 if the job
couldn't be run or safely started again, and 127 if it wasn't found.

## Retrying a job that fails

    out/lidwatch --retry 3 --awake 4h ./make-maps north

With `--retry N`, a job that exits with a code other than 0, or dies of a signal, is started again
as soon as its helpers have gone, up to N times in a run. N is from 0 to 100, and is 0 by default.
With no retries left, the run ends with the last start's code. The limits go on counting, and the
report has a row for each retry, such as "the job failed: retry 1 of 3".

A job that couldn't be started isn't retried, nor is one that fails once a stop has come due or
lidwatch has received a signal. A restart that a limit or a sleep rule calls for uses no retry.

## Carrying a run on

With `--resume FILE`, one command is safe to run at every boot:

    out/lidwatch --resume north.run --awake 4h --calendar 06:00 ./make-maps north

FILE holds the whole run, so a copy serves as well. It's saved before the job starts, after each
event and each awake minute, and at the end. A power cut loses only what came after the last save.

| If FILE | Then |
|-|-|
| doesn't exist | A new run begins. To begin another later, remove FILE. |
| has an unfinished run | The job starts again, with the allowances that were left. |
| has a finished run | The job isn't started, and you get that run's report and exit code again. |
| isn't a whole record, is in use, or is the report's file | Lidwatch exits with 125, and changes nothing. |
| has another job, or other arguments, limits or sleep rules | The same. Other options may differ. |

A run is finished once the job has ended by itself and isn't to be restarted or retried, or a stop
has come due. A job that couldn't be started leaves it unfinished. So does a signal to lidwatch, as
at shutdown, unless the job had already succeeded or a stop had come due.

A shutdown may signal the job before lidwatch, which can't know why a job died. So if the last start
dies of SIGTERM or exits with 143, the run is unfinished too, unless a stop has come due. The exit
code is 143, and a retry that's left is used as for any failure. That rule has its limits:

- A job that you end with a plain `kill`, or that exits with 143 for its own reasons, is started
  again by the next command, every time. To be done with its run, remove FILE.
- A job that a shutdown ends in any other way before lidwatch is signaled, as by SIGKILL or SIGHUP,
  or that answers SIGTERM with another exit code, still finishes the run.
- Only the first process counts. If that has succeeded, helpers that a shutdown kills before
  lidwatch is signaled are taken to have finished.
- A run that an earlier version saved as finished stays finished.

**A job that catches SIGTERM shouldn't exit with 0 unless its work is done.** At a shutdown it may
get that signal before lidwatch has asked it to quit, and its success would then finish the run.

If lidwatch is killed, so is the job. A run that's carried on waits up to 2s for the last copy to
go, and gives 126 if it hasn't. To help find that copy, the job gets FILE's real path in
`LIDWATCH_RESUME`.

Carrying a run on uses no retry. FILE keeps how many have been used, and those count against
whatever `--retry` is given this time. A record from before there was a `--retry` has used none.

The time off, from the last save until the run is carried on, is never awake time and triggers no
sleep rule. It counts as elapsed time if the laptop hasn't booted in between. **After a boot it
counts as zero,** since only the calendar could measure it, and that may be wrong. So `--elapsed`
doesn't count the hours that a battery lay flat. For that use `--calendar`, which keeps the moment
that was fixed at the first start.

Limits that passed in the time off come due together, before the job starts. A stop gives 124
without starting it. A refresh or a restart is met by the start itself.

## Other programs' processes

The job is never started beside a process of its last copy, and the run ends with 126 instead. A
process that was never the job's holds up nothing, unless lidwatch can't tell whose it is. Then it
still refuses, and names that process in the report. That happens in these cases:

- Lidwatch was given a child, as when a script starts something and then execs it, and that leaves
  an orphan in the last second of a copy of the job that ends badly. It ends badly if any of its
  processes had to be killed, its helpers had to be ended, it died of SIGKILL or crashed, or it
  exited with 101 or 102. Some of those can also mean that the job's tracker has died, which is the
  process named stet-exec. Such an orphan also keeps the run from being carried on, until it's gone.
- A run is carried on, and another process group has come to have an ID that's in FILE, but has lost
  its leader. If an earlier version saved FILE, any process with such an ID is taken for the job's.
- A run is carried on, and the process has FILE's real path in `LIDWATCH_RESUME`.

## The report

It's printed on standard error at the end. With `--report FILE` it's kept in that file instead, and
saved after each event and each awake minute, so there's one to read even if the battery dies.
If FILE is an ordinary file that exists at the start, it has to be empty or begin as a report does.
Otherwise lidwatch exits with 125, starts nothing and changes no file. **An earlier report is
replaced,** along with anything that was added to it, and so is whatever the job writes there. A
stream, as in `--report /dev/stdout >> log`, gets each save in turn.

    Job:     maps north
    Result:  stopped, because the calendar limit of 2027-01-08 06:00:00 UTC passed
    Time:    23:45:01.0 elapsed, 1:30:01.0 awake, 22:15:00.0 asleep

          From          To  Calendar                 What happened
     0:00:00.0   0:40:00.5  2027-01-07 08:00:00 UTC  awake for 40m 0.5s
     0:00:00.0              2027-01-07 08:00:00 UTC    started the job
     0:40:00.5   0:55:00.5  2027-01-07 08:40:00 UTC  asleep for 15m
     0:55:00.5   1:25:00.5  2027-01-07 08:55:00 UTC  awake for 30m
     1:05:01.0              2027-01-07 08:58:01 UTC    the calendar was set back by 7m
     1:25:00.5   6:25:00.5  2027-01-07 09:18:00 UTC  asleep for 5h
     6:25:00.5   6:45:00.5  2027-01-07 14:18:00 UTC  awake for 20m
     6:25:01.0              2027-01-07 14:18:01 UTC    the elapsed limit of 3h passed: refresh (outranked)
     6:25:01.0              2027-01-07 14:18:01 UTC    the laptop slept for 2h or more: restart
     6:25:01.0              2027-01-07 14:18:01 UTC    sent the job SIGTERM
     6:25:01.0              2027-01-07 14:18:01 UTC    the job was ended by SIGTERM
     6:25:01.0              2027-01-07 14:18:01 UTC    started the job
     6:45:00.5  23:45:00.5  2027-01-07 14:38:00 UTC  asleep for 17h
    23:45:00.5  23:45:01.0  2027-01-08 07:38:00 UTC  awake for 0.5s
    23:45:01.0              2027-01-08 07:38:01 UTC    the calendar limit of 2027-01-08 06:00:00 UTC passed: stop
    23:45:01.0              2027-01-08 07:38:01 UTC    the laptop slept for 2h or more: restart (outranked)
    23:45:01.0              2027-01-08 07:38:01 UTC    sent the job SIGTERM
    23:45:01.0              2027-01-08 07:38:01 UTC    the job was ended by SIGTERM

A run that was carried on is reported from its first start. Each time off has a row, such as "off
for 5m" or "off, and the laptop booted: the calendar moved forward by 9h", and the Time line ends
with their total, as in ", 0:05:00.0 off".

The clocks are read once a second, so an action can come up to a second after waking. A gap's length
is measured, but its place is only known to half a second. Sleeps within the same second count as
one. A sleep or a correction of under 0.1s isn't listed, and triggers no sleep rule.

## What's proved

Here a job has "ended" only once its last process has gone, helpers included.

For any readings of the clocks, it's proved of lidwatch's decisions that:

- Sleep uses up neither an awake-time allowance nor the grace before lidwatch sends SIGKILL.
- Setting the calendar changes no decision or wait, then or later, in a run that has no calendar
  limit. In any run, it never changes when an awake or elapsed limit is due. Sleeps and corrections
  of 0.1s or more are told apart, and measured exactly.
- A running job gets the strongest action that's due, and no other. A limit stays in force until it
  passes, and passes only once.
- Lidwatch plans to read the clocks again a second after it last did, or at the nearest limit or the
  end of the grace if that's sooner.
- A job that ended before it was asked to quit keeps its own exit code, unless it's to be restarted
  or retried, or lidwatch has received a signal. If a job was stopped, the result names the last
  signal that lidwatch saw before it ended or, if there was none, the rule that stopped it.
- If the runtime says that it had to end helpers, the run never succeeds without a row for that.
- A retry is granted exactly when the job has failed by itself, a retry is left, and no restart,
  stop or signal came with its end. Nothing else uses one up.
- Carrying a run on gives back no retry that was saved as used. A power cut does give back those
  that were used since the last save.
- Each instant of the run is in exactly one awake stretch, gap or time off, and each sleep that's
  seen adds one gap of exactly its length.
- Carrying a run on leaves its awake time just as it was saved, and adds the time off to its elapsed
  time, or nothing after a boot. The limits that have passed by then come due, and no other limit or
  sleep rule does. The date makes no difference unless the run has a calendar limit.
- A stop that has come due finishes the run, whatever the clocks say later. Without one, a job that
  dies of SIGTERM or exits with 143 never does.

It's proved of the code around those decisions that:

- Once the options are parsed, each limit and sleep rule keeps its own clock and action, and
  `--retry` its number. Handing them to the run is only tested.
- Each decision is given the clocks as they were read after the wait, and the job's end or the
  signal that the wait returned. Lidwatch tries to send each signal that's decided on, just once,
  and sends no other itself but a SIGCONT when the job is asked to quit.
- The job is only restarted or retried once its last copy is reported to have ended and a search has
  then found none of its processes, and never after a stop. If the search finds one, or fails, the
  run ends there, even if a retry was granted. The search takes the runtime's word for it that a
  copy that didn't end badly has left none.
- A record reads back just as it was written. The job is never started if the record that was read
  is finished, or if a stop came due in the time off. Once FILE has been found unfit, nothing is
  saved.
- With `--report`, nothing is started or saved until its file has passed the check at the start.
  What that check accepts is only tested.
- The loop that enforces the limits touches no file and prints nothing.
- The exit code for each outcome is the one given above.
- The report's table has one row for each stretch, gap, time off and recorded event, with each
  event under the stretch in which it was noticed. Each rule that came due is recorded once, and is
  marked "(outranked)" exactly when a stronger action was taken or under way, where a retry ranks
  as a restart. Each retry is recorded once, just after the job's end.

## What's only tested

- **The processes that a job leaves behind.** Stet's runtime finds them, times both their graces,
  ends them, and reports that and the job's end once they've gone, so the proofs stop there.
  test/helpers_finish_or_are_reported.sh checks that they either finish or are reported, test/helpers_grace_is_awake_time.sh that neither
  sleep nor the calendar uses up a grace, and test/no_start_beside_a_survivor.sh that the search finds one that the
  runtime gave up on or lost track of. Telling the job's processes from others is only tested too.
- **Waking on time.** The proof is about the wait that's asked for. test/slow_disk.sh checks that
  the thread that saves the report doesn't hold up the loop.
- **That one FILE never has two copies running.** A lock on FILE keeps out a second lidwatch, and
  test/resume.sh races several. The lock goes if lidwatch is killed, so the next one looks for the
  job's saved tracker, process group and survivors, and for `LIDWATCH_RESUME`, as test/no_overlap_after_a_kill.sh
  checks. That can miss a process that has dropped the variable, as under `env -i`, or is another
  user's: if lidwatch was killed before that start was saved, or if the process left the group and
  the tracker was killed too or gave up on it.
- **Saving the record:** when it's saved, that a power cut leaves it whole, and that a damaged one
  is refused. So are reading an earlier version's record, noticing a boot, what a signal after the
  job's end leaves, and the number in `LIDWATCH_START`.
- That a job that couldn't be started isn't retried, and that a signal that came before the job's
  end is seen in time to prevent a retry.
- Reading the clocks, parsing the options, and working out a calendar limit's moment.
- The rest of the report's wording, its times and totals, and printing and saving it.
- Ending by the signal that was received, the exit code 125, and whether a job that couldn't be
  started was missing (127) or not (126).

The tests compare whole simulated runs with a model, down to the events in the report. Their jobs
succeed, fail, quit at once or refuse to, and some runs are retried, interrupted, or cut off and
carried on. The scripts run the built program on real processes, with the kernel's clock readings
shifted as a sleep would shift them, or with its system calls slowed or refused. None really
suspends or boots a machine.

That the running clock and the uptime never go back is checked at run time, against the last look.
