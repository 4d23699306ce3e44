# Notes

## Open questions
SPEC.md is a brief, so these were decided without the owner.

- **Does a restart renew the limits?** No. They count from the start of the whole run, so a job
  that keeps being restarted still has to finish within its allowance.
- **What if the job ends just as the laptop wakes, before it can be restarted?** If it succeeded,
  it's done. If it failed, the sleep may have broken it, so the restart goes ahead.
- **Should a run outlive a power cut?** It doesn't. The uptime starts again at each boot, so only
  the calendar would be left to measure elapsed time by.

## Rules that must always hold
1. Sleep never uses up my awake-time allowance, nor the time that my job is given to quit.
2. Changing the calendar never alters an elapsed-time limit, and is never taken for a sleep.
3. When several limits pass during one sleep, only the strongest action is taken.
4. The awake stretches and the gaps in the report cover the run, without overlap.
5. A limit that has passed is never missed, and never acts twice.
6. Two copies of my job never run at once, and a job that's been stopped is never started again.
