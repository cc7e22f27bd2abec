# Notes

## Open questions
None.

## Rules that must always hold
1. Whatever ends my test, my specimen is never cooled until its unloading has been confirmed.
   Without that, the furnace stays hot and I get an alarm.
2. The load isn't applied until the temperature has been steady for the whole soak.
3. Time only counts while my specimen is under its load, with fresh readings inside my band. After
   a gap, it doesn't count until the readings are steady again.
4. Every moment of the hold is either qualified or in a gap that the report lists.
5. A test isn't called complete until it has all the qualified time that I asked for.
6. A test only ends for rupture, strain or overheating after `confirm_for` of fresh readings that
   all show it.
7. Once overheating is confirmed, the test doesn't go on, and no more time is counted.
8. I always get an alarm for a soak that overruns `soak_within`, a clock that stays paused, a
   furnace that's heated again in the hold or a shutdown, and confirmed overheating.
9. One rig's trouble never holds up the others. That goes for a rig that's stuck, while they run or
   shut down, and for one whose progress is damaged or forgotten, when they resume.
10. One record that can't be written never keeps the others waiting for its retry.
11. A restart never changes a saved zero, or a saved time to a strain.
12. However many runs are killed, a furnace that was saved as heating is never forgotten without an
    alarm.
13. If the command exits with 0, 1 or 3, every test in the folder ended unloaded and off.

## Other rules
**Starting**
- Two programs can't share a name or an address, and two supervisors can't share a folder. Program
  files have to be outside that folder.
- Host names are looked up at the start, for 2 s at most, to see whether two lead to one address.
  One that can't be looked up is only compared by its spelling.
- A rig is left alone, with an alarm that's printed once, if it's under load when a new test starts
  or gives no fresh reading of its load within `alarm_after`. Running the command again retries it.
- A rig that's stopped during its first check gets `quiet_after` to pass it, and then its furnace is
  switched off, since an earlier run may have left it on. Otherwise it's left alone.

**Commands**
- Heating and loading are each tried five times, and then the test stops. Unloading, cooling and
  restoring the heat under load are tried without limit, and so is reaching a silent controller.
- If a controller hangs up on a connection that had worked, the request is sent once more on a new
  one, as part of the same try. A connection that has been idle for over 10 s isn't used again.
- A signal, or an alarm that falls due, cuts short the request that's in flight. That isn't counted
  as a silence.
- A furnace that's turned down under load is set to its target again, and one that's turned up is
  left up. A specimen that this test never heated isn't heated in order to unload it.
- A furnace that's off when the load has been requested, but not taken, ends the test as switched
  off. That's how it looks if it's switched off in the soak's last poll.
- A load that's changed at the rig is never put back. A killed run's `unload` that arrives after the
  restart looks like such a change, and is reported as one.
- While the load is being applied, a rig that shows no load but whose revision has moved unseen, as
  behind a lost reply or a restart, may have been released. So that ends the test too.

**The clock**
- Each reading has to have all three sensors to count, in the soak too. An unloading only needs the
  load sensor.
- Every hold begins with a gap, while the load goes on and the readings become steady. A soak that
  has to be done again, after a restart or a silence just before the load, is part of that gap.
- A gap runs from the last good reading to the end of `steady_for`. Its causes are the first thing
  that was wrong with each reading: temperature, load, then quiet sensors.
- A hold ends when it's stopped, so the unloading isn't part of it. If the clock is running, it ends
  at its last good reading, unless that's older than `quiet_after`.
- Times are in UTC. Setting the date back changes nothing, even in a report's times. A leap ahead of
  over `quiet_after` is a gap, since the computer may have been asleep. As far as it only undoes a
  step back, it's taken as a correction, and adds just over `quiet_after`.

**Results**
- Overheating is looked for from the very reading that passes the first check, and all through a
  shutdown.
- A specimen that breaks before a fresh reading has its load within tolerance is a gap, with its
  alarm. A load further below zero than `unloaded_within_n` isn't a rupture, and counts as having
  measured more.
- If one reading gives several reasons to stop, the result is the first of these: the hold is
  complete, something was changed or refused at the rig, rupture, the strain limit. What else it
  confirms is still reported.
- Strains and rates are worked out exactly, and only rounded for the report, with halves going to
  the even digit. Either may be negative, and the minimum rate is then the most negative.

**Alarms**
- `soak_within` runs from when a rig passes its first check, or is resumed. The wait for the hold's
  alarm also begins again on resuming.
- A quiet thermocouple neither clears nor restarts the wait for "above its band".
- A soak that's done again is in the hold. So it gets the hold's alarm, which comes before one for
  `soak_within`, and the alarm for heating again.
- A stop clears an alarm from the soak or the hold, and the unloading then gets its own
  `alarm_after`.
- Repeating an alarm waits for a request that's in flight, except for overheating.
- If standard output is closed, lines go to standard error. If nobody reads it, the newest 10,000
  are kept, and they delay the exit by 5 s. If a paused terminal is then left with half a line, an
  exit code of 0 becomes 101.

**Records**
- The log has a row at each `log_every`, and at each change in what a rig is doing or in its
  standing alarm, but only for a fresh reading. The progress is saved at those times, and at once
  when the load is first measured within tolerance, the zero is taken, a result is confirmed or an
  alarm is listed.
- A file that can't be written, or a log that another program has locked, is retried every 30 s with
  an alarm each time, and the test goes on. The load waits until the progress has been saved, but a
  shutdown never waits for the disk.
- A rig's files are written one at a time. So a try at a locked log holds up the other two for half
  a second, and a write that the disk never answers holds them up, with its own alarm.

**Resuming**
- A later run goes by NAME.state alone, and rewrites the report from it. A test that hadn't finished
  its soak starts again, and one that has ended is only reported again.
- A test that starts again may have another program. It may only have another address if no run
  saved it as heating or soaking, or if it has been left alone since. That `ALARM` and code 4 are
  then the last word on the first controller.
- Progress has a checksum, so a changed bit is damage. Only a file whose NAME could be a rig's name
  is taken for progress, so `b.old.state` is ignored. One of over 1 GiB counts as unreadable.
- Progress from any earlier build is resumed:
  - If it has no checksum, then until it's saved again, damage to it can go unseen or look like a
    different program.
  - If it's from before ruptures were detected, the report has the specimen breaking after its last
    good reading, until a later one measures the load.
  - If it has overheating with no alarm, it gets that on resuming, unless its test has ended.
