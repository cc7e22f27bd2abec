# Notes

## Open questions
None.

## Rules that must always hold
1. My specimen is never cooled until its unloading has been confirmed. Without that, the furnace
   stays hot and I get an alarm. That goes for a broken one too, and for a furnace that overheats.
2. Time only counts while my specimen is under its load, with fresh readings inside my band. After
   a gap, it doesn't count until the readings are steady again.
3. A test isn't called complete until it has all the qualified time that I asked for.
4. Every moment of the hold is either qualified or in a gap that the report lists.
5. The load isn't applied until the temperature has been steady for the whole soak.
6. One stuck rig never holds up the others, while they run or while they shut down.
7. If the command exits with 0, 1 or 3, every test in the folder ended unloaded and off.
8. One rig's damaged or forgotten progress never keeps another from resuming.
9. A soak that overruns `soak_within` always has an alarm.
10. A test only ends for rupture or strain after `confirm_for` of fresh readings that all show it.
11. A restart never changes a saved zero, or a saved time to a strain.
12. A test only ends for overheating after `confirm_for` of fresh readings that are all above
    `trip_c`.
13. Once overheating is confirmed, the test doesn't go on, and no more time is counted.
14. However many runs are killed, a furnace that was saved as heating is never forgotten without an
    alarm.
15. One record that can't be written never keeps the others waiting for its retry.
16. A clock that stays paused, a furnace that's heated again in the hold or a shutdown, and
    confirmed overheating each always have an alarm.

## Other rules
- A gap that never ends, or a furnace that's turned up under load, leaves the rig hot with an alarm,
  unless it goes above `trip_c`.
- The reading that passes a rig's first check is the first that can show overheating. A rig that's
  left alone isn't switched off, however hot it is.
- Overheating is still looked for during a shutdown, until the furnace is off. It's then saved at
  once and reported, but changes neither the result nor the exit code, even if that's 0.
- Switching off doesn't wait for the disk. If overheating is never saved, the next run doesn't know
  of it, so a test that was still soaking starts again.
- A rig that's under load when a new test starts is left exactly as it is, with an alarm.
- A furnace that goes off under load is switched on again. A controller whose own safety trip has
  fired has to refuse that.
- Each reading has to have all three sensors to count, in the soak too. An unloading only needs the
  load sensor.
- A measured load outside its tolerance is a gap, as a temperature outside the band is. So is the
  wait for a rupture to be confirmed.
- A fresh reading whose load sensor is quiet shows no rupture and no strain, so it begins each wait
  again. One with no stretch does that for the strains. A reading that isn't fresh changes nothing.
- Only a fresh reading counts as having measured the load. A specimen that breaks before one has the
  load within tolerance is a gap, with its alarm.
- A load that measures further below zero than `unloaded_within_n` isn't a rupture, and counts as
  having measured more.
- If one reading confirms the strain limit and shows the load changed at the rig, the result is the
  changed load. The time to that strain is still reported.
- Progress from before ruptures were detected only knows its last good reading, so the report has
  the specimen breaking after that one, until a later one measures the load.
- The progress is saved at once when the load is first measured within tolerance, and when a strain
  is confirmed, as it is for the zero. Those add no row to the log.
- If the supervisor is killed before the zero reaches the disk, the next run takes a new zero, so
  its strains leave out what was gained until then. The zero's time in the report shows it.
- Strains and rates are worked out exactly, and only rounded for the report, with halves going to
  the even digit. Either may be negative, and the minimum rate is then the most negative.
- Every hold begins with a gap, while the load goes on and the readings become steady.
- A gap runs from the last good reading to the end of `steady_for`, so that wait isn't counted. Its
  causes are the first thing that was wrong with each reading: temperature, load, then quiet
  sensors.
- A hold ends when it's stopped. If the clock is running, it ends at its last good reading, unless
  that's older than `quiet_after`. The time that the unloading takes isn't part of it.
- Heating and loading are each tried five times, and then the test stops. Unloading, cooling and
  restoring the heat under load are tried without limit, and so is reaching a silent controller.
- If a controller hangs up on a connection that had worked, the request is sent once more on a new
  one, as part of the same try. A connection that has been idle for over 10 s isn't used again.
- A rig that gives no fresh reading of its load within `alarm_after` of the start is left alone,
  with an alarm. Running the command again retries it.
- A rig that's stopped during that first check gets `quiet_after` to pass it, and then its furnace
  is switched off, since an earlier run may have left it on. Otherwise it's left alone, with an
  alarm.
- `soak_within` runs from when a rig passes its first check, or is resumed. A quiet thermocouple
  gives no reading, so it neither clears nor restarts the wait for "above its band".
- A soak that has to be done again, after a restart or a silence just before the load, is part of
  the hold's first gap. So it gets the hold's alarm, which comes before one for `soak_within`.
- The wait for the hold's alarm only counts this run's time. The alarm clears when the clock runs
  again.
- A load that's changed at the rig ends the test, and is never put back. A killed run's `unload`
  that arrives after the restart looks the same, and is reported as that.
- While the load is being applied, a rig that shows no load but whose revision has moved unseen, as
  behind a lost reply or a restart, may have been released. So that ends the test too.
- If the furnace goes off under such a load, it's only switched on again if this test had heated it.
- A furnace that's off when the load has been requested, but not taken, ends the test as switched
  off. That's how it looks if it's switched off in the soak's last poll.
- The program exits once the furnaces are switched off, and doesn't wait for them to get cold.
- A signal, or an alarm that falls due, cuts short the request that's in flight. That isn't counted
  as a silence.
- A rig's alarm is printed again each minute until it clears, or after that if a request is in
  flight. The one for overheating doesn't wait for a request.
- If standard output is closed, lines go to standard error. If nobody reads it, the newest 10,000
  are kept, and they delay the exit by 5 s. If a paused terminal is then left with half a line, an
  exit code of 0 becomes 101.
- A rig that's left alone has its alarm printed once. A stop clears an alarm from the soak or the
  hold, and the unloading then gets its own `alarm_after`.
- The alarms for overheating and heating again add no row to the log, and no line says that they've
  cleared. A soak that's done again is in the hold, so heating again in it has the alarm.
- Overheating that an earlier build saved gets its alarm on resuming, unless that test has ended.
- The log has a row at each change and each `log_every`, but only for a fresh reading.
- A file that can't be written, or a log that another program has locked, is retried every 30 s with
  an alarm each time, and the test goes on. But the load isn't applied until the progress has been
  saved. A later run goes by NAME.state alone, and rewrites the report from it.
- A rig's files are written one at a time. So a try at a locked log holds up the other two for half
  a second, and a write that the disk never answers holds them up, with its own alarm.
- A resumed test loses the qualified time since its last save, which becomes part of the gap. One
  that hadn't finished its soak starts again, and one that has ended is only reported again.
- A test is only resumed with the same program and address. Otherwise no rig is started. One that
  starts again may have another program, but not another address if any run saved it as heating or
  soaking, and it hasn't been left alone since.
- A rig that was left alone may be given another address. If an earlier run had heated it, its
  `ALARM` and code 4 are then the last word on the first controller.
- Progress has a checksum, so a changed bit is damage. A file from a build without one is still
  resumed, but until it's saved again, damage to it can go unseen or look like a different program.
- Only a file whose NAME could be a rig's name is taken for progress, so `b.old.state` is ignored.
  One of over 1 GiB counts as unreadable, so that it can't use up the memory.
- Two programs can't share a name or an address, and two supervisors can't share a folder. Program
  files have to be outside that folder.
- Host names are looked up at the start, for 2 s at most, to see whether two lead to one address.
  One that can't be looked up is only compared by its spelling.
- Times are in UTC. Setting the date back changes nothing, even in a report's times. A leap ahead of
  over `quiet_after` is a gap, since the computer may have been asleep. As far as it only undoes a
  step back, it's taken as a correction, and adds just over `quiet_after`.
