# Reviews

## 2027-01-06, at 2a11eac
Two bugs, each of which needs a kill or a power cut at a bad moment. Both were seen in the built
program, against scripted controllers. Each program had a band of 647 to 653 C, a `trip_c` of 700, a
load of 12000 N, and the default times unless others are given.

### Bug 1: a locked log keeps the progress from being saved, so an overheated test can complete
**Input.** With a `hold` of 20s, wait until the clock runs. Then, all at once, lock a.csv as
`flock a.csv sleep 60` does, jam the frame, and have the furnace read 900 C. About 11 s later it
prints "the furnace overheated; unloading". Kill it 15 s after that. Release the lock and the frame,
let the furnace read 650 C, and run the same command.

**Right answer.** "the furnace overheated", the `Overheated` line and code 1, which is what the same
steps give without the lock. Overheating is saved at once, a locked log "doesn't stop the other
files" (NOTES.md), and by rule 13 the test doesn't go on. NOTES.md allows for overheating that's
never saved, and for retrying a failed disk every 30 s, but a.state could be written throughout.

**What it did.** The only alarm was about a.csv. At the kill, a.txt still said "clock paused: above
the band". The next run resumed the hold, counted 19 s more, and ended as "complete" with code 0.
Its report had no `Overheated` line.

The zero is lost in the same way. With short times, a `gauge_length_mm` of 50 and a.csv locked
during the soak, I killed it 20 s into the hold. The final report had a zero of 0.401098 mm, against
0.2 mm without the lock, and that hold's first time to 0.1% had never been saved.

### Bug 2: a second kill makes it forget a furnace that it left on, and exit with 0
**Input.** Kill it during a's soak. Run the same command while a's controller is silent, and kill
that after 20 s, before any alarm. Change `controller` to another rig's address, and run it again in
the same folder.

**Right answer.** A refusal with 2, as there is without the second run, or an `ALARM` and code 4. By
rule 7, code 0 means that every test in the folder ended unloaded and off, and NOTES.md refuses
another address for a test that was heating or soaking. Its one exception is a rig that was left
alone with an `ALARM` and code 4, and this one never had either.

**What it did.** It completed a test on the other rig and exited with 0. The first furnace was still
set to 650 C, and none of the three runs printed an `ALARM`.

### For the owner to decide
These follow from what README.md or NOTES.md says, but could hurt. I saw each one.
1. **An overheating furnace stays on while the load sensor is quiet,** even in the soak, when no
   load was ever requested. That's the open question in NOTES.md.
2. **An overheated furnace that's switched off by hand comes back on.** In the hold, at 900 C, with
   no load demanded any more and the load sensor quiet, it was set to 650 C again at once. Nothing
   was printed about that. Giving up on that rig takes Ctrl-C, which stops every other test too.
3. **A furnace that stays hot once it's off gets no alarm,** as with a welded relay. It still read
   900 C when the program said "furnace off" and exited with 1. So here `trip_c` ends the test
   before the repeating alarm that there would otherwise be.
4. **A thermocouple that fails in the hold never trips.** At 9.9e37 there's only the gap's alarm,
   and the furnace stays on. Such a failure can itself cause a runaway.
5. **Overheating while a completed test unloads gives code 0.** The specimen was at 900 C under its
   full load. The report says so, but no line was printed about the overheating at the time.
6. **One sensor's value can hide the whole reply,** if it isn't JSON: C's `nan` or `inf`, or an
   instrument's `+9.9E37`. Python's `NaN` is fine. With `"stretch_mm":nan`, 900 C never tripped, and
   no unloading could be confirmed, though there were alarms. README.md asks for JSON, but also says
   that a sensor that sends "anything else" only counts as quiet.
7. **A load cell that fails to zero** ends the test as a rupture, and confirms its unloading. The
   furnace is switched off straight afterward, whatever the frame is really doing.
8. **A rig that's left alone after a killed soak stays on,** even at 900 C. After one `ALARM` and
   code 4, another address is accepted, and the folder then gives code 0.
9. **One changed program keeps every rig from resuming.** Adding `trip_c` to b's program after a
   kill gave code 2, and left a hot and loaded. The message doesn't mention a.
10. **Two supervisors with different folders** both reported one specimen as complete.

### Also tried, with no bug found
- Every case in examples.jsonl and ticket.jsonl. A misspelled, repeated, quoted or too precise
  `trip_c`, times of 2,562,047 hours, and gauge lengths of 0.001 and 9e15 mm.
- With short times: the ticket's first case and its repeated report, exactly 700 C, a frozen sample
  at 900 C, and one reading that confirms both a rupture and overheating. A strain limit, and a
  creep rate with a known answer. Nineteen odd values from the stretch sensor.
- Slow, silent, refusing and hanging-up controllers among good ones. A hangup under `nohup`, a
  suspended supervisor, and a second one in the same folder.
- Progress or a log that was cut short, a log that was moved or was a pipe, and a folder that was
  linked, or replaced or removed while in use. Progress from the build before `trip_c` resumes.
- A NAME.state that's a link is resumed but can't be saved, with an alarm.
- 400 rigs with a limit of 1,024 open files all completed, though some saves had an alarm for too
  many open files and were retried.

I didn't try a full disk, a change of the date or a hold of real length.

## 2027-01-06, a second review, at f94823f
One new bug. The code is the same as in the review above, so its two bugs are still open, and I
looked elsewhere. Everything was seen in the built program, against scripted controllers, with the
same band, `trip_c` and load.

### Bug 3: a hold whose samples slow down stays paused with no alarm
**Input.** With the default times, a `soak` of 2s and a `hold` of 100h, wait until the clock runs.
From then on, have the controller change its `sample` only every 5 s, or at every fifth request. It
still answers each request at once, with 650 C, 12000 N and a stretch.

**Right answer.** `ALARM: conditions are bad, and no time is being counted` after a minute, repeated
each minute and listed in the report. NOTES.md promises an alarm once the clock has been paused for
`alarm_after`, and says that "a gap that never ends" has one. Its exception is for readings that are
"good and only waiting to be steady". But the program itself finds these too far apart, so they
never become steady. A `sample` that changes every 6 s does get the alarm, on time.

**What it did.** It printed "clock paused: readings too far apart" once, and then nothing until I
stopped it. The report had an unbroken gap of 5m29s, and no alarms. The specimen was hot and under
load throughout, with no time counted.

It's the same with a `poll_every` of 2s and a sample every 6 s, though not every 8 s. To see it
quickly, use a `poll_every` of 200ms, a `quiet_after` of 500ms, a `steady_for` of 2s and an
`alarm_after` of 3s. Once the clock runs, change `sample` at every third request. That gave a gap of
59 s with no alarm.

### For the owner to decide
These go on from the list above. Each is allowed by the rules, or could fairly be, but could hurt.

11. **A resumed hold takes over another test's specimen.** I killed a hold, made the rig safe by
    hand, and started a 100h test on it with the same load, in a new folder. The old command then
    counted the new specimen's time and stretch as its own, unloaded it, and exited with 0. That
    ended the new test. Unlike in 10, the load was already on, and `revision` had moved.
12. **A load that's released and put back between two replies is counted.** It was off for 2.4 s,
    behind one lost reply, and `revision` rose by two. That made no gap, and the test completed.
13. **A restart heats a rig that was made safe by hand, if its load sensor is quiet,** as when it's
    unplugged. After a killed hold, the furnace was off and no load was demanded. The rerun's first
    command set it to 650 C, and no line said so until the unloading's alarm.
14. **One bad stretch reading can end a test, if it's the zero.** With a gauge length of 50 mm and a
    limit of 1%, one reading of 0 mm and then a steady 2 mm gave "the strain limit was reached", at
    4%. A single 0 mm later in a hold made the minimum creep rate negative, with no warning.
15. **A load that's measured in the soak, but not demanded, goes unmentioned.** With 20000 N
    throughout the soak, the test was complete, with no alarm and nothing in the report.
16. **A controller that samples less often than `quiet_after` is heated, but can't trip.** With a
    sample every 6 s, it passed its first check, and was still on after 150 s at 900 C, with the
    band's alarm. At 650 C its soak kept starting again, and no alarm is due before `soak_within`.
17. **A specimen that went cold under load in a power cut can be complete.** It read 20 C under its
    full load at the restart. It was heated again and counted after `steady_for`, with no new soak,
    no alarm and code 0. The gap only adds "below the band", as it would for 646 C.

### Also tried, with no bug found
- 85 kills at random moments, with eight rigs. Each was loaded once and completed, its report added
  up, and its log stayed in order.
- Two changed bits in turn at each byte of a NAME.state. One that was a pipe, a folder, a link to a
  device, all zeros, doubled, missing, or a copy of another rig's.
- Holds that were saved by the builds before the results and before `soak_within`. Each resumed to
  completion, or to a rupture.
- 21,000 gaps on one rig, which delayed another's polls by under 20 ms. 300,000 polls beside silent,
  hanging-up and babbling controllers, in under 6 MB and with 15 open files at most.
- Replies with CRLF, extra fields, 30,000 nested lists, 60,000 digits or 10 MB without a newline. A
  controller that breaks the protocol by adding a line to each reply is unloaded and switched off,
  but that's never confirmed, so the program stays running.
- Output that was full or closed, a log that reached a limit on file size, and 500 signals at once.
- Odd names for rigs, folders and other files in the folder, a byte-order mark, IPv6, and other
  spellings of one address.

I didn't try a full disk, a change of the date or a hold of real length either.
