# creep

Supervises long creep tests on several rigs at once. For each rig it heats, soaks, applies the load,
and holds until there's enough qualified time. Then it unloads, and switches the furnace off only
once the load sensor confirms that. Without confirmation it keeps the furnace on, raises an alarm
and keeps trying. A test also ends if its specimen ruptures or reaches a strain limit, or if its
furnace overheats.

    creep --out FOLDER PROGRAM...

To build it and try it on two simulated rigs, which takes half a minute:

    stet build
    python3 demo/rigs.py &
    sleep 1; tmp/main --out tmp/demo demo/a.json demo/b.json

It prints what each rig is doing, any `ALARM`, and each rig's report. In FOLDER it keeps NAME.csv
(the stretch log), NAME.txt (the report so far) and NAME.state. Use a new folder for each new test.

- **To stop every rig,** press Ctrl-C, or send SIGTERM, SIGHUP or SIGQUIT. Closing the terminal does
  that too, so start a long test under `nohup` or `tmux`.
- **To stop one rig** that's under load, release its load at the rig. Before the load, switch its
  furnace off. It then isn't loaded, and is only heated again if a load shows. A controller that
  restarts and forgets its setpoint looks the same, and ends that test too. A setpoint that's only
  changed during the soak is put back.
- **If a rig won't shut down,** the program stays running. Another Ctrl-C after the alarm gives up
  on that rig, and leaves its furnace on.
- **After a crash or a power cut,** run the same command again. The outage becomes a gap. If the
  furnace went off in the hold, it's heated again, with an `ALARM` that says how far it had cooled.
- **If a rig's NAME.state is damaged or can't be read,** there's one `ALARM` for it at the start.
  That rig gets no request and its files stay as they are. The others run, and the exit code is 4.
- **If you leave out a program** whose rig has a NAME.state in the folder, the same happens, unless
  that file shows that its test ended unloaded and off. Give its program again to resume it.
- **To clear either alarm,** unload the rig and switch it off by hand, and then move its NAME.state
  out of the folder. Keep NAME.csv and NAME.txt elsewhere too if you'll give its program again,
  since that then starts a new test.

| Exit code | Meaning (the highest of any rig) |
|-|-|
| 0 | Every test is complete |
| 1 | A test ended early, which includes a rupture, the strain limit and overheating |
| 2 | An option, a program or the folder is wrong. No rig was touched, so one that was hot still is |
| 3 | Some records couldn't be saved |
| 4 | A rig may still be hot or under load, and someone has to look at it |

With 0, 1 or 3, every test in the folder ended unloaded and off.

Two supervisors with different folders aren't detected. Both can take a rig before its load is on,
and both then report on one specimen, so give each rig to only one.

## A program
A JSON file for each rig, such as [demo/a.json](demo/a.json). Times look like `"90s"` or `"1000h"`.

| Field | Default | Meaning |
|-|-|-|
| `name` | | The rig's name: letters, digits, `-` and `_` |
| `controller` | | Its controller's HOST:PORT |
| `target_c`, `band_low_c`, `band_high_c` | | The temperature, and the band that includes it |
| `trip_c` | | Optional. A temperature above the band. A furnace that stays above it ends the test |
| `soak` | | How long it has to stay in the band before the load goes on |
| `load_n`, `load_tolerance_n` | | The load, and how far the measured one may be from it |
| `unloaded_within_n` | | A measured load this close to zero is off |
| `hold` | | The qualified time that's required |
| `soak_within` | `soak` plus 8h | How long heating and soaking may take before an alarm. Longer than `soak` |
| `steady_for` | 1m | How long readings have to be good before the clock starts or restarts |
| `quiet_after` | 5s | The longest wait for a fresh reading that isn't a gap. At least twice `poll_every` |
| `alarm_after` | 1m | How long trouble or an unloading may last before an alarm. At least `quiet_after` |
| `confirm_for` | 10s | How long fresh readings have to show a rupture, a strain or overheating |
| `poll_every`, `reply_within` | 1s, 2s | How often to ask the controller, and how long to wait for it. Only `cool` is waited for past `quiet_after` |
| `log_every` | 1m | How often to log the stretch and save the progress |
| `gauge_length_mm` | | Optional. The next three need it, and without it there are no strain results |
| `report_strains_pct` | | Optional. A strictly rising list of strains to report the time to |
| `stop_at_strain_pct` | | Optional. The strain that ends the test |
| `rate_over` | 10h | The length of the windows for the minimum creep rate |

The gauge length and the strains are above 0, with three decimal places at most.

The soak has three alarms. None ends the test, and if several are due, the first here is shown:

| Alarm | Raised | Cleared |
|-|-|-|
| a sensor or the controller has gone quiet | After `alarm_after` with no fresh reading of every sensor | By such a reading |
| the furnace is above its band | When its temperature readings have all been above it for `alarm_after` | By the first that isn't |
| the soak has not finished in time | `soak_within` after this run began heating the rig | When the soak is over |

The hold has one, "conditions are bad, and no time is being counted", once its clock has been paused
for `alarm_after`. A run of good readings that's then under way puts it off, until that run breaks.

Two alarms about the furnace are given beside any other. Each is saved at once and listed in the
report. Neither changes a result or an exit code, or lets another Ctrl-C give up on a rig.

| Alarm | Raised | Printed again |
|-|-|-|
| the furnace was off or turned down, and is being heated again from 20 C | When that's found in the hold or a shutdown. A quiet thermocouple gives no temperature | Not in that run, until a reply has shown the target |
| the furnace has overheated | When overheating is confirmed | Each minute and on resuming, until the rig is unloaded and off |

## Results
A rupture, a strain or overheating is *confirmed* once fresh readings have all shown it for
`confirm_for`. A fresh reading that doesn't, over `quiet_after` without one, or a restart begins the
wait again.

**Overheating.** From when a rig has passed its first check, a reading shows it if its temperature
is above `trip_c`, whatever the other sensors say. When that's confirmed, the test ends with the
usual shutdown. If it was already ending, or that reading ends it for another reason, it keeps that
result. Either way, the report has the first confirming reading and the highest of them:

    Temperature  650 C (647 to 653), with a soak of 30m0s and a trip above 700 C
    Overheated   from 2027-01-06T09:01:41.000Z, reaching 720 C

**Even an overheating furnace stays on until the unloading is confirmed.** With a jammed frame or a
quiet load sensor you only get alarms, so `trip_c` doesn't replace a trip in the controller.

**Rupture.** Once a test has measured its load within tolerance, a reading shows rupture if the load
is still demanded but measures within `unloaded_within_n` of zero. When that's confirmed, the test
ends with the usual shutdown. The report gives the qualified time, and says that it broke between
the last fresh reading that measured more and the first confirming one.

**A load cell that fails to zero looks the same as a rupture.** It ends the test, and its zero then
confirms the unloading too.

**Strain.** Only a fresh reading in the hold, with a stretch and with the load within tolerance, has
a strain, whatever its temperature. The first is the zero. Strain is the stretch gained since then,
as a percentage of the gauge length. With `gauge_length_mm`, every report has a table like this:

    Gauge length        50 mm
    Zero                0.2 mm at 2027-01-06T09:00:00.000Z
    Latest strain       1.0002%
    Time to 0.1%        1h5m39s, in a gap
    Time to 0.5%        6h21m19s
    Time to 1%          13h17m59s
    Time to 2%          not reached
    Minimum creep rate  0.0720% per hour, from 1h5m39s to 11h5m39s

- Each listed strain, and the limit, has the qualified time at its first confirming reading. That's
  `in a gap` if the reading added no qualified time. Until then it's `not reached`, or
  `not confirmed` if the latest strain shows it.
- The test ends when the limit is confirmed. If that reading also completes the hold, it's complete.
- A window begins at the reading that starts or restarts the clock, and ends at the first one at
  least `rate_over` later, which begins the next. A pause discards an unfinished one. Its rate is
  the least-squares slope over all its fresh readings, and the earliest wins a tie. With no whole
  window, the minimum is `not measured`.

## A controller
It listens on TCP, and answers each line of JSON with one line. [demo/rigs.py](demo/rigs.py) is one.
There's no authentication, so keep controllers on a trusted network. These are the requests:

    {"do":"read","id":1}
    {"do":"heat","id":2,"setpoint_c":650.000,"revision":0}
    {"do":"load","id":3,"demand_n":12000.000,"revision":1}
    {"do":"unload","id":4}
    {"do":"cool","id":5,"revision":3}

Each gets the rig's status, as it is after the request, with the request's `id`:

    {"id":3,"revision":2,"setpoint_c":650,"demand_n":12000,"sample":81,"temperature_c":649.8,"load_n":11998.5,"stretch_mm":0.0412}

- `setpoint_c` is null or left out while the furnace is off, and `demand_n` is 0 after `unload`. To
  refuse a command, leave them as they were.
- `sample` changes each time that the sensors are read, and a sensor that's quiet is null. Numbers
  are rounded to three decimal places, or six for `stretch_mm`. A sensor that sends anything else,
  or a number as wild as `9.9e37`, counts as quiet, and the rest of the reply is still used.
- `revision` goes up with every request but `read`, obeyed or not, and with any change that's made
  at the rig. **A command that quotes another revision must be ignored.** That's what stops a
  delayed `load` from arriving after `cool`.
- A controller must keep its temperature and load when its connection drops. It may hang up
  between requests.

## What's proved
The proofs start from a program's numbers, replies that have been parsed, and times that have been
read. They end at the request that's handed to the connection, and at what's queued to be printed or
saved. So two limits apply to every rule below:
- **A restart only knows what had reached the disk.** A kill can lose a shutdown, an overheating, a
  zero or a time to a strain, and the next run then goes on without it. Saving them, reading them
  back, and whether a saved test is resumed or starts again are only tested.
- **The controller is believed.** A furnace is off when its reply has no setpoint, however hot it
  reads, and a load is what the load sensor says.

**Shutting down**
- The furnace is never told to go off or down, unless the last two replies show that no load is
  demanded, and the later one has a fresh sample that measures none. That's all that it takes to
  confirm an unloading, whatever the other sensors say.
- Once a rig has noticed a signal, it's shutting down. A shutdown is never called off, even by
  resuming its test.
- Until a reply shows no load, a shutdown asks for the unload in at least one request of every
  three. While the unloading is confirmed, at least every other request is a `cool`. One that's cut
  short by a signal or an alarm isn't counted, and is chosen again.
- An unloading that's unconfirmed after `alarm_after` raises the alarm, even if the controller is
  silent. No wait is given a time limit that runs past that moment.
- If a recent reply shows that the furnace has gone off or down under load, the next request sets it
  to the target again, unless the last one did. That leaves out a specimen that this test never
  heated, and a rig that hasn't passed its first check.
- In the hold or a shutdown, a furnace that's off or turned down is never sent its target until the
  alarm for heating again has been raised, with the temperature in the reply that showed it. There's
  no second one until a reply has shown the target, and none in the first soak. That a restart gives
  it afresh, and that a furnace which is left off doesn't get it, are only tested.
- Once this run has seen the furnace at its target, a reply that shows it off ends the test, unless
  the controller has taken the load. A test that's stopped for that reason is never loaded, and is
  only heated if a recent reply shows a load.
- A rig is sent no command until it passes its *first check*, which needs its load confirmed off.
- Unless you give up on it, a test ends in one of two ways. It's *unloaded and off* when the reply
  to a `cool` shows the furnace off and doesn't show a load. Or it's left alone, with an alarm,
  because it didn't pass its first check.
- The exit code is 0, 1 or 3 exactly when each of this command's rigs ended unloaded and off, and no
  damaged or forgotten progress was found. It's 0 exactly when they were also complete and saved.
  Finding that progress, or a furnace that an earlier run left on, is only tested.
- If the folder is refused, no rig is touched.

**Counting**
- Qualified time only grows at a fresh reading that has every sensor, is inside the band and shows
  the load, and never by more than `quiet_after`. While the clock runs, each such reading does
  count.
- A bad reading or a longer silence pauses the clock, until readings have been good for
  `steady_for`.
- The qualified time and the list of gaps add up to exactly the length of the hold, and each gap has
  a cause. The hold lasts until it's stopped, or until a good reading within `quiet_after` of that.
- A resumed hold has its outage as a gap.
- Whenever the rules are given the time, a clock that has been paused for `alarm_after` has its
  alarm, unless a run of good readings had begun by then and is still unbroken. That the loop wakes
  for it, and that resuming begins that wait again, are only tested.
- A test is marked complete when it has the qualified time that its program asks for, and never with
  less.
- The load is only requested after a whole soak of fresh readings in the band, with the furnace
  still on, and never during a shutdown.
- A soak that's unfinished `soak_within` after this run began heating has an alarm, even if the
  controller is silent. Until there's an alarm, no wait is given a time limit past that moment.
- Once the controller has been seen to take the load, this run never requests it again, and a change
  to it ends the test. So does a `read` before then that shows a new revision and no demand, since
  the load may have gone on and off unseen.

**Rupture and strain**
- A test only ends for rupture or strain once that's confirmed, and the hold never goes on after it.
- Either of those, or a listed strain, is confirmed exactly when an unbroken run of fresh readings
  in the hold has shown it for `confirm_for`, with none more than `quiet_after` from the last. It's
  dated from the first of them, and is in a gap exactly when that one added no qualified time.
- No reading shows rupture until a fresh one has measured the load within tolerance. Qualified time
  that an earlier build saved also counts as such a reading, which is only tested.
- The zero is the first reading that has a strain. No later reading, signal or resuming changes it,
  or a time to a strain.
- The shutdown after either end is the one above.

**Overheating**
- A test only ends for overheating once that's confirmed. From then on it's shutting down, and no
  more time is counted. That's the shutdown above, so the furnace stays on until the unloading is
  confirmed, and is switched on again if it goes off under load.
- It's confirmed exactly when an unbroken run of fresh readings, from the one that passes the first
  check, has been above `trip_c` for `confirm_for`, with none more than `quiet_after` from the last.
  So it never is without a `trip_c`.
- It's dated from the first of them, and has the highest of their temperatures. No later reading,
  signal or resuming changes either.
- It has its alarm, even in a test that was already ending, and that's raised only once. The loop
  queues it for the screen and the report before it waits again or ends. Printing it again each
  minute and on resuming is only tested.
- A test that was already ending keeps its result. That another reason at the confirming reading
  comes first is only tested.

**The loop that runs a rig**
- It only sends the requests that those rules choose, and it gives the rules every reply.
- It queues each new alarm for the screen and the report before it waits again.
- It never uses the disk or prints by itself, and it gives a request `reply_within` at most.
- No number or index in this program's own code can overflow or go out of range, apart from counters
  that would take centuries.

That a rig's time never runs backward is checked as the program runs.

## What's only tested
- That a test does finish, and that a shutdown does end unloaded and off, with retries and late
  commands. That depends on the controller too.
- Reading program files and replies, including rounding and a wild value from one sensor.
- The minimum creep rate, the latest strain, and that the report lists each strain once and in
  order. They're compared with a slow model, or with cases that were worked out by hand.
- That a restart begins a wait for confirmation again, and that the zero and overheating are saved
  at once.
- Writing requests, reconnecting, and refusing two programs for one controller.
- That a released load isn't put back after a restart.
- That the rules are given the real time, even if the date is set, that a wait does end at its limit
  or at a signal, and that the program exits with the code that was worked out.
- That what's queued is printed and saved, and that logs and reports show what the rules worked out.
- When the other alarms are raised, which one is shown if several are due, and giving up on a rig.
- That damaged or forgotten progress is found and left as it is, while the other rigs resume, and
  that progress from before `soak_within`, the checksum, the results, `trip_c` and the furnace's two
  alarms still resumes.
- That a stuck rig, a bad disk or unread output holds up no other rig. test/real_rigs.py runs 200.
- That a furnace that was left heating keeps its address, however many runs are killed.
- That a record that can't be written doesn't keep the others waiting for its retry.
- Signals, and resuming after kills, power cuts and disk faults, which a simulation injects.

It has only met simulated controllers. [REVIEWS.md](REVIEWS.md) has what reviews have found.
