# creep

A creep test measures how a metal specimen slowly stretches while it's held hot and under load,
often for weeks. The test needs a certain amount of *qualified time*, which is time when the
specimen bears its load and fresh readings show its temperature inside a band that you choose. Any
other time is a *gap*, and has to be made up.

`creep` runs such tests on several rigs at once. It counts the qualified time, logs the stretch, and
reports every gap. It also unloads each specimen before it lets the furnace cool, since a specimen
that contracts under load can be ruined.

## Try it
You give the command a folder for its results, and a program file for each rig:

    creep --out FOLDER PROGRAM...

This is [demo/b.json](demo/b.json), a very short program. It soaks a specimen at 650 C for 3
seconds, and then holds it under 12,000 N for 10 seconds of qualified time.

    {
      "name": "b",
      "controller": "127.0.0.1:7602",
      "target_c": 650,
      "band_low_c": 647,
      "band_high_c": 653,
      "soak": "3s",
      "load_n": 12000,
      "load_tolerance_n": 120,
      "unloaded_within_n": 50,
      "hold": "10s",
      "steady_for": "2s",
      "log_every": "2s"
    }

From the top of this project, build the command as tmp/main, start the simulated rigs, and run it.
The test takes half a minute. Add demo/a.json to the last line to run two rigs at once.

    stet build
    python3 demo/rigs.py &
    sleep 1; tmp/main --out tmp/demo demo/b.json

It prints what the rig is doing, and then a report like this one. The first gap is the wait for the
load to go on and settle. The second is there because the simulated furnace overshoots.

    Creep test on rig b
    Result       complete; unloaded, furnace off
    Temperature  650 C (647 to 653), with a soak of 3s
    Load         12000 N (11880 to 12120)
    Started      2027-01-07T08:07:42.006Z
    Hold         20.027s, from 2027-01-07T08:07:48.014Z to 2027-01-07T08:08:08.041Z
    Qualified    10.016s of 10s required
    Not counted  10.011s in 2 gaps
    Unloaded     confirmed at 2027-01-07T08:08:10.045Z

    Gaps
    2027-01-07T08:07:48.014Z to 2027-01-07T08:07:52.019Z  4.005s  applying the load, load out of tolerance
    2027-01-07T08:07:57.027Z to 2027-01-07T08:08:03.033Z  6.006s  above the band

For each rig, the folder has NAME.csv (the stretch log), NAME.txt (the report so far) and NAME.state
(the progress, for resuming). Use a new folder for each new test.

## Running a test
A test goes through four stages:
1. **The first check** makes sure that the rig has no load on it.
2. **The soak** heats the specimen, and waits until its temperature has stayed in the band for long
   enough.
3. **The hold** applies the load and counts qualified time. The clock pauses if the temperature
   leaves the band, the load is out of tolerance or a sensor goes quiet, and it starts again once
   the readings are steady. A reading is *fresh* if it's a new sample, and the reply before it was
   asked for within `quiet_after`.
4. **The shutdown** takes the load off, and switches the furnace off once the load sensor confirms
   that. Without confirmation it keeps the furnace on, raises an alarm and keeps trying.

A test ends early if you stop it, if its specimen ruptures or reaches a strain limit, or if its
furnace overheats. The shutdown is the same each time.

- **To stop every rig,** press Ctrl-C, or send SIGTERM, SIGHUP or SIGQUIT. Closing the terminal does
  that too, so start a long test under `nohup` or `tmux`.
- **To stop one rig** that's under load, release its load at the rig. Before the load, switch its
  furnace off. It then isn't loaded, and is only heated again if a load shows. A controller that
  restarts and forgets its setpoint looks the same, and ends that test too. A setpoint that's only
  changed during the soak is put back.
- **If a rig won't shut down,** the program stays running. Another Ctrl-C after the alarm gives up
  on that rig, and leaves its furnace on.
- **After a crash or a power cut,** run the same command again. The outage becomes a gap. If the
  furnace went off in the hold, it's heated again, with an `ALARM` that says how far it had cooled.
- **If a rig's NAME.state is damaged or can't be read,** there's one `ALARM` for it at the start.
  That rig gets no request and its files stay as they are. The others run, and the exit code is 4.
- **If you leave out a program** whose rig has a NAME.state in the folder, the same happens, unless
  that file shows that its test ended unloaded and off. Give its program again to resume it.
- **To clear either alarm,** unload the rig and switch it off by hand, and then move its NAME.state
  out of the folder. Keep NAME.csv and NAME.txt elsewhere too if you'll give its program again,
  since that then starts a new test.

| Exit code | Meaning (the highest of any rig) |
|-|-|
| 0 | Every test is complete |
| 1 | A test ended early, which includes a rupture, the strain limit and overheating |
| 2 | An option, a program or the folder is wrong. No rig was touched, so one that was hot still is |
| 3 | Some records couldn't be saved |
| 4 | A rig may still be hot or under load, and someone has to look at it |

With 0, 1 or 3, every test in the folder ended unloaded and off.

## A program
A program is a JSON file with these fields. Times look like `"90s"` or `"1000h"`.

| Field | Default | Meaning |
|-|-|-|
| `name` | | The rig's name: letters, digits, `-` and `_` |
| `controller` | | Its controller's HOST:PORT |
| `target_c`, `band_low_c`, `band_high_c` | | The temperature, and the band that includes it |
| `trip_c` | | Optional. A temperature above the band. A furnace that stays above it ends the test |
| `soak` | | How long it has to stay in the band before the load goes on |
| `load_n`, `load_tolerance_n` | | The load, and how far the measured one may be from it |
| `unloaded_within_n` | | A measured load this close to zero is off |
| `hold` | | The qualified time that's required |
| `soak_within` | `soak` plus 8h | How long heating and soaking may take before an alarm. Longer than `soak` |
| `steady_for` | 1m | How long readings have to be good before the clock starts or restarts |
| `quiet_after` | 5s | The longest wait for a fresh reading that isn't a gap. At least twice `poll_every` |
| `alarm_after` | 1m | How long trouble or an unloading may last before an alarm. At least `quiet_after` |
| `confirm_for` | 10s | How long fresh readings have to show a rupture, a strain or overheating |
| `poll_every`, `reply_within` | 1s, 2s | How often to ask the controller, and how long to wait for it. Only `cool` is waited for past `quiet_after` |
| `log_every` | 1m | How often to log the stretch and save the progress |
| `gauge_length_mm` | | Optional. The next three need it, and without it there are no strain results |
| `report_strains_pct` | | Optional. A strictly rising list of strains to report the time to |
| `stop_at_strain_pct` | | Optional. The strain that ends the test |
| `rate_over` | 10h | The length of the windows for the minimum creep rate |

The gauge length and the strains are above 0, with three decimal places at most.

## Alarms
An alarm is a line with `ALARM` in it. Those below are also listed in the report, and none of them
ends a test. A rig has one *standing* alarm at most, which is printed each minute until it clears.
If several of the soak's are due, the first here is shown:

| Stage | Standing alarm | Raised | Cleared |
|-|-|-|-|
| Soak | a sensor or the controller has gone quiet | After `alarm_after` with no fresh reading of every sensor | By such a reading |
| Soak | the furnace is above its band | When its temperature readings have all been above it for `alarm_after` | By the first that isn't |
| Soak | the soak has not finished in time | `soak_within` after this run began heating the rig | When the soak is over |
| Hold | conditions are bad, and no time is being counted | When the clock has been paused for `alarm_after`. A run of good readings that's then under way puts it off, until that run breaks | When the clock runs |
| Shutdown | unloading is not confirmed, so the furnace is being kept on | `alarm_after` into the shutdown | When it's confirmed |
| Shutdown | the furnace is not confirmed off | `alarm_after` after the unloading | When it's off |

Two more are given beside the standing one, and never clear. Neither changes a result or an exit
code, or lets another Ctrl-C give up on a rig.

| Alarm | Raised | Printed again |
|-|-|-|
| the furnace was off or turned down, and is being heated again from 20 C | When that's found in the hold or a shutdown. A quiet thermocouple gives no temperature | Not in that run, until a reply has shown the target |
| the furnace has overheated | When overheating is confirmed | Each minute and on resuming, until the rig is unloaded and off |

## Results
A rupture, a strain or overheating is *confirmed* once fresh readings have all shown it for
`confirm_for`. A fresh reading that doesn't, over `quiet_after` without one, or a restart begins the
wait again.

**Overheating.** From when a rig has passed its first check, a reading shows it if its temperature
is above `trip_c`, whatever the other sensors say. When that's confirmed, the test ends with the
usual shutdown. If it was already ending, or that reading ends it for another reason, it keeps that
result. Either way, the report has the first confirming reading and the highest of them:

    Temperature  650 C (647 to 653), with a soak of 30m0s and a trip above 700 C
    Overheated   from 2027-01-06T09:01:41.000Z, reaching 720 C

**Rupture.** Once a test has measured its load within tolerance, a reading shows rupture if the load
is still demanded but measures within `unloaded_within_n` of zero. When that's confirmed, the test
ends with the usual shutdown. The report gives the qualified time, and says that it broke between
the last fresh reading that measured more and the first confirming one.

**Strain.** Only a fresh reading in the hold, with a stretch and with the load within tolerance, has
a strain, whatever its temperature. The first is the zero. Strain is the stretch gained since then,
as a percentage of the gauge length. With `gauge_length_mm`, every report has a table like this:

    Gauge length        50 mm
    Zero                0.2 mm at 2027-01-06T09:00:00.000Z
    Latest strain       1.0002%
    Time to 0.1%        1h5m39s, in a gap
    Time to 0.5%        6h21m19s
    Time to 1%          13h17m59s
    Time to 2%          not reached
    Minimum creep rate  0.0720% per hour, from 1h5m39s to 11h5m39s

- Each listed strain, and the limit, has the qualified time at its first confirming reading. That's
  `in a gap` if the reading added no qualified time. Until then it's `not reached`, or
  `not confirmed` if the latest strain shows it.
- The test ends when the limit is confirmed. If that reading also completes the hold, it's complete.
- A window begins at the reading that starts or restarts the clock, and ends at the first one at
  least `rate_over` later, which begins the next. A pause discards an unfinished one. Its rate is
  the least-squares slope over all its fresh readings, and the earliest wins a tie. With no whole
  window, the minimum is `not measured`.

## A controller
A controller listens on TCP, and answers each line of JSON with one line.
[demo/rigs.py](demo/rigs.py) is an example. These are the requests:

    {"do":"read","id":1}
    {"do":"heat","id":2,"setpoint_c":650.000,"revision":0}
    {"do":"load","id":3,"demand_n":12000.000,"revision":1}
    {"do":"unload","id":4}
    {"do":"cool","id":5,"revision":3}

Each gets the rig's status, as it is after the request, with the request's `id`:

    {"id":3,"revision":2,"setpoint_c":650,"demand_n":12000,"sample":81,"temperature_c":649.8,"load_n":11998.5,"stretch_mm":0.0412}

- `setpoint_c` is null or left out while the furnace is off, and `demand_n` is 0 after `unload`. To
  refuse a command, leave them as they were.
- `sample` changes each time that the sensors are read, and a sensor that's quiet is null. Numbers
  are rounded to three decimal places, or six for `stretch_mm`. A sensor also counts as quiet if it
  sends another JSON value, Python's `NaN` or a number as wild as `9.9e37`, and the rest of the
  reply is still used. But a value such as C's `nan`, which isn't JSON, hides the whole reply.
- `revision` goes up with every request but `read`, obeyed or not, and with any change that's made
  at the rig. **A command that quotes another revision must be ignored.** That's what stops a
  delayed `load` from arriving after `cool`.
- A controller must keep its temperature and load when its connection drops. It may hang up
  between requests.

## Limits that a lab has to know
**`trip_c` doesn't replace a safety trip in the controller.**
- Even an overheating furnace stays on until the unloading is confirmed. With a jammed frame or a
  quiet load sensor, you only get alarms. A gap that never ends also leaves the rig hot, with an
  alarm.
- A failed thermocouple never trips, and nor does a controller that samples less often than
  `quiet_after`.
- A value that isn't JSON, such as `nan`, hides the whole reply. The controller then counts as
  silent, so nothing trips and no unloading can be confirmed.
- A furnace that goes off under load is switched on again, even if you switched it off by hand. That
  includes one whose load sensor is quiet after the load was asked for. A controller whose own trip
  has fired has to refuse that.
- A rig that fails its first check is left as it is, however hot.

**The controller and its sensors are believed.**
- A furnace is off when its reply has no setpoint, however hot it reads. The command doesn't wait
  for it to get cold.
- A load cell that fails to zero looks the same as a rupture. It ends the test, and its zero then
  confirms the unloading too.
- The zero for the strains is one reading, even a bad one, so a glitch there can end a test at its
  strain limit.
- A load that's released and put back between two replies is counted as if it had stayed on.
- A load that's measured in the soak, but not demanded, goes unremarked.
- There's no authentication, so keep controllers on a trusted network.

**Read the report, and not just the exit code.** A test can be complete, with code 0, though its
specimen went cold under load in a power cut, or overheated while it was being unloaded.

**A run only knows what's in its folder.**
- A resumed hold takes over any specimen that has the same load, even another test's.
- A kill loses what hadn't reached the disk. The qualified time since the last save becomes part of
  the gap. If a shutdown, an overheating or a time to a strain is lost, the next run goes on without
  it. If the zero is lost, it takes a new one, and its strains leave out what came before.
- A test is only resumed with the same program and address. If one differs, no rig is started.
- Two supervisors with different folders aren't detected. Both can take a rig before its load is on,
  and both then report on one specimen, so give each rig to only one.

## What's proved
The compiler proves these rules for every reply that a controller could give. The proofs start from
programs and replies that have been read, and end at what's handed over to be sent, printed or
saved.

- The furnace is never told to go off or down unless two replies in a row show no load demanded, and
  the second has a fresh reading that measures none.
- A signal that a rig has noticed stops its test, and a shutdown is never called off. It keeps
  asking for the unload until a reply shows no load.
- A new test sends no command until it has passed its first check. It only asks for the load after a
  whole soak in the band, and never during a shutdown.
- Only fresh readings in the band and under the load add qualified time, and each one does while the
  clock runs. A bad reading or a silence pauses the clock until readings are steady.
- The qualified time and the gaps add up to the whole hold, and every gap has a cause.
- A test is complete when it has its qualified time, and never with less.
- Rupture, the strain limit and overheating end a test once they're confirmed, and never before.
  No later reading or signal changes the zero or a time to a strain, and nor does resuming.
- There's an alarm for an unloading or a soak that takes too long, for confirmed overheating, and
  for a furnace that's heated again in the hold or a shutdown. A clock that stays paused has one
  too, unless good readings are under way. Each is queued for the screen and the report before the
  rig waits again.
- The exit code is only worked out as 0, 1 or 3 if every rig that was run ended unloaded and off,
  and no damaged or forgotten progress was found. It's only 0 if every test is also complete.

That a rig's time never runs backward is checked as the program runs.

## What's only tested
Everything else is tested against simulated rigs, with injected kills, power cuts and disk faults.
The command has never met a real controller.

- That a test does finish, and that a shutdown does end unloaded and off.
- That a stuck rig, a bad disk or unread output holds up no other rig. One script runs 200.
- Reading programs and replies, and writing requests, logs and reports.
- Saving and resuming, including progress from earlier builds, and finding progress that's damaged
  or forgotten.
- Keeping time, and waking for signals and alarms.
- That alarms are printed and repeated, when the other alarms are raised, and giving up on a rig.
- The minimum creep rate and the latest strain, and which result is given if there are several.
