// Runs one rig's test against its controller. Each rig has its own task, and a time limit on every
// wait, so that one can't hold up another.
import tasks
import ./alarms { Standing }
import ./controller { Controller }
import ./overheating_reminder { OverheatingReminder }
import ./program { Assignment }
import ./progress { Start }
import ./records { Records }
import ./report
import ./rig { Findings, Rig }
import ./screen { Screen }
import ./shutdown { Shutdown }
import ./stretch_log
import ./timeline { Timeline }
import ./wording

// A program with slow polls still starts and shuts down promptly.
const brisk_poll = 1s

const alarm_repeat = 1m

type Supervisor {
  name: Text,
  rig: Rig,
  controller: Controller,
  timeline: Timeline,
  signals_seen: Int = 0,
  activity_shown: Text = "",
  standing_shown: (Standing, Moment)? = none,  // and when it was last printed
  findings_recorded: Findings = Findings {},
  is_silent: Bool = false,
  period_recorded: Moment? = none,
  owes_row: Bool = false,
}

pub data Outcome { phase: rig.Phase, is_saved: Bool }

// Returns once the rig's test is over, or the technician has given up on its shutdown.
pub fn supervise(assignment: Assignment, folder: Path, take start: Start) -> Outcome {
  not_before = if start is :resumed(earlier) { earlier.updated } else { none }
  var timeline = Timeline.new(assignment.program.quiet_after, not_before)
  if edit start is :resumed(earlier) {
    earlier.resume(timeline.now())
    screen.tell(
      assignment.name,
      if earlier.is_over() {
        "its test in this folder has already ended"
      } else {
        "resuming its test"
      },
    )
  }

  test_so_far = match take start {
    :new_test(replaces_unfinished_soak) =>
      Rig.new(assignment.program, timeline.now(), replaces_unfinished_soak)
    :resumed(earlier) => earlier
  }

  var supervisor = Supervisor {
    name: assignment.name,
    rig: test_so_far,
    controller: Controller.new(assignment.controller),
    timeline,
  }

  (_, is_saved) = with Records = records.Outbox.new(),
      OverheatingReminder = overheating_reminder.Switch.new() {
    tasks.all(
      () => {
        tasks.cancel_when(
          () => supervisor.run(),
          () => overheating_reminder.repeat(assignment.name, alarm_repeat),
        )
        Screen.show("\n{report.write(assignment.name, supervisor.rig)}")
        Records.close()
      },
      () => records.keep(folder, assignment),
    )
  }

  Outcome { phase: supervisor.rig.phase, is_saved }
}

spec fn Supervisor.has_shown_alarms(self) -> Bool {
  @standing_shown?.0 == @rig.alarms.standing and @rig.alarms.unprinted.is_empty()
}

fn Supervisor.run(edit self) {
  // The only thing that's sent is what the rig's rules have just chosen.
  claim before Controller.ask(_, sent, _) {
    last Rig.next_request returned chosen and chosen == sent
  }

  // Once a signal has been counted, every request is chosen for a rig that's shutting down.
  claim before Rig.next_request(asking, _, _) {
    last Shutdown.count returned signals and (signals <= 0 or asking.phase.stop() is not none)
  }

  // It never waits for the disk or for a reader, and a controller only gets its time limit.
  claim never uses files
  claim never uses Stdout
  claim never uses Console
  claim never uses Log
  claim before Controller.ask(_, _, limit) { last Rig.time_limit returned most and limit <= most }

  // No request or sleep is allowed to last past the time when the rig's next alarm is due.
  claim before Controller.ask(_, _, limit) {
    last Rig.time_to_alarm returned left and limit <= left
  }

  claim before shutdown.sleep(time, _) { last Rig.time_to_alarm returned left and time <= left }

  // The alarm has been published before each wait, even if no request has ever ended.
  claim before Supervisor.poll(polling, now) {
    if polling.rig.phase is :unloading(stop) and now - stop.at >= polling.rig.program.alarm_after {
      polling.standing_shown is some((:not_unloaded, _))
    }
  }

  // So has every other, even if the reply that raises it also ends the shutdown.
  claim before Supervisor.poll(polling, _) { polling.has_shown_alarms() }
  claim before Supervisor.sleep_until(idle, _) { idle.has_shown_alarms() }
  claim if @rig.is_over() and not (old @rig).is_over() { @has_shown_alarms() }
  claim never uses Rig.take_unprinted_alarms except [Supervisor.publish]

  // No request heats a furnace again in the hold or a shutdown, unless that alarm has been raised.
  claim before Rig.next_request(asking, now, is_saved) {
    if rig.has_lost_heat(asking, now) and asking.next_request(now, is_saved) is :heat(_) {
      asking.alarms.has_warned_of_reheating
    }
  }

  loop {
    began = @timeline.now()
    if @is_abandoned() {
      return @show("given up on; the rig needs to be made safe by hand")
    }

    @heed_signals(began)
    @rig.note_time(began)
    @publish()
    if @rig.is_over() { return }
    if not @poll(began) { continue }
    @publish()
    @log_reading()
    if @rig.is_over() { return }
    @sleep_until(began + @poll_interval())
  }
}

// Wakes early for a signal, or to raise or repeat an alarm.
fn Supervisor.sleep_until(edit self, next_poll: Moment) {
  now = @timeline.now()
  wake_at = if @standing_shown is some((_, at)) {
    min(next_poll, at + alarm_repeat)
  } else {
    next_poll
  }

  shutdown.sleep(min(wake_at - now, @rig.time_to_alarm(now)), @signals_seen)
}

// It takes a further signal after the alarm has been raised, so an impatient one doesn't count.
fn Supervisor.is_abandoned(self) -> Bool {
  0 < @signals_seen < Shutdown.count() and @standing_shown is some((:not_unloaded | :not_cooled, _))
}

fn Supervisor.heed_signals(edit self, now: Moment) {
  @signals_seen = Shutdown.count()
  if @signals_seen > 0 { @rig.interrupt(now) }
}

fn Supervisor.poll_interval(self) -> Duration {
  usual = @rig.program.poll_every
  if @rig.phase.is_under_way() { usual } else { min(usual, brisk_poll) }
}

// Returns false if it stopped waiting for the reply, to heed a signal or raise an alarm. That isn't
// held against the controller, and the request is just chosen again if it's still wanted.
fn Supervisor.poll(edit self, asked_at: Moment) -> Bool {
  // The rules are given every reply that comes, and no other, with the time when it came.
  claim if Controller.ask returned :status(_) { result and Rig.observe.calls.size == 1 }
  claim before Rig.observe(_, observed, since, until, heard) {
    last Controller.ask(_, sent, _) returned answer
      and observed == sent
      and (if answer is :status(status) { heard == status } else { heard is none })
      and since == asked_at
      and last Timeline.now returned time
      and until == time
  }

  claim before Rig.observe(_, _, _, _, _) {
    after Controller.ask returned _ { Timeline.now called }
  }

  claim before Rig.next_request(_, _, is_saved) { last Records.is_hold_saved returned is_saved }

  request = @rig.next_request(asked_at, Records.is_hold_saved())
  (time_limit, time_to_alarm) = (@rig.time_limit(request), @rig.time_to_alarm(asked_at))
  reply = tasks.cancel_when(
    () => @controller.ask(request, min(time_limit, time_to_alarm)),
    () => shutdown.sleep(time_to_alarm, @signals_seen),
  )

  now = @timeline.now()
  match reply {
    :canceled => return false
    :missed(_) if now - asked_at >= time_to_alarm => return false
    :status(status) => {
      @rig.observe(request, asked_at, now, status)
      if @is_silent { @show("the controller is answering again") }
      @is_silent = false
    }
    :missed(why) => {
      @rig.observe(request, asked_at, now, none)
      if not @is_silent { @show("no reply from the controller: {why}") }
      @is_silent = true
    }
  }

  true
}

// Shows and saves any change. Its row in the log waits for the next fresh reading. A new finding is
// only saved.
fn Supervisor.publish(edit self) {
  // Each new alarm goes to the screen, and overheating switches its reminder on.
  claim @has_shown_alarms()
  claim if @rig.alarms.standing is some(alarm) and alarm != (old @standing_shown)?.0 {
    (any screen.tell(_, message) returned _ { message == "ALARM: {alarm.description}" })
      and any Records.post(batch) returned _ { batch.rig.alarms.standing == alarm }
  }

  claim every alarm in old @rig.alarms.unprinted {
    any screen.tell(_, message) returned _ { message == "ALARM: {alarm.words()}" }
  }

  claim if (old @rig.alarms.unprinted).has(:overheated) { OverheatingReminder.switch_on called }

  // Each goes to the records too.
  claim @findings_recorded.alarms_raised == @rig.alarms.raised.size
  claim if @rig.alarms.raised.size != old @findings_recorded.alarms_raised {
    any Records.post(batch) returned _ { batch.rig.alarms.raised == @rig.alarms.raised }
  }

  // So does a new zero, without waiting for `log_every`.
  claim @findings_recorded.has_zero == (@rig.strains.zero is not none)
  claim if @rig.strains.zero is not none and not old @findings_recorded.has_zero {
    any Records.post(batch) returned _ { batch.rig.strains.zero == @rig.strains.zero }
  }

  // So does overheating, even if the test was already ending.
  claim @findings_recorded.has_overheated == @rig.overheating.is_confirmed()
  claim if @rig.overheating.is_confirmed() and not old @findings_recorded.has_overheated {
    any Records.post(batch) returned _ {
      batch.rig.overheating == @rig.overheating and batch.rig.alarms.raised == @rig.alarms.raised
    }
  }

  is_new_alarm = @rig.alarms.standing != @standing_shown?.0
  is_new_activity = @show_activity()
  @show_alarms()
  findings = @rig.findings()
  if is_new_activity or is_new_alarm or findings != @findings_recorded {
    Records.post(records.Batch { rig: @rig, rows: "" })
    @findings_recorded = findings
  }

  if is_new_activity or is_new_alarm { @owes_row = true }
}

// Returns whether it has changed.
fn Supervisor.show_activity(edit self) -> Bool {
  activity = wording.activity(@rig)
  if activity == @activity_shown { return false }
  @show(activity)
  @activity_shown = activity
  true
}

fn Supervisor.show_alarms(edit self) {
  now = @timeline.now()
  if @rig.alarms.standing is some(standing) {
    is_recent =
      @standing_shown is some((shown, at)) and shown == standing and now - at < alarm_repeat
    if not is_recent {
      screen.sound(@name, :standing(standing))
      @standing_shown = (standing, now)
    }
  } else if @standing_shown.take() is not none {
    @show("the alarm has cleared")
  }

  for alarm in @rig.take_unprinted_alarms() {
    screen.sound(@name, alarm)
    if alarm is :overheated { OverheatingReminder.switch_on() }
  }
}

fn Supervisor.show(self, message: Str) { screen.tell(@name, message) }

// Saves the records at each multiple of `log_every`, and logs the reading if a row is owed.
fn Supervisor.log_reading(edit self) {
  period = @timeline.now().round_down(@rig.program.log_every)
  is_due = period != @period_recorded
  @period_recorded = period

  row = if is_due or @owes_row { stretch_log.row(@rig) } else { none }
  @owes_row = (is_due or @owes_row) and row is none
  if is_due or row is not none { Records.post(records.Batch { rig: @rig, rows: row else "" }) }
}
