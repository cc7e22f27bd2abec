// Runs one rig's test against its controller. Each rig has its own task, and a time limit on every
// wait, so that one can't hold up another.
import time
import ./controller { Controller }
import ./program { Assignment }
import ./report
import ./rig { Alarm, Rig }
import ./screen { Screen }
import ./shutdown { Shutdown }
import ./timeline { Timeline }
import ./wording

// A program with slow polls still starts and shuts down promptly.
const brisk_poll = 1s

const alarm_repeat = 1m

type Supervisor {
  name: Text,
  rig: Rig,
  controller: Controller,
  timeline: Timeline,
  signals_seen: Int = 0,
  activity_shown: Text = "",
  alarm_shown: (Alarm, Moment)? = none,
  is_silent: Bool = false,
}

// Returns once the rig's test is over, or the technician has given up on its shutdown.
pub fn supervise(assignment: Assignment) -> Rig {
  var timeline = Timeline.new(assignment.program.quiet_after)
  var supervisor = Supervisor {
    name: assignment.name,
    rig: Rig.new(assignment.program, timeline.now()),
    controller: Controller.new(assignment.controller),
    timeline,
  }

  supervisor.run()
  Screen.show("\n{report.write(assignment.name, supervisor.rig)}")
  supervisor.rig
}

fn Supervisor.run(edit self) {
  loop {
    began = @timeline.now()
    if @is_abandoned() {
      return @show("given up on; the rig needs to be made safe by hand")
    }

    @heed_signals(began)
    if not @rig.is_over() { @poll() }
    @show_activity()
    @show_alarm()
    if @rig.is_over() { return }
    shutdown.sleep(began + @poll_interval() - @timeline.now(), @signals_seen)
  }
}

// It takes a further signal after the alarm has been raised, so an impatient one doesn't count.
fn Supervisor.is_abandoned(self) -> Bool {
  0 < @signals_seen < Shutdown.count() and @alarm_shown is some((:not_unloaded | :not_cooled, _))
}

fn Supervisor.heed_signals(edit self, now: Moment) {
  @signals_seen = Shutdown.count()
  if @signals_seen > 0 { @rig.interrupt(now) }
}

fn Supervisor.poll_interval(self) -> Duration {
  usual = @rig.program.poll_every
  if @rig.phase is :heating | :loading | :holding { usual } else { min(usual, brisk_poll) }
}

fn Supervisor.poll(edit self) {
  asked_at = @timeline.now()
  request = @rig.next_request(asked_at)
  match @controller.ask(request, @rig.program.reply_within) {
    :status(status) => {
      @rig.observe(request, asked_at, @timeline.now(), status)
      if @is_silent { @show("the controller is answering again") }
      @is_silent = false
    }
    :missed(why) => {
      @rig.observe(request, asked_at, @timeline.now(), none)
      if not @is_silent { @show("no reply from the controller: {why}") }
      @is_silent = true
    }
  }
}

fn Supervisor.show_activity(edit self) {
  activity = wording.activity(@rig)
  if activity != @activity_shown { @show(activity) }
  @activity_shown = activity
}

fn Supervisor.show_alarm(edit self) {
  now = @timeline.now()
  alarm = @rig.alarm else {
    if @alarm_shown.take() is not none { @show("the alarm has cleared") }
    return
  }

  if @alarm_shown is some((shown, at)) and shown == alarm and now - at < alarm_repeat { return }
  @show("ALARM: {alarm.description}")
  @alarm_shown = (alarm, now)
}

fn Supervisor.show(edit self, message: Str) {
  Screen.show("{time.format(@timeline.now())} {@name}: {message}")
}
