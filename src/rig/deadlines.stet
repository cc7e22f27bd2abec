// When each standing alarm is due. src/alarms.stet says what alarms there are.
part of rig

// A standing alarm that will be due at that time, unless things change.
data Deadline { at: Moment, alarm: Standing }

// The most urgent comes first.
fn Rig.deadlines(self) -> List<Deadline> {
  (alarm, at): (Standing, Moment) = match @phase {
    :checking | :checking_to_stop(_) => (:maybe_loaded, @check_deadline())
    :heating => (:no_readings, @sensors_heard_at + @program.alarm_after)
    :loading | :holding => (:not_counting, @hold_alarm_at())
    :unloading(stop) => (:not_unloaded, stop.at + @program.alarm_after)
    :cooling(_, unloaded_at) => (:not_cooled, unloaded_at + @program.alarm_after)
    :left_alone(stop) => (:maybe_loaded, stop.at)
    :ended(_, _) => return []
  }

  var deadlines: List<Deadline> = [Deadline { at, alarm }]
  if @phase is :heating and @above_band_since is some(since) {
    deadlines.push(Deadline { at: since + @program.alarm_after, alarm: :above_band })
  }

  // A restart or a silence just before the load means that the soak has to be done again.
  is_soaking = @phase is :heating or (@phase is :loading and not @soak.has_lasted(@program.soak))
  if is_soaking and @heating_began is some(began) {
    deadlines.push(Deadline {
      at: began + (@program.soak + @program.soak_leeway),
      alarm: :soak_overdue,
    })
  }

  deadlines
}

// A hold's trouble lasts until the clock runs again. But a run of good readings that's under way
// when the alarm falls due puts it off, until the first millisecond when that run has lapsed.
fn Rig.hold_alarm_at(self) -> Moment {
  due = @clock_ran_at + @program.alarm_after
  streak = @ledger?.steadiness.streak else return due
  if @is_counting() or @alarms.standing == :not_counting or streak.first > due { return due }
  max(due, streak.last + @program.quiet_after + 1ms)
}

fn Rig.due_alarm(self, now: Moment) -> Standing? {
  if @phase is :left_alone(_) { return :maybe_loaded }
  @deadlines().first_where(deadline => now >= deadline.at)?.alarm
}

// How long the caller may wait before it has to call `note_time`.
pub fn Rig.time_to_alarm(self, now: Moment) -> Duration {
  claim if @phase is :unloading(stop) and @alarms.standing != :not_unloaded {
    result.micros() <= (stop.at - now).micros() + max(@program.alarm_after, 0s).micros()
  }

  // Nor does a wait outlast the soak's time, unless there's an alarm already.
  claim every later: Moment {
    if @alarms.standing is none and is_soak_overdue(self, later) { result <= later - now }
  }

  // Only a more urgent alarm can take the place of the one that's raised.
  deadlines = @deadlines()
  raised = deadlines.find_where(deadline => deadline.alarm == @alarms.standing) else deadlines.size
  deadlines[..raised].map(deadline => deadline.at - now).min() else forever
}

// An unloading or a cooling that's unconfirmed after `alarm_after` has its alarm.
spec fn slow_shutdown_has_its_alarm(rig: Rig, now: Moment) -> Bool {
  if rig.phase is :unloading(stop) and now - stop.at >= rig.program.alarm_after {
    rig.alarms.standing == :not_unloaded
  } else if rig.phase is :cooling(_, unloaded_at) and now - unloaded_at >= rig.program.alarm_after {
    rig.alarms.standing == :not_cooled
  }
}

// The soak has had all of `soak_within`, and the load is still waiting for it.
spec fn is_soak_overdue(rig: Rig, now: Moment) -> Bool {
  (rig.phase is :heating or (rig.phase is :loading and not rig.soak.has_lasted(rig.program.soak)))
    and rig.heating_began is some(began)
    and now >= began + (rig.program.soak + rig.program.soak_leeway)
}

// A soak that overruns always has an alarm, and no other is called overdue.
spec fn overdue_soak_has_an_alarm(rig: Rig, now: Moment) -> Bool {
  if is_soak_overdue(rig, now) {
    rig.alarms.standing is not none
  } else {
    rig.alarms.standing != :soak_overdue
  }
}

// Once the clock has been paused for `alarm_after`, there's an alarm, unless a run of good readings
// had begun by then and is still unbroken.
spec fn paused_clock_has_its_alarm(was: Rig, next: Rig, now: Moment) -> Bool {
  due_at = was.clock_ran_at + was.program.alarm_after
  if in_hold(next.phase) and not next.is_counting() and now >= due_at {
    next.alarms.standing == :not_counting
      or (next.ledger?.steadiness.streak is some(streak)
        and streak.first <= due_at
        and now < streak.last + was.program.quiet_after + 1ms)
  }
}

// A new alarm is listed for the report.
spec fn new_standing_alarm_is_listed(was: Rig, next: Rig, now: Moment) -> Bool {
  standings(next.alarms)
    == if next.alarms.standing is some(alarm) and alarm != was.alarms.standing {
      standings(was.alarms) + [Raised { at: now, alarm: :standing(alarm) }]
    } else {
      standings(was.alarms)
    }
}
