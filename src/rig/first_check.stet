// The first check. A rig is sent no command until it has shown that its load is off.
part of rig

fn Rig.advance_check(edit self, now: Moment, status: Status) {
  match @phase {
    :checking if looks_loaded(status, @program) => @stop(now, :found_loaded)
    :checking if @is_switched_off(status) =>
      @phase = :checking_to_stop(Stop { at: now, reason: :switched_off })
    :checking if @is_unloaded() => {
      @phase = :heating
      @heating_began = now
    }
    :checking_to_stop(stop) if looks_loaded(status, @program) => @phase = :left_alone(stop)
    :checking_to_stop(stop) if @is_unloaded() => @phase = :cooling(stop, now)
    else => {}
  }
}

fn Rig.end_overdue_check(edit self, now: Moment) {
  match @phase {
    :checking if now >= @check_deadline() => @stop(now, :no_readings)
    :checking_to_stop(stop) if now >= @check_deadline() => @phase = :left_alone(stop)
    else => {}
  }
}

fn Rig.check_deadline(self) -> Moment {
  if @phase is :checking_to_stop(stop) {
    stop.at + @program.quiet_after
  } else {
    @began + @program.alarm_after
  }
}

// The check is only passed by a rig whose load is off.
spec fn Step.check_needs_the_load_off(self, next: Rig) -> Bool {
  if @was.phase is :checking | :checking_to_stop(_)
      and next.phase is not :checking | :checking_to_stop(_) | :left_alone(_) {
    load_is_off(next.previous, next.latest, @program)
  }
}

// Time alone can only end the first check, and then there's an alarm.
spec fn time_only_ends_check(was: Rig, next: Rig) -> Bool {
  next.phase == was.phase
    or (was.phase is :checking | :checking_to_stop(_)
      and next.phase is :left_alone(_)
      and next.alarms.standing == :maybe_loaded)
}
