// The alarm for a furnace that has gone off or down after its first soak, and is heated again.
part of rig

// This isn't left to `observe`, since a signal can turn a soak into a shutdown between replies.
fn Rig.warn_of_reheating(edit self, now: Moment) {
  status = @current_status(now) else return
  is_turned_up = status.setpoint_c is some(setpoint) and setpoint > @program.target
  if @phase is not :heating and @needs_heat(status) and not is_turned_up {
    @alarms.raise_reheating(now, status.temperature_c)
  }
}

spec fn is_off_or_down(status: Status, program: Program) -> Bool {
  status.setpoint_c is none or (status.setpoint_c is some(setpoint) and setpoint < program.target)
}

// The rig has just been heard to be off or turned down, and it's past its first soak.
pub spec fn has_lost_heat(rig: Rig, now: Moment) -> Bool {
  rig.phase is not :heating
    and just_heard(rig, now) is some(heard)
    and is_off_or_down(heard, rig.program)
}

// After its first soak, a furnace that's off or turned down is never heated without an alarm.
spec fn no_reheating_without_alarm(rig: Rig, now: Moment) -> Bool {
  every is_hold_saved: Bool {
    if has_lost_heat(rig, now) and rig.next_request(now, is_hold_saved) is :heat(_) {
      rig.alarms.has_warned_of_reheating
    }
  }
}

// That alarm is only raised for such a furnace, and is listed with that reply's temperature.
spec fn only_lost_heat_has_that_alarm(was: Rig, next: Rig, now: Moment) -> Bool {
  if next.alarms.has_warned_of_reheating and not was.alarms.has_warned_of_reheating {
    alarm = Alarm.reheated(just_heard(next, now)?.temperature_c)
    has_lost_heat(next, now)
      and reheatings(next.alarms) == reheatings(was.alarms) + [Raised { at: now, alarm }]
  } else {
    next.alarms.has_warned_of_reheating == was.alarms.has_warned_of_reheating
      and reheatings(next.alarms) == reheatings(was.alarms)
  }
}

// Once the alarm for heating again has been raised, only a reply with the target allows another.
spec fn Step.reheating_has_one_alarm(self, next: Rig) -> Bool {
  if not @was.is_over() {
    if @status?.setpoint_c == @program.target {
      not next.alarms.has_warned_of_reheating and reheatings(next.alarms) == reheatings(@was.alarms)
    } else if @was.alarms.has_warned_of_reheating {
      next.alarms.has_warned_of_reheating and reheatings(next.alarms) == reheatings(@was.alarms)
    } else if next.alarms.has_warned_of_reheating {
      has_lost_heat(next, @now)
        and reheatings(next.alarms)
          == reheatings(@was.alarms)
            + [Raised { at: @now, alarm: :reheated(@status?.temperature_c) }]
    } else {
      reheatings(next.alarms) == reheatings(@was.alarms)
    }
  }
}
