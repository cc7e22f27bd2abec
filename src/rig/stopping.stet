// Shutting a rig down. It's unloaded first, and only then is its furnace switched off.
part of rig

// Begins to shut the rig down, unless that has begun already.
pub fn Rig.interrupt(edit self, now: Moment) {
  claim if old @phase is :heating | :loading | :holding {
    @phase == :unloading(Stop { at: now, reason: :interrupted })
  }

  claim if old @phase is :checking { @phase is :checking_to_stop(_) }
  claim if (old @phase).stop() is not none { @phase == old @phase }
  claim qualified_in(@ledger) == qualified_in(old @ledger) and @last_request == old @last_request
  claim @ledger?.closed_gaps == (old @ledger)?.closed_gaps
  claim in_hold(old @phase) or @ledger == old @ledger

  if @phase.is_in_hold() and edit @ledger is some(book) {
    book.note(now, :nothing_new(none), @program)
  }

  if @phase is :checking {
    @phase = :checking_to_stop(Stop { at: now, reason: :interrupted })
  } else {
    @stop(now, :interrupted)
  }
}

fn Rig.stop(edit self, now: Moment, reason: Reason) {
  proved require if reason is :completed {
    @ledger is some(book) and book.qualified >= @program.hold
  }

  if @phase.stop() is not none { return }
  stop = Stop { at: now, reason }
  @phase = if @phase is :checking { :left_alone(stop) } else { :unloading(stop) }
}

fn Rig.advance_shutdown(edit self, now: Moment, status: Status) {
  match @phase {
    :unloading(stop) if @is_unloaded() => @phase = :cooling(stop, now)
    :cooling(stop, _) if looks_loaded(status, @program) => @phase = :unloading(stop)

    // Only the reply to a `cool` shows that no late `heat` can switch the furnace on again.
    :cooling(stop, unloaded_at) if @last_request is :cool(_) and status.setpoint_c is none =>
      @phase = :ended(stop, unloaded_at)
    else => {}
  }
}

pub fn Rig.is_over(self) -> Bool { @phase is :ended(_, _) | :left_alone(_) }

// A shutdown is dated from when it began.
spec fn Step.stop_is_dated(self, next: Rig) -> Bool {
  if @was.phase.stop() is none and next.phase.stop() is some(stop) { stop.at == @now }
}

// A shutdown only gets past unloading once the load is off.
spec fn Step.cooling_needs_the_load_off(self, next: Rig) -> Bool {
  if @was.phase is :unloading(_) and next.phase is not :unloading(_) {
    next.phase is :cooling(_, _) and load_is_off(next.previous, next.latest, @program)
  }
}

// It needs nothing more than that, so it doesn't matter what the other sensors say.
spec fn Step.cooling_needs_nothing_else(self, next: Rig) -> Bool {
  if @was.phase is :unloading(_)
      and @status is not none
      and load_is_off(next.previous, next.latest, @program) {
    next.phase is :cooling(_, _)
  }
}

// A load that comes back before the end has to be unloaded again.
spec fn Step.returning_load_is_unloaded(self, next: Rig) -> Bool {
  if @was.phase is :cooling(_, _) and @status is some(heard) and shows_load(heard, @program) {
    next.phase is :unloading(_)
  }
}

// If an unloading takes too long, there's an alarm.
spec fn Step.slow_unloading_has_its_alarm(self, next: Rig) -> Bool {
  if next.phase is :unloading(stop) and @now - stop.at >= @program.alarm_after {
    next.alarms.standing == :not_unloaded
  }
}

// A test only ends when the reply to a `cool` shows the furnace off, and no load. The only other
// way out raises an alarm.
spec fn Step.test_ends_off_or_with_an_alarm(self, next: Rig) -> Bool {
  if not @was.is_over() and next.is_over() {
    if next.phase is :ended(_, _) {
      @was.phase is :cooling(_, _)
        and @request is :cool(_)
        and @status is some(heard)
        and heard.setpoint_c is none
        and heard.demand_n == 0
        and if heard.load_n is some(load) { load.units.abs() <= @program.unloaded_within.units }
    } else {
      @was.phase is :checking | :checking_to_stop(_) and next.alarms.standing == :maybe_loaded
    }
  }
}
