// Chooses what to send next. Each request is chosen from what the controller last reported, and not
// from what was sent. So a command that was lost, refused or forgotten in a restart is chosen
// again.
part of rig

// No command is sent twice in a row, so one that the controller hangs on can't starve the rest.
// `is_hold_saved` says that a restart would know that a load on this rig is its own.
pub fn Rig.next_request(self, now: Moment, is_hold_saved: Bool) -> Request {
  // The furnace is never switched off or turned down unless the last two replies, just now, showed
  // that the load is off. The command quotes the revision that they ended at.
  claim if @latest is some(reading) {
    spec is_safe_to_cool =
      load_is_off(@previous, reading, @program) and now - reading.at <= @program.quiet_after
    match result {
      :cool(cool) => is_safe_to_cool and cool.revision == reading.status.revision
      :heat(heat) => heat.setpoint_c == @program.target
        and heat.revision == reading.status.revision
        and if reading.status.setpoint_c is some(was) and was > heat.setpoint_c { is_safe_to_cool }
      else => true
    }
  } else {
    result is :read | :unload
  }

  // The load only goes on after a whole soak, with the furnace still on, and never once the rig is
  // shutting down.
  claim if result is :load(load) {
    @phase is :loading
      and is_hold_saved
      and load.demand_n == @program.load
      and just_heard(self, now) is some(heard)
      and heard.setpoint_c == @program.target
      and load.revision == heard.revision
      and @soak.streak is some(streak)
      and streak.last - streak.first >= @program.soak
  }

  // A shutdown asks for the unload until a reply shows no load. Only a `heat` comes before it, and
  // that not twice running, so at least one request in three is an unload.
  claim if @phase is :unloading(_)
      and not (just_heard(self, now) is some(heard) and shows_no_load(heard, @program))
      and @last_request is not :unload {
    result is :unload or (result is :heat(_) and @last_request is not :heat(_))
  }

  // Once the load is off, at least every other request switches the furnace off.
  claim if @phase is :cooling(_, _)
      and just_heard(self, now) is not none
      and load_is_off(@previous, @latest, @program) {
    result is :cool(_) or @last_request is :cool(_)
  }

  // A furnace that has gone off or down under load is set to the target again, at once unless that
  // was just tried. But a specimen that this test never heated isn't heated in order to unload it.
  spec was_switched_off = @phase.stop()?.reason == :switched_off
  claim if @phase is :heating | :loading | :holding | :unloading(_)
      and (@ledger is not none or @target_seen is not :not_yet)
      and just_heard(self, now) is some(heard)
      and (heard.setpoint_c is none or (heard.setpoint_c is some(was) and was < @program.target))
      and (shows_load(heard, @program)
        or (@ledger is not none and heard.load_n is none and not was_switched_off)) {
    result is :heat(_) or @last_request is :heat(_)
  }

  // Someone may have their hands in a furnace that they've switched off.
  claim if was_switched_off and result is :heat(_) {
    just_heard(self, now) is some(heard) and shows_load(heard, @program)
  }

  // A rig isn't touched until it has been checked.
  claim if @phase is :checking | :checking_to_stop(_) | :left_alone(_) { result is :read }

  unload_or_read: Request = if @last_request is :unload { :read } else { :unload }
  status = @current_status(now) else {
    return if @phase is :unloading(_) { unload_or_read } else { :read }
  }

  revision = status.revision
  if @needs_heat(status) and @last_request is not :heat(_) {
    return :heat(Heat { setpoint_c: @program.target, revision })
  }

  is_ready_to_load =
    is_hold_saved and status.setpoint_c == @program.target and @soak.has_lasted(@program.soak)
  match @phase {
    :loading if is_ready_to_load and @last_request is not :load(_) =>
      :load(Load { demand_n: @program.load, revision })
    :unloading(_) if not looks_unloaded(status, @program) => unload_or_read
    :cooling(_, _) if @is_unloaded() and @last_request is not :cool(_) => :cool(Cool { revision })
    else => :read
  }
}

fn Rig.needs_heat(self, status: Status) -> Bool {
  wants_target = match @phase {
    :heating | :loading | :holding => true
    :unloading(stop) if stop.reason is :switched_off => looks_loaded(status, @program)
    :unloading(_) if @ledger is not none => not looks_unloaded(status, @program)

    // No load was asked for, so it takes more than a quiet sensor to suppose that there is one.
    :unloading(_) => @target_seen is not :not_yet and looks_loaded(status, @program)
    :checking | :checking_to_stop(_) | :cooling(_, _) | :ended(_, _) | :left_alone(_) => false
  }

  // Turning a furnace down to the target is cooling too.
  setpoint = status.setpoint_c else return wants_target
  wants_target and (setpoint < @program.target or (setpoint > @program.target and @is_unloaded()))
}

// A reply that takes longer than `quiet_after` can't be fresh, so it's better to ask again. But
// only its own reply can confirm a `cool`.
pub fn Rig.time_limit(self, request: Request) -> Duration {
  claim result <= @program.reply_within
  claim request is :cool(_) or result <= @program.quiet_after
  claim result >= min(@program.reply_within, @program.quiet_after)

  if request is :cool(_) {
    @program.reply_within
  } else {
    min(@program.reply_within, @program.quiet_after)
  }
}
