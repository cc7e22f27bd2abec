// Remembers the last request and replies, and says what they show.
part of rig

fn Rig.take_in(edit self, request: Request, asked_at: Moment, now: Moment, status: Status?) {
  claim @last_request == request and @was_answered == (status is not none)
  claim if status is some(heard) {
    @latest == Reading { asked_at, at: now, status: heard } and @previous == old @latest
  } else {
    @latest == old @latest and @previous == old @previous
  }

  claim @target_seen
    == if status?.setpoint_c == @program.target { :in_this_run } else { old @target_seen }
  claim if @phase is :loading {
    @tries == old @tries + if request is :load(_) { 1 } else { 0 }
  }

  claim @alarms.raised == old @alarms.raised and @alarms.unprinted == old @alarms.unprinted
  claim @alarms.has_warned_of_reheating
    == (old @alarms.has_warned_of_reheating and status?.setpoint_c != @program.target)

  @last_request = request
  @was_answered = status is not none
  if @phase is :heating and request is :heat(_) or @phase is :loading and request is :load(_) {
    @tries += 1
  }

  heard = status else return
  @previous = @latest
  @latest = Reading { asked_at, at: now, status: heard }
  @last_revision = heard.revision
  if heard.setpoint_c == @program.target {
    @target_seen = :in_this_run
    @alarms.end_reheating()
  }
}

// Returns the reply to the last request, if there was one and it had a fresh sample.
pub fn Rig.fresh_reading(self) -> Reading? {
  reading = try @latest
  if @was_answered and readings.is_fresh(@previous, reading, @program) { reading } else { none }
}

// Returns the latest status, unless the rig may have changed too much since.
fn Rig.current_status(self, now: Moment) -> Status? {
  reading = try @latest
  if @was_answered and now - reading.at <= @program.quiet_after { reading.status } else { none }
}

fn Rig.verdict(self, needs_load: Bool) -> Verdict {
  if @was_answered and @latest is some(reading) {
    judge(@previous, reading, @program, needs_load)
  } else {
    :nothing_new(:controller_silent)
  }
}

fn Rig.is_unloaded(self) -> Bool {
  @latest is some(reading) and confirms_unloading(@previous, reading, @program)
}

fn Rig.is_switched_off(self, status: Status) -> Bool {
  @target_seen is :in_this_run and status.setpoint_c is none
}

// How often the first heating and the loading are tried. Unloading and cooling have no limit.
const max_tries = 5

fn Rig.is_out_of_tries(self) -> Bool { @tries >= max_tries and @last_request is :read }

// The replies that the other claims go by are the ones that were heard.
spec fn Step.keeps_the_replies(self, next: Rig) -> Bool {
  if @status is some(heard) and not @was.is_over() {
    next.latest == Reading { asked_at: @asked_at, at: @now, status: heard }
      and next.previous == @was.latest
  } else {
    next.latest == @was.latest and next.previous == @was.previous
  }
}

// It also remembers the request, whether that was answered, and whether the target has been seen.
spec fn Step.keeps_the_request_and_target(self, next: Rig) -> Bool {
  if not @was.is_over() {
    next.last_request == @request
      and next.was_answered == (@status is not none)
      and next.target_seen
        == if @status?.setpoint_c == @program.target { :in_this_run } else { @was.target_seen }
  }
}
