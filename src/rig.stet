// One rig's test, from the first look at the rig until its furnace is off. It uses no ports: the
// caller asks `next_request` what to send, and passes the reply to `observe`.
//
// Each request is chosen from what the controller last reported, and not from what was sent. So a
// command that was lost, refused or forgotten in a restart is simply chosen again.
import ./ledger { Ledger }
import ./program { Program }
import ./protocol { Cool, Heat, Load, Request, Status }
import ./readings { Reading, Verdict, confirms_unloading, judge, looks_loaded, looks_unloaded }
import ./steadiness { Steadiness }

// How often the first heating and the loading are tried. Unloading and cooling have no limit.
const max_tries = 5

pub table Reason | description: Str {
  completed      | "complete"
  interrupted    | "stopped by a signal"
  found_loaded   | "the rig was already under load"
  no_readings    | "the rig gave no fresh reading of its load"
  heat_refused   | "the controller didn't take the temperature"
  load_refused   | "the controller didn't take the load"
  load_changed   | "the load was changed at the rig"
}

pub data Stop { at: Moment, reason: Reason }

// `heating` includes the soak. A rig that's `left_alone` was never sent a command.
pub type Phase =
  | checking
  | heating
  | loading
  | holding
  | unloading(Stop)
  | cooling(Stop, unloaded_at: Moment)
  | ended(Stop, unloaded_at: Moment)
  | left_alone(Stop)

// `previous` and `latest` are the last two replies, and `ledger` is none until the soak is over.
pub type Rig {
  pub readonly program: Program,
  pub readonly began: Moment,
  pub readonly phase: Phase = :checking,
  pub readonly soak: Steadiness = Steadiness.new(),
  pub readonly ledger: Ledger? = none,
  pub readonly previous: Reading? = none,
  pub readonly latest: Reading? = none,
  last_request: Request = :read,
  was_answered: Bool = false,
  tries: u8 = 0,
}

pub fn Rig.new(program: Program, now: Moment) -> Rig { Rig { program, began: now } }

pub fn Phase.stop(self) -> Stop? {
  match self {
    :checking | :heating | :loading | :holding => none
    :unloading(stop) | :cooling(stop, _) | :ended(stop, _) | :left_alone(stop) => stop
  }
}

pub fn Rig.is_over(self) -> Bool { @phase is :ended(_, _) | :left_alone(_) }

fn Rig.is_unloaded(self) -> Bool {
  @latest is some(reading) and confirms_unloading(@previous, reading, @program)
}

// Returns the latest status, unless the rig may have changed too much since.
fn Rig.current_status(self, now: Moment) -> Status? {
  reading = try @latest
  if @was_answered and now - reading.at <= @program.quiet_after { reading.status } else { none }
}

// No command is sent twice in a row, so one that the controller hangs on can't starve the rest.
pub fn Rig.next_request(self, now: Moment) -> Request {
  unload_or_read: Request = if @last_request is :unload { :read } else { :unload }
  status = @current_status(now) else {
    return if @phase is :unloading(_) { unload_or_read } else { :read }
  }

  revision = status.revision
  if @needs_heat(status) and @last_request is not :heat(_) {
    return :heat(Heat { setpoint_c: @program.target, revision })
  }

  is_ready_to_load = status.setpoint_c == @program.target and @soak.has_lasted(@program.soak)
  match @phase {
    :loading if is_ready_to_load and @last_request is not :load(_) =>
      :load(Load { demand_n: @program.load, revision })
    :unloading(_) if not looks_unloaded(status, @program) => unload_or_read
    :cooling(_, _) if @is_unloaded() and @last_request is not :cool(_) => :cool(Cool { revision })
    else => :read
  }
}

fn Rig.needs_heat(self, status: Status) -> Bool {
  wants_target = match @phase {
    :heating | :loading | :holding => true
    :unloading(_) => @ledger is not none and not looks_unloaded(status, @program)
    :checking | :cooling(_, _) | :ended(_, _) | :left_alone(_) => false
  }

  // Turning a furnace down to the target is cooling too.
  setpoint = status.setpoint_c else return wants_target
  wants_target and (setpoint < @program.target or (setpoint > @program.target and @is_unloaded()))
}

// Takes in how a request ended. `status` is none if there was no reply.
pub fn Rig.observe(edit self, request: Request, asked_at: Moment, now: Moment, status: Status?) {
  if @is_over() { return }
  @last_request = request
  @was_answered = status is not none
  if status is some(heard) {
    @previous = @latest
    @latest = Reading { asked_at, at: now, status: heard }
  }

  if @phase is :heating and request is :heat(_) or @phase is :loading and request is :load(_) {
    @tries += 1
  }

  _ = @soak.note(now, @verdict(needs_load: false), @program.quiet_after)
  verdict = @verdict(needs_load: true)
  if @phase is :loading | :holding and edit @ledger is some(book) {
    book.note(now, verdict, @program)
    if book.qualified >= @program.hold { @stop(now, :completed) }
  }

  if status is some(heard) { @advance(now, heard) }
  if @phase is :checking and now - @began >= @program.alarm_after { @stop(now, :no_readings) }
}

fn Rig.verdict(self, needs_load: Bool) -> Verdict {
  if @was_answered and @latest is some(reading) {
    judge(@previous, reading, @program, needs_load)
  } else {
    :nothing_new(:controller_silent)
  }
}

fn Rig.advance(edit self, now: Moment, status: Status) {
  is_out_of_tries = @tries >= max_tries and @last_request is :read
  match @phase {
    :checking if looks_loaded(status, @program) => @stop(now, :found_loaded)
    :checking if @is_unloaded() => @phase = :heating

    :heating if status.demand_n != 0 => @stop(now, :load_changed)
    :heating if status.setpoint_c == @program.target => {
      @tries = 0
      if @soak.has_lasted(@program.soak) {
        @phase = :loading
        @ledger = Ledger.new(now)
      }
    }
    :heating if is_out_of_tries => @stop(now, :heat_refused)

    :loading if status.demand_n == @program.load => @phase = :holding
    :loading if status.demand_n != 0 => @stop(now, :load_changed)
    :loading if is_out_of_tries => @stop(now, :load_refused)

    // Someone may have released the load in order to open the rig, so it's never put back.
    :holding if status.demand_n != @program.load => @stop(now, :load_changed)

    :unloading(stop) if @is_unloaded() => @phase = :cooling(stop, now)
    :cooling(stop, _) if looks_loaded(status, @program) => @phase = :unloading(stop)

    // Only the reply to a `cool` shows that no late `heat` can switch the furnace on again.
    :cooling(stop, unloaded_at) if @last_request is :cool(_) and status.setpoint_c is none =>
      @phase = :ended(stop, unloaded_at)
    else => {}
  }
}

// Begins to shut the rig down, unless that has begun already.
pub fn Rig.interrupt(edit self, now: Moment) { @stop(now, :interrupted) }

fn Rig.stop(edit self, now: Moment, reason: Reason) {
  if @phase.stop() is not none { return }
  stop = Stop { at: now, reason }
  @phase = if @phase is :checking { :left_alone(stop) } else { :unloading(stop) }
}
